// The terms of the claims on channels and groups.

part of faders

pub spec fn Desk.has_channel(self, channel: Int) -> Bool {
  @mix.strips.get(channel) is some(strip) and not strip.is_removed
}

spec fn Desk.adds_or_removes(self, event: Event, channel: Int) -> Bool {
  (event is :add(_, _) and channel == @mix.strips.size) or event == :remove(channel)
}

// Whether the same numbers have a channel, apart from any that's added or removed.
spec fn Desk.has_channels_after(self, before: Desk, event: Event) -> Bool {
  every channel in 0..before.mix.strips.size {
    @has_channel(channel) == (before.has_channel(channel) and event != :remove(channel))
  }
}

// Whether the pages have the channels in the same order, with an added one where it was asked to
// go.
spec fn Desk.has_order_after(self, before: Desk, event: Event) -> Bool {
  match event {
    :add(_, successor) => @layout.is_add_on(before.next_channel(), successor, before.layout)
    :remove(gone) => @layout.order() == before.layout.order().filter(channel => channel != gone)
    else => @layout.order() == before.layout.order()
  }
}

// Whether members have changed only as a regroup says, or by losing one that's removed.
spec fn Desk.has_members_after(self, before: Desk, event: Event) -> Bool {
  @mix.strips.size >= before.mix.strips.size and every channel, was in before.mix.strips {
    @mix.strips[channel].members == match event {
      :regroup(named, members) if named == channel => members[..]
      :remove(named) if named == channel => []
      :remove(named) => was.members.filter(member => member != named)
      else => was.members
    }
  }
}

// Whether each channel has the same label, unless the event renames it.
spec fn Desk.has_names_after(self, before: Desk, event: Event) -> Bool {
  @mix.strips.size >= before.mix.strips.size and every channel, was in before.mix.strips {
    @mix.strips[channel].label
      == if event is :rename(named, label) and named == channel { label } else { was.label }
  }
}

spec fn Desk.keeps_ranges(self, before: Desk) -> Bool {
  every channel in 0..before.mix.strips.size { @keeps_range(before, channel) }
}

spec fn Desk.keeps_range(self, before: Desk, channel: Int) -> Bool {
  @mix.strips.get(channel) is some(now)
    and before.mix.strips.get(channel) is some(was)
    and now.low == was.low
    and now.high == was.high
}

pub spec fn Desk.has_surface_of(self, other: Desk) -> Bool {
  @top == other.top and @trust_motors == other.trust_motors and @faders.size == other.faders.size
}
