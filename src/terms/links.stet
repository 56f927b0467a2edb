// The terms of the claims on links and their differences.

part of faders

spec fn sets_differences(event: Event) -> Bool {
  event is :link(_) | :unlink(_) | :remove(_) | :recall(_) | :trim(_, _)
}

pub spec fn relinks(event: Event, channel: Int) -> Bool {
  (event is :link(channels) and channels.has(channel))
    or (event is :unlink(named) | :remove(named) and named == channel)
}

spec fn Desk.has_links_of(self, other: Desk) -> Bool {
  @mix.strips.size >= other.mix.strips.size and every channel, was in other.mix.strips {
    now = @mix.strips[channel]
    now.link == was.link and now.base == was.base and now.low == was.low and now.high == was.high
  }
}

// Whether the channels that the event relinks are linked with each other alone, unless it removes
// them, and the rest are linked as they were.
spec fn Desk.has_partners_after(self, before: Desk, event: Event) -> Bool {
  every a in 0..before.mix.strips.size {
    every b in 0..before.mix.strips.size {
      @are_linked(a, b)
        == if relinks(event, a) or relinks(event, b) {
          relinks(event, a) and relinks(event, b) and event is not :remove(_)
        } else {
          before.are_linked(a, b)
        }
    }
  }
}

// Whether any two channels that stay linked have the same difference, unless the event gives them a
// new one.
spec fn Desk.keeps_differences(self, before: Desk, event: Event) -> Bool {
  every a in 0..@mix.strips.size {
    every b in 0..@mix.strips.size {
      if before.are_linked(a, b)
          and @are_linked(a, b)
          and not before.takes_shown_differences(event, a)
          and not before.is_trimmed(event, a)
          and not before.is_trimmed(event, b) {
        @difference(a, b) == before.difference(a, b)
      }
    }
  }
}

// Whether each channel's differences are measured from the right value. A link's channels have
// their joining levels, those that forget what was hidden start from what shows, and the rest keep
// their bases, unless their link is trimmed.
spec fn Desk.has_bases_after(self, before: Desk, event: Event) -> Bool {
  @mix.strips.size >= before.mix.strips.size and every channel, was in before.mix.strips {
    now = @mix.strips[channel]
    if event is :link(channels) and channels.has(channel) {
      now.level() == before.joining_level(channels, channel)
    } else if relinks(event, channel) or before.takes_shown_differences(event, channel) {
      now.base == now.value() and now.shift == 0
    } else {
      now.base == was.base or before.is_link_trimmed(event, channel)
    }
  }
}

pub spec fn Desk.is_alone(self, channel: Int) -> Bool {
  every n in 0..@mix.strips.size { n == channel or not @are_linked(n, channel) }
}

// How far one channel is above another that's linked with it, including what a limit is hiding.
pub spec fn Desk.difference(self, a: Int, b: Int) -> Int? {
  (try @mix.strips.get(a)).base - (try @mix.strips.get(b)).base
}

pub spec fn Desk.joining_level(self, channels: [Int], channel: Int) -> Int {
  @mix.joining_level(channels, channel)
}

// Whether the event is a scene that changes a value in this channel's link.
pub spec fn Desk.is_recalled(self, event: Event, channel: Int) -> Bool {
  event is :recall(values) and @mix.is_changed_by(values, channel)
}

spec fn Desk.takes_shown_differences(self, event: Event, channel: Int) -> Bool {
  @is_recalled(event, channel) or @is_trimmed_too_far(event, channel)
}

pub spec fn Desk.is_clear_of_limits(self, channel: Int) -> Bool {
  @mix.strips.get(channel) is some(strip) and strip.low < strip.value() < strip.high
}

// Whether two channels are still linked, with the same ranges and the same difference to recover.
pub spec fn Desk.keeps_difference(self, before: Desk, a: Int, b: Int) -> Bool {
  @are_linked(a, b)
    and @difference(a, b) == before.difference(a, b)
    and @keeps_range(before, a)
    and @keeps_range(before, b)
}

// Whether two channels are still linked, and any shift gives them the values that it did before.
pub spec fn Desk.keeps_pair(self, before: Desk, a: Int, b: Int) -> Bool {
  @are_linked(a, b) and @keeps_scale(before, a) and @keeps_scale(before, b)
}

spec fn Desk.keeps_scale(self, before: Desk, channel: Int) -> Bool {
  @keeps_range(before, channel) and @mix.strips[channel].base == before.mix.strips[channel].base
}
