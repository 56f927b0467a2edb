// The terms of the claims on pages, pins and spills.

part of faders

// Whether each free fader has the channel that the layout gives it.
spec fn Desk.follows_layout(self) -> Bool {
  every fader in 0..@faders.size {
    @is_held(fader) or @channel_on(fader) == @layout.channel_for(fader, @layout.start())
  }
}

spec fn Desk.shows_no_removed_channel(self) -> Bool {
  every fader in 0..@faders.size {
    if not @is_held(fader) and @channel_on(fader) is some(channel) { @has_channel(channel) }
  }
}

// Whether each fader has the same pin, unless the event names that fader or removes its channel.
spec fn Desk.has_pins_after(self, before: Desk, event: Event) -> Bool {
  every fader in 0..@faders.size {
    @pinned_to(fader) == match event {
      :pin(named, channel) if named == fader => channel
      :unpin(named) if named == fader => none
      :remove(channel) if before.pinned_to(fader) == channel => none
      else => before.pinned_to(fader)
    }
  }
}

// Whether the open views have changed only as the event may change them. The events that change
// their lists have claims of their own, under channels and groups.
spec fn Desk.has_views_after(self, before: Desk, event: Event) -> Bool {
  was = before.layout
  match event {
    :spill(group) =>
      @mix.strips.get(group) is some(strip) and @layout.is_spill_on(group, strip.members, was)
    :close_spill => @layout.is_close_on(was)
    :next_page | :previous_page | :go_to_page(_) => @layout.has_only_turned_page(was)
    :pin(_, _) => @layout.has_same_rows_open(was) and @layout.is_as_far_along(was)
    :unpin(fader) => @layout.has_same_rows_open(was) and @layout.is_unpin_on(fader, was)
    :regroup(_, _) | :add(_, _) | :remove(_) => true
    else => @layout.has_identical_views(was)
  }
}

// Whether a page button has gone to the right page.
spec fn Desk.has_page_after(self, before: Desk, event: Event) -> Bool {
  match event {
    :go_to_page(page) => @layout.is_at_page(page)
    :next_page => @layout.is_next_page_on(before.layout)
    :previous_page => @layout.is_previous_page_on(before.layout)
    else => true
  }
}
