// The terms that the claims about a layout are written in. They are never compiled. In each,
// `before` is the layout as it was.

part of layout

// The channels that are paged through: those of the view that aren't pinned, in order.
spec fn View.paged(self, pins: [Int?]) -> [Int] { @row.filter(channel => not pins.has(channel)) }

// How many of them come before this place in the row.
spec fn View.paged_before(self, pins: [Int?], place: Int) -> Int {
  @row[..place.clamp(0, @row.size)].count(channel => not pins.has(channel))
}

// The number of faders that aren't pinned.
spec fn width_of(pins: [Int?]) -> Int { pins.count(pin => pin is none) }

// How many of the paged channels come before those on the faders.
spec fn View.start(self, pins: [Int?]) -> Int {
  if @paged(pins).size <= width_of(pins) { return 0 }
  passed = @paged_before(pins, @first)
  if passed < @paged(pins).size { passed } else { @paged(pins).size - width_of(pins) }
}

pub spec fn Layout.paged(self) -> [Int] { @view.paged(@pins) }

pub spec fn Layout.width(self) -> Int { width_of(@pins) }

pub spec fn Layout.start(self) -> Int { @view.start(@pins) }

// A fader has its pin. The others have the paged channels in order from `start`, while those last.
pub spec fn Layout.channel_for(self, fader: Int, start: Int) -> Int? {
  pin = @pins.get(fader) else return none
  pin else @paged().get(start + @pins[..fader].count(other => other is none))
}

pub spec fn Layout.is_at_page(self, page: Int) -> Bool {
  @width() == 0 or @start() == page * @width()
}

// Whether the faders have gone on to the next whole page, if there was one.
pub spec fn Layout.is_next_page_on(self, before: Layout) -> Bool {
  if before.width() <= 0 { return @has_identical_views(before) }
  page = before.start() / before.width() + 1
  if page * before.width() < before.paged().size {
    @is_at_page(page)
  } else {
    @has_identical_views(before)
  }
}

// Whether they have gone back to the page of the last channel before them, if there was one.
pub spec fn Layout.is_previous_page_on(self, before: Layout) -> Bool {
  if before.width() <= 0 or before.start() == 0 { return @has_identical_views(before) }
  @is_at_page((before.start() - 1) / before.width())
}

spec fn View.is_whole(self) -> Bool {
  @group is none and every channel in @row { @row.count_of(channel) == 1 }
}

// The open views, with the outermost first.
spec fn Layout.views(self) -> [View] { @outer + [@view] }

// All the channels, in the order of the pages.
pub spec fn Layout.order(self) -> [Int] { @view_at(0).row }

// Whether every pin is a channel that exists, and every open view has the channels that it should.
pub spec fn Layout.is_of(self, mix: Mix) -> Bool {
  (every pin in @pins {
    if pin is some(channel) { mix.has(channel) }
  }) and every view in @views() { view.is_of(mix) }
}

spec fn View.is_of(self, mix: Mix) -> Bool {
  mix.has_all(@row)
    and if @group is some(group) {
      mix.has(group) and @row == mix.strips[group].members and not @row.is_empty()
    } else {
      every n, strip in mix.strips { strip.is_removed or @row.has(n) }
    }
}

// The open view at this depth. The outermost is at 0.
spec fn Layout.view_at(self, depth: Int) -> View { @outer.get(depth) else @view }

// Whether the views down to this depth are as they were, each at the page where it was left.
spec fn Layout.keeps_views_down_to(self, depth: Int, before: Layout) -> Bool {
  0 <= depth <= min(@outer.size, before.outer.size)
    and every n in 0..=depth { @view_at(n) == before.view_at(n) }
}

// Whether the desk has gone back to the group if it was open, and otherwise has opened it at its
// first page, inside the innermost open view that holds it.
pub spec fn Layout.is_spill_on(self, group: Int, members: [Int], before: Layout) -> Bool {
  depth = @outer.size
  if any n in 0..=before.outer.size { before.view_at(n).group == group } {
    return @view.group == group and @keeps_views_down_to(depth, before)
  }

  @view.group == group
    and @view.row == members
    and @view.first == 0
    and @keeps_views_down_to(depth - 1, before)
    and before.view_at(depth - 1).row.has(group)
    and every n in depth..=before.outer.size { not before.view_at(n).row.has(group) }
}

// Whether the innermost open group, if there was one, has been closed.
pub spec fn Layout.is_close_on(self, before: Layout) -> Bool {
  @outer.size == max(before.outer.size - 1, 0) and @keeps_views_down_to(@outer.size, before)
}

// Whether the same groups are open, and only the innermost view may be at another page.
pub spec fn Layout.has_only_turned_page(self, before: Layout) -> Bool {
  @outer == before.outer and @view.group == before.view.group and @view.row == before.view.row
}

// Whether the same groups are open, with the same rows.
pub spec fn Layout.has_same_rows_open(self, before: Layout) -> Bool {
  @outer.size == before.outer.size
    and @view.group == before.view.group
    and @view.row == before.view.row
    and every n, view in @outer {
      view.group == before.outer[n].group and view.row == before.outer[n].row
    }
}

// Whether each open view is as far along its row as it was.
pub spec fn Layout.is_as_far_along(self, before: Layout) -> Bool {
  every n in 0..=@outer.size { @view_at(n).first == before.view_at(n).first }
}

// The same, except for a view whose row has changed since this fader was pinned where it was.
pub spec fn Layout.is_unpin_on(self, fader: Int, before: Layout) -> Bool {
  every n in 0..=@outer.size {
    @view_at(n).first == before.view_at(n).first
      or before.view_at(n).homes.any(home => home.fader == fader and home.has_row_changed)
  }
}

// Whether each open view has just lost this channel, and none is a group that's left empty.
pub spec fn Layout.has_rows_without(self, channel: Int, before: Layout) -> Bool {
  every view in @views() {
    not view.is_empty_group() and any was in before.views() {
      view.group == was.group and view.row == was.row_without(channel)
    }
  }
}

// Whether the pins are as they were, apart from those of this channel.
pub spec fn Layout.has_unpinned_channel(self, channel: Int, before: Layout) -> Bool {
  @pins.size == before.pins.size and every fader, pin in before.pins {
    @pins[fader] == if pin == channel { none } else { pin }
  }
}

// Whether a fader has this pin, and the others have theirs as before.
spec fn Layout.has_set_pin(self, fader: Int, pin: Int?, before: Layout) -> Bool {
  @channel_count == before.channel_count
    and @pins.size == before.pins.size
    and every n, was in before.pins {
      @pins[n] == if n == fader { pin } else { was }
    }
}

// Whether a channel has been put just before its successor, or else last.
pub spec fn Layout.is_add_on(self, added: Int, successor: Int?, before: Layout) -> Bool {
  was = before.order()
  at = was.find_where(channel => channel == successor) else was.size
  @order() == was[..at] + [added] + was[at..]
}

// Whether the groups that were open still are, in the same order, apart from any with no members.
pub spec fn Layout.keeps_groups(self, before: Layout, mix: Mix) -> Bool {
  @has_nesting_of(before)
    and every was in before.views() { @is_open(was.group) == can_be_open(was.group, mix) }
}

// Whether no group has been opened, and those that are still open are in the same order.
spec fn Layout.has_nesting_of(self, before: Layout) -> Bool {
  groups_of(@views()) == groups_of(before.views()).filter(group => @is_open(group))
}

spec fn Layout.is_open(self, group: Int?) -> Bool {
  any view in @views() { view.group == group }
}

// Whether each view that's still open has kept its place, be it showing or waiting under a spill.
pub spec fn Layout.keeps_places(self, before: Layout) -> Bool {
  every view in @views() {
    every was in before.views() {
      if view.group == was.group { view.keeps_place(was, before.pins, @pins) }
    }
  }
}

// A view that was at its start still is. Any other begins with the same unpinned channel, or else
// the next that's still there, or else its last page.
spec fn View.keeps_place(self, was: View, old_pins: [Int?], pins: [Int?]) -> Bool {
  opaque
  if @row == was.row { return @first == was.first }
  (from, start, width) = (was.start(old_pins), @start(pins), width_of(pins))
  if from == 0 or @paged(pins).size <= width { return start == 0 }
  if has_any_left(was.paged(old_pins), from, @paged(pins)) {
    return is_first_left(was.paged(old_pins), from, @paged(pins), start)
  }

  if width <= 0 {
    start == @paged(pins).size
  } else {
    start == (@paged(pins).size.ceil_div(width) - 1) * width
  }
}

spec fn groups_of(views: [View]) -> [Int?] { views.map(view => view.group) }

spec fn can_be_open(group: Int?, mix: Mix) -> Bool {
  number = group else return true
  mix.strips.get(number) is some(strip) and not strip.is_removed and not strip.members.is_empty()
}

// Whether nothing about any open view has changed.
pub spec fn Layout.has_identical_views(self, before: Layout) -> Bool {
  @outer == before.outer and @view == before.view
}
