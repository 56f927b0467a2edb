// Decides which channel belongs on each fader. It knows nothing of values or hands.
//
// Pinned channels stay on their faders. The other channels are paged across the other faders.

part layout/home, layout/lemmas, layout/pages, layout/terms, layout/view

import ./listing { find_again, has_any_left, is_first_left }
import ./mix { Mix, all_fit, fits }
import ./problem { Problem }

pub type Layout {
  pub readonly channel_count: Size,
  // The channel that's pinned to each fader.
  pub readonly pins: List<Int?>,
  view: View,
  // The views that closing groups goes back to, with the outermost first.
  outer: List<View> = [],
}
  claim every pin in @pins { fits(pin, @channel_count) }
  claim all_fit(@view.row, @channel_count)
  claim every view in @outer { all_fit(view.row, @channel_count) }
  // The outermost view is no group's, and has no channel twice.
  claim (@outer.first() else @view).is_whole()
  // No view is open twice.
  claim every view in @outer { view.group != @view.group }
  claim every a, one in @outer {
    every b, other in @outer { a == b or one.group != other.group }
  }

pub fn Layout.new(fader_count: Size, channel_count: Size) -> Layout {
  Layout {
    channel_count,
    pins: List.filled(fader_count, none),
    view: View { row: List.filled_by(channel_count, channel => channel) },
  }
}

// The channel that belongs on each fader, or none if there aren't enough to fill the page.
pub fn Layout.plan(self) -> List<Int?> {
  claim result.size == @pins.size
  claim every channel in result { fits(channel, @channel_count) }
  claim every fader, planned in result {
    planned == @pins[fader] or (planned is some(channel) and @view.row.has(channel))
  }

  claim every fader, channel in result { channel == @channel_for(fader, @start()) }

  pages = @view.pages(@pins)
  var plan = copy @pins, next = pages.start
  for fader, edit channel in plan {
    invariant next == min(pages.start + @pins[..fader].count(pin => pin is none), pages.places.size)

    if channel is none and next < pages.places.size {
      channel = @view.row[pages.places[next]]
      next += 1
    }
  }

  plan
}

pub fn Layout.pin(edit self, fader: Int, channel: Int) {
  proved require 0 <= fader < @pins.size and fits(channel, @channel_count)

  claim @has_set_pin(fader, channel, old self)
  claim @has_same_rows_open(old self) and @is_as_far_along(old self)

  if @pins[fader] == channel { return }
  for edit view in @outer { view.forget_home(fader) }
  @view.forget_home(fader)
  if @view.home_for(@pins, fader, channel) is some(home) { @view.homes.push(home) }
  @pins[fader] = channel
}

pub fn Layout.unpin(edit self, fader: Int) {
  proved require 0 <= fader < @pins.size

  claim @has_set_pin(fader, none, old self)
  claim @has_same_rows_open(old self) and @is_unpin_on(fader, old self)

  if @pins[fader] is none { return }
  @pins[fader] = none
  for edit view in @outer { view.go_home(@pins, fader) }
  @view.go_home(@pins, fader)
}

pub fn Layout.open_group(self) -> Int? { @view.group }

// Shows a group's members. It opens inside the innermost open group that it belongs to, and
// replaces any others. If it's already open, this goes back to it.
pub fn Layout.spill(edit self, group: Int, members: [Int]) fails Problem {
  proved require all_fit(members, @channel_count)
  proved require @order().has(group)

  claim fails == members.is_empty()
  claim if fails { identical(self, old self) } else { @is_spill_on(group, members, old self) }

  if members.is_empty() { fail :not_a_group(group) }

  if @view.group == group { return }
  if @outer.find_where(view => view.group == group) is some(depth) {
    @go_back_to(depth)
    return
  }

  if not @view.row.has(group)
      and @outer.find_last_where(view => view.row.has(group)) is some(depth) {
    @go_back_to(depth)
  }

  @outer.push(replace(edit @view, View { group, row: members }))
}

pub fn Layout.close_spill(edit self) {
  claim @is_close_on(old self)

  if not @outer.is_empty() { @go_back_to(@outer.size - 1) }
}

fn Layout.go_back_to(edit self, depth: Size) {
  require depth < @outer.size

  @view = @outer.remove(depth)
  @outer.truncate(depth)
}

// Gives the next channel a place among all the channels: just before its successor, or else last.
pub fn Layout.add(edit self, successor: Int?) {
  claim @channel_count == old @channel_count + 1
    and @is_add_on(old @channel_count, successor, old self)
  claim groups_of(@views()) == groups_of((old self).views())
  claim @views()[1..] == (old self).views()[1..]
  claim @keeps_places(old self)

  edit all = if @outer.is_empty() { @view } else { @outer[0] }
  var row = copy all.row
  row.insert(row.find_where(channel => channel == successor) else row.size, @channel_count)
  all.relist(row, @pins, @pins)
  @channel_count += 1
}

// Takes a channel from every pin and every view, and closes it if it's an open group.
pub fn Layout.remove(edit self, channel: Int) {
  claim @channel_count == old @channel_count and @has_unpinned_channel(channel, old self)
  claim @order() == (old self).order().filter(other => other != channel)
  claim @has_nesting_of(old self) and @keeps_places(old self)
  claim every was in (old self).views() {
    @is_open(was.group) == (was.group is none or not was.row_without(channel).is_empty())
  }

  claim @has_rows_without(channel, old self)

  old_pins = copy @pins
  for edit pin in @pins {
    if pin == channel { pin = none }
  }

  for edit view in @outer { view.relist(view.row_without(channel), old_pins, @pins) }
  @view.relist(@view.row_without(channel), old_pins, @pins)
  prove every n, view in @views() {
    was = (old self).views()[n]
    view.group == was.group and view.row == was.row_without(channel)
  }

  prove groups_of(@views()) == groups_of((old self).views())
  @close_empty_groups()
}

// Gives a group's view its new members, if it's open.
pub fn Layout.regroup(edit self, group: Int, members: [Int]) {
  proved require all_fit(members, @channel_count)

  claim @order() == (old self).order()
  claim @has_nesting_of(old self) and @keeps_places(old self)
  claim every was in (old self).views() {
    @is_open(was.group)
      == if was.group == group { not members.is_empty() } else { not was.is_empty_group() }
  }

  claim if (old self).views()
      .all(was => not was.is_empty_group() and (was.group != group or was.row == members)) {
    @has_identical_views(old self)
  }

  claim every view in @views() {
    not view.is_empty_group() and any was in (old self).views() {
      view.group == was.group and view.row == if was.group == group { members } else { was.row }
    }
  }

  for edit view in @outer {
    if view.group == group { view.relist(members, @pins, @pins) }
  }

  if @view.group == group { @view.relist(members, @pins, @pins) }
  prove every n, view in @views() {
    was = (old self).views()[n]
    view.group == was.group and view.row == if was.group == group { members } else { was.row }
  }

  prove groups_of(@views()) == groups_of((old self).views())
  @close_empty_groups()
}

// The other groups stay open, even those that were opened inside these.
fn Layout.close_empty_groups(edit self) {
  claim @views() == (old self).views().filter(view => not view.is_empty_group())
  claim @order() == (old self).order() and @has_nesting_of(old self)
  claim every was in (old self).views() { @is_open(was.group) == not was.is_empty_group() }
  claim if not (old self).views().any(was => was.is_empty_group()) {
    @has_identical_views(old self)
  }

  @outer.retain(view => not view.is_empty_group())
  if @view.is_empty_group() { @close_spill() }
  prove @views() == (old self).views().filter(view => not view.is_empty_group())
  proof filter_groups((old self).views(), self)
}

pub fn Layout.page(self) -> Int {
  claim result == if @width() == 0 { 0 } else { @start() / @width() }

  @view.pages(@pins).current()
}

pub fn Layout.page_count(self) -> Int {
  claim result == if @width() == 0 { 1 } else { max(@paged().size.ceil_div(@width()), 1) }

  @view.pages(@pins).count()
}

pub fn Layout.go_to_page(edit self, page: Int) fails Problem {
  claim if succeeds { @is_at_page(page) }

  pages = @view.pages(@pins)
  if not 0 <= page < pages.count() { fail :no_such_page(page) }
  @view.turn_to(pages.first_place(page))
}

pub fn Layout.next_page(edit self) {
  claim @is_next_page_on(old self)

  pages = @view.pages(@pins)
  page = pages.current() + 1
  if page < pages.count() { @view.turn_to(pages.first_place(page)) }
}

// After a pin, the faders may be between two pages. Going back then shows the earlier of the two,
// so that no channel is skipped.
pub fn Layout.previous_page(edit self) {
  claim @is_previous_page_on(old self)

  pages = @view.pages(@pins)
  if pages.start == 0 or pages.width == 0 { return }
  @view.turn_to(pages.first_place((pages.start - 1) / pages.width))
}
