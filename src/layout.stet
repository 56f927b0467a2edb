// Decides which channel belongs on each fader. It knows nothing of values or hands.
//
// Pinned channels stay on their faders. The other channels are paged across the other faders.

import ./listing { find_again, has_any_left, is_first_left }
import ./mix { Mix, all_fit, fits }
import ./problem { Problem }

// A row of channels to page through: a group's members, or with no group, all the channels.
data View {
  group: Int? = none,
  row: List<Int>,
  // How far along the row the faders are. It counts pinned channels too, so that pinning one
  // doesn't shift the others.
  first: Size = 0,
  // The pins that were made where their channels were, since the page was last turned.
  homes: List<Home> = [],
}

// Where a channel was when it was pinned there. A change to the row keeps the place of the unpinned
// channels that show, which may not be the place that an unpin has to go back to.
data Home {
  fader: Int,
  channel: Int,
  // What the row had between the start of that page and the channel.
  before: List<Int>,
  // How many more times the row listed the channel. No change earlier in the row alters that.
  later: Size,
  has_row_changed: Bool = false,
}

pub type Layout {
  pub readonly channel_count: Size,
  // The channel that's pinned to each fader.
  pub readonly pins: List<Int?>,
  view: View,
  // The views that closing groups goes back to, with the outermost first.
  outer: List<View> = [],
}
  claim every pin in @pins { fits(pin, @channel_count) }
  claim all_fit(@view.row, @channel_count)
  claim every view in @outer { all_fit(view.row, @channel_count) }
  // The outermost view is no group's, and has no channel twice.
  claim (@outer.first() else @view).is_whole()
  // No view is open twice.
  claim every view in @outer { view.group != @view.group }
  claim every a, one in @outer {
    every b, other in @outer { a == b or one.group != other.group }
  }

pub fn Layout.new(fader_count: Size, channel_count: Size) -> Layout {
  Layout {
    channel_count,
    pins: List.filled(fader_count, none),
    view: View { row: List.filled_by(channel_count, channel => channel) },
  }
}

// The channel that belongs on each fader, or none if there aren't enough to fill the page.
pub fn Layout.plan(self) -> List<Int?> {
  claim result.size == @pins.size
  claim every fader, pin in @pins { pin is none or result[fader] == pin }
  claim every channel in result { fits(channel, @channel_count) }
  claim every fader, planned in result {
    planned == @pins[fader] or (planned is some(channel) and @view.row.has(channel))
  }

  claim every fader, channel in result { channel == @channel_for(fader, @start()) }

  pages = @view.pages(@pins)
  var plan = copy @pins, next = pages.start
  for fader, edit channel in plan {
    invariant next == min(pages.start + @pins[..fader].count(pin => pin is none), pages.places.size)

    if channel is none and next < pages.places.size {
      channel = @view.row[pages.places[next]]
      next += 1
    }
  }

  plan
}

pub fn Layout.pin(edit self, fader: Int, channel: Int) {
  proved require 0 <= fader < @pins.size and fits(channel, @channel_count)

  claim @has_pins_with(old self, fader, channel)
  claim @has_rows_of(old self) and @has_places_of(old self)

  if @pins[fader] == channel { return }
  for edit view in @outer { _ = view.take_home(fader) }
  _ = @view.take_home(fader)
  if @view.home_for(@pins, fader, channel) is some(home) { @view.homes.push(home) }
  @pins[fader] = channel
}

pub fn Layout.unpin(edit self, fader: Int) {
  proved require 0 <= fader < @pins.size

  claim @has_pins_with(old self, fader, none)
  claim @has_rows_of(old self) and @is_unpin_on(fader, old self)

  if @pins[fader] is none { return }
  @pins[fader] = none
  for edit view in @outer { view.go_home(@pins, fader) }
  @view.go_home(@pins, fader)
}

// It's none unless the view has this channel on this fader, which isn't pinned yet.
fn View.home_for(self, pins: [Int?], fader: Int, channel: Int) -> Home? {
  proved require 0 <= fader < pins.size

  if pins[fader] is not none { return none }
  pages = @pages(pins)
  place = try pages.places.get(pages.start + rank_of(pins, fader))
  if @row[place] != channel { return none }

  before = copy @row[pages.places[pages.start]..place]
  Home { fader, channel, before, later: @row[place + 1..].count(other => other == channel) }
}

fn View.take_home(edit self, fader: Int) -> Home? {
  @homes.remove(try @homes.find_where(home => home.fader == fader))
}

// Keeps the channel on a fader that has just been unpinned, if it was pinned where it was and the
// row has changed since, though not between the start of that page and the channel.
fn View.go_home(edit self, pins: [Int?], fader: Int) {
  proved require 0 <= fader < pins.size

  home = @take_home(fader) else return
  if not home.has_row_changed { return }

  pages = @pages(pins)
  if pages.places.size <= pages.width { return }
  listings = pages.places.filter(place => @row[place] == home.channel)
  place = listings.get(listings.size - 1 - home.later) else return
  if @row[..place].last_items(home.before.size) != home.before { return }

  start = pages.places.count(other => other < place) - rank_of(pins, fader)
  if start >= 0 and start != pages.start { @first = pages.place_after(start) }
}

// How many of the faders to the left of this one aren't pinned.
fn rank_of(pins: [Int?], fader: Int) -> Size {
  proved require 0 <= fader < pins.size

  pins[..fader].count(pin => pin is none)
}

pub fn Layout.open_group(self) -> Int? { @view.group }

// Shows a group's members. It opens inside the innermost open group that it belongs to, and
// replaces any others. If it's already open, this goes back to it.
pub fn Layout.spill(edit self, group: Int, members: [Int]) fails Problem {
  proved require all_fit(members, @channel_count)
  proved require @order().has(group)

  claim fails == members.is_empty()
  claim if fails { identical(self, old self) } else { @is_spill_on(group, members, old self) }

  if members.is_empty() { fail :not_a_group(group) }

  if @view.group == group { return }
  if @outer.find_where(view => view.group == group) is some(depth) {
    @go_back_to(depth)
    return
  }

  if not @view.row.has(group)
      and @outer.find_last_where(view => view.row.has(group)) is some(depth) {
    @go_back_to(depth)
  }

  @outer.push(replace(edit @view, View { group, row: members }))
}

pub fn Layout.close_spill(edit self) {
  claim @is_close_on(old self)

  if not @outer.is_empty() { @go_back_to(@outer.size - 1) }
}

fn Layout.go_back_to(edit self, depth: Size) {
  require depth < @outer.size

  @view = @outer.remove(depth)
  @outer.truncate(depth)
}

// Gives the next channel a place among all the channels: just before another, or else last.
pub fn Layout.add(edit self, before: Int?) {
  claim @channel_count == old @channel_count + 1
    and @is_add_on(old @channel_count, before, old self)
  claim groups_of(@views()) == groups_of((old self).views())
  claim @views()[1..] == (old self).views()[1..]
  claim @keeps_places(old self)

  edit all = if @outer.is_empty() { @view } else { @outer[0] }
  var row = copy all.row
  row.insert(row.find_where(channel => channel == before) else row.size, @channel_count)
  all.relist(row, @pins, @pins)
  @channel_count += 1
}

// Takes a channel from every pin and every view, and closes it if it's an open group.
pub fn Layout.remove(edit self, channel: Int) {
  claim @channel_count == old @channel_count and @has_pins_of(old self, channel)
  claim @order() == (old self).order().filter(other => other != channel)
  claim @has_nesting_of(old self) and @keeps_places(old self)
  claim every was in (old self).views() {
    @is_open(was.group) == (was.group is none or not was.row_without(channel).is_empty())
  }

  claim @has_rows_without(channel, old self)

  old_pins = copy @pins
  for edit pin in @pins {
    if pin == channel { pin = none }
  }

  for edit view in @outer { view.relist(view.row_without(channel), old_pins, @pins) }
  @view.relist(@view.row_without(channel), old_pins, @pins)
  prove every n, view in @views() {
    was = (old self).views()[n]
    view.group == was.group and view.row == was.row_without(channel)
  }

  prove groups_of(@views()) == groups_of((old self).views())
  @close_empty_groups()
}

// A group that's removed has no members.
fn View.row_without(self, channel: Int) -> List<Int> {
  if @group == channel { [] } else { @row.filter(other => other != channel) }
}

// Gives a group's view its new members, if it's open.
pub fn Layout.regroup(edit self, group: Int, members: [Int]) {
  proved require all_fit(members, @channel_count)

  claim @order() == (old self).order()
  claim @has_nesting_of(old self) and @keeps_places(old self)
  claim every was in (old self).views() {
    @is_open(was.group)
      == if was.group == group { not members.is_empty() } else { not was.is_empty_group() }
  }

  claim if (old self).views()
      .all(was => not was.is_empty_group() and (was.group != group or was.row == members)) {
    @has_views_of(old self)
  }

  claim every view in @views() {
    not view.is_empty_group() and any was in (old self).views() {
      view.group == was.group and view.row == if was.group == group { members } else { was.row }
    }
  }

  for edit view in @outer {
    if view.group == group { view.relist(members, @pins, @pins) }
  }

  if @view.group == group { @view.relist(members, @pins, @pins) }
  prove every n, view in @views() {
    was = (old self).views()[n]
    view.group == was.group and view.row == if was.group == group { members } else { was.row }
  }

  prove groups_of(@views()) == groups_of((old self).views())
  @close_empty_groups()
}

// The other groups stay open, even those that were opened inside these.
fn Layout.close_empty_groups(edit self) {
  claim @views() == (old self).views().filter(view => not view.is_empty_group())
  claim @order() == (old self).order() and @has_nesting_of(old self)
  claim every was in (old self).views() { @is_open(was.group) == not was.is_empty_group() }
  claim if not (old self).views().any(was => was.is_empty_group()) { @has_views_of(old self) }

  @outer.retain(view => not view.is_empty_group())
  if @view.is_empty_group() { @close_spill() }
  prove @views() == (old self).views().filter(view => not view.is_empty_group())
  proof filter_groups((old self).views(), self)
}

fn View.is_empty_group(self) -> Bool { @group is not none and @row.is_empty() }

// Gives the view another row, and keeps the faders' place in it. The pins may be changing too.
fn View.relist(edit self, take row: List<Int>, old_pins: [Int?], pins: [Int?]) {
  claim @group == old @group and @row == old row
  claim if @row == old @row { self == old self }
  claim @keeps_place(old self, old_pins, pins)

  if row == @row { return }
  was = replace(edit self, View { group: @group, row })
  old_pages = was.pages(old_pins)
  if old_pages.start == 0 { return }
  @homes = was.homes.map(home => Home { ..home, has_row_changed: true })

  pages = @pages(pins)
  old_paged = old_pages.places.map(place => was.row[place])
  paged = pages.places.map(place => @row[place])
  prove old_paged == was.paged(old_pins) and paged == @paged(pins)
  start = find_again(old_paged, old_pages.start, paged) else {
    @first = pages.place_after(pages.last_start())
    return
  }

  // Any place since the unpinned channel before it shows the same. But the place among the pinned
  // ones is kept too, or else unpinning one of them would shift the faders.
  place = find_again(was.row, was.first, @row) else @row.size
  @first = place.clamp(pages.place_after(start), pages.places[start])
  prove @paged_before(pins, @first) == start
}

pub fn Layout.page(self) -> Int {
  claim result == if @width() == 0 { 0 } else { @start() / @width() }

  @view.pages(@pins).current()
}

pub fn Layout.page_count(self) -> Int {
  claim result == if @width() == 0 { 1 } else { max(@paged().size.ceil_div(@width()), 1) }

  @view.pages(@pins).count()
}

pub fn Layout.go_to_page(edit self, page: Int) fails Problem {
  claim if succeeds { @is_at_page(page) }

  pages = @view.pages(@pins)
  if not 0 <= page < pages.count() { fail :no_such_page(page) }
  @view.turn_to(pages.first_place(page))
}

pub fn Layout.next_page(edit self) {
  claim @is_after(old self)

  pages = @view.pages(@pins)
  page = pages.current() + 1
  if page < pages.count() { @view.turn_to(pages.first_place(page)) }
}

// After a pin, the faders may be between two pages. Going back then shows the earlier of the two,
// so that no channel is skipped.
pub fn Layout.previous_page(edit self) {
  claim @is_before(old self)

  pages = @view.pages(@pins)
  if pages.start == 0 or pages.width == 0 { return }
  @view.turn_to(pages.first_place((pages.start - 1) / pages.width))
}

// An unpin never goes back to a page that was left with the page buttons.
fn View.turn_to(edit self, first: Size) {
  @first = first
  @homes.clear()
}

// How a view falls into pages around some pins.
data Pages {
  // Where the channels that aren't pinned are in the row.
  places: List<Size>,
  // The number of faders that aren't pinned.
  width: Size,
  // How many of the places come before those on the faders.
  start: Size,
}

fn View.pages(self, pins: [Int?]) -> Pages {
  claim every place in result.places { place < @row.size }
  claim result.start <= result.places.size
  claim result.width == width_of(pins) and result.start == @start(pins)
  claim result.places.size == @paged(pins).size
  claim every n, place in result.places {
    @row[place] == @paged(pins)[n] and @paged_before(pins, place + 1) == n + 1
  }

  var places = List<Size>()
  for place, channel in @row {
    invariant places.count(at => at < @first) == @paged_before(pins, min(place, @first))

    if not pins.has(channel) { places.push(place) }
  }

  width = pins.count(pin => pin is none)
  passed = places.count(place => place < @first)

  start = if places.size <= width {
    0  // They all fit.
  } else if passed < places.size {
    passed
  } else {
    places.size - width  // All that's left from here on has been pinned, so show what's before it.
  }

  Pages { places, width, start }
}

fn Pages.current(self) -> Int {
  if @width == 0 { 0 } else { @start / @width }
}

// There's one page even if there are no channels to page through, or no faders to show them on.
fn Pages.count(self) -> Int {
  if @width == 0 { 1 } else { max(@places.size.ceil_div(@width), 1) }
}

// A page begins just after the last channel of the page before it.
fn Pages.first_place(self, page: Int) -> Size {
  proved require 0 <= page < @count()
  proved require every place in @places { place < 1 << 56 }

  @place_after(page * @width)
}

// The place in the row that's just after this many of the channels that aren't pinned.
fn Pages.place_after(self, passed: Int) -> Size {
  proved require 0 <= passed <= @places.size
  proved require every place in @places { place < 1 << 56 }

  if passed == 0 { 0 } else { @places[passed - 1] + 1 }
}

// How many of the places come before the last page. With no faders to show them on, they all do.
fn Pages.last_start(self) -> Int {
  if @width == 0 { @places.size } else { (@count() - 1) * @width }
}

// While some fader isn't pinned, every channel of the open view is on a fader on some page.
pub proof fn no_channel_is_out_of_reach(layout: Layout, channel: Int) {
  require layout.width() >= 1 and layout.view.row.has(channel)

  claim any page in 0..layout.page_count() {
    any fader in 0..layout.pins.size { layout.channel_for(fader, page * layout.width()) == channel }
  }

  if layout.pins.find(channel) is some(fader) {
    prove layout.channel_for(fader, 0 * layout.width()) == channel
  } else if layout.paged().find(channel) is some(n) {
    page = n / layout.width()
    fader = unpinned_fader(layout.pins, n % layout.width())
    prove layout.channel_for(fader, page * layout.width()) == channel
  }
}

// If there's only one page, the faders have all of it, however the desk got there.
pub proof fn only_page_hides_nothing(layout: Layout, channel: Int) {
  require layout.width() >= 1 and layout.view.row.has(channel) and layout.page_count() == 1

  claim layout.plan().has(channel)

  no_channel_is_out_of_reach(layout, channel)
}

// A removal takes the same channel from the views as from the groups' members.
pub proof fn removal_keeps_views_right(
  before: Layout,
  now: Layout,
  old_mix: Mix,
  mix: Mix,
  channel: Int,
) {
  require before.is_of(old_mix) and mix.is_removal_on(channel, old_mix)
  require now.has_pins_of(before, channel) and now.has_rows_without(channel, before)

  claim now.is_of(mix)
}

// The fader that isn't pinned, and has `rank` others like it to its left.
spec fn unpinned_fader(pins: [Int?], rank: Int) -> Int {
  claim if 0 <= rank < pins.count(pin => pin is none) {
    0 <= result < pins.size
      and pins[result] is none
      and pins[..result].count(pin => pin is none) == rank
  }

  if pins.is_empty() { return 0 }
  rest = pins[..pins.size - 1]
  if rank < rest.count(pin => pin is none) { unpinned_fader(rest, rank) } else { rest.size }
}

// The channels that are paged through: those of the view that aren't pinned, in order.
spec fn View.paged(self, pins: [Int?]) -> [Int] { @row.filter(channel => not pins.has(channel)) }

// How many of them come before this place in the row.
spec fn View.paged_before(self, pins: [Int?], place: Int) -> Int {
  @row[..place.clamp(0, @row.size)].count(channel => not pins.has(channel))
}

// The number of faders that aren't pinned.
spec fn width_of(pins: [Int?]) -> Int { pins.count(pin => pin is none) }

// How many of the paged channels come before those on the faders.
spec fn View.start(self, pins: [Int?]) -> Int {
  if @paged(pins).size <= width_of(pins) { return 0 }
  passed = @paged_before(pins, @first)
  if passed < @paged(pins).size { passed } else { @paged(pins).size - width_of(pins) }
}

pub spec fn Layout.paged(self) -> [Int] { @view.paged(@pins) }

pub spec fn Layout.width(self) -> Int { width_of(@pins) }

pub spec fn Layout.start(self) -> Int { @view.start(@pins) }

// A fader has its pin. The others have the paged channels in order from `start`, while those last.
pub spec fn Layout.channel_for(self, fader: Int, start: Int) -> Int? {
  pin = @pins.get(fader) else return none
  pin else @paged().get(start + @pins[..fader].count(other => other is none))
}

pub spec fn Layout.is_at_page(self, page: Int) -> Bool {
  @width() == 0 or @start() == page * @width()
}

// Whether the faders have gone on to the next whole page, if there was one.
pub spec fn Layout.is_after(self, before: Layout) -> Bool {
  if before.width() <= 0 { return @has_views_of(before) }
  page = before.start() / before.width() + 1
  if page * before.width() < before.paged().size {
    @is_at_page(page)
  } else {
    @has_views_of(before)
  }
}

// Whether they have gone back to the page of the last channel before them, if there was one.
pub spec fn Layout.is_before(self, before: Layout) -> Bool {
  if before.width() <= 0 or before.start() == 0 { return @has_views_of(before) }
  @is_at_page((before.start() - 1) / before.width())
}

spec fn View.is_whole(self) -> Bool {
  @group is none and every channel in @row { @row.count_of(channel) == 1 }
}

// The open views, with the outermost first.
spec fn Layout.views(self) -> [View] { @outer + [@view] }

// All the channels, in the order of the pages.
pub spec fn Layout.order(self) -> [Int] { @view_at(0).row }

// Whether every pin is a channel that exists, and every open view has the channels that it should.
pub spec fn Layout.is_of(self, mix: Mix) -> Bool {
  (every pin in @pins {
    if pin is some(channel) { mix.has(channel) }
  }) and every view in @views() { view.is_of(mix) }
}

spec fn View.is_of(self, mix: Mix) -> Bool {
  mix.has_all(@row)
    and if @group is some(group) {
      mix.has(group) and @row == mix.strips[group].members and not @row.is_empty()
    } else {
      every n, strip in mix.strips { strip.is_removed or @row.has(n) }
    }
}

// The open view at this depth. The outermost is at 0.
spec fn Layout.view_at(self, depth: Int) -> View { @outer.get(depth) else @view }

// Whether the views down to this depth are as they were, each at the page where it was left.
spec fn Layout.keeps_views(self, before: Layout, depth: Int) -> Bool {
  0 <= depth <= min(@outer.size, before.outer.size)
    and every n in 0..=depth { @view_at(n) == before.view_at(n) }
}

// Whether the desk has gone back to the group if it was open, and otherwise has opened it at its
// first page, inside the innermost open view that holds it.
pub spec fn Layout.is_spill_on(self, group: Int, members: [Int], before: Layout) -> Bool {
  depth = @outer.size
  if any n in 0..=before.outer.size { before.view_at(n).group == group } {
    return @view.group == group and @keeps_views(before, depth)
  }

  @view.group == group
    and @view.row == members
    and @view.first == 0
    and @keeps_views(before, depth - 1)
    and before.view_at(depth - 1).row.has(group)
    and every n in depth..=before.outer.size { not before.view_at(n).row.has(group) }
}

// Whether the innermost open group, if there was one, has been closed.
pub spec fn Layout.is_close_on(self, before: Layout) -> Bool {
  @outer.size == max(before.outer.size - 1, 0) and @keeps_views(before, @outer.size)
}

// Whether the same groups are open, and only the innermost view may be at another page.
pub spec fn Layout.has_groups_of(self, before: Layout) -> Bool {
  @outer == before.outer and @view.group == before.view.group and @view.row == before.view.row
}

// Whether the same groups are open, with the same rows.
pub spec fn Layout.has_rows_of(self, before: Layout) -> Bool {
  @outer.size == before.outer.size
    and @view.group == before.view.group
    and @view.row == before.view.row
    and every n, view in @outer {
      view.group == before.outer[n].group and view.row == before.outer[n].row
    }
}

// Whether each open view is as far along its row as it was.
pub spec fn Layout.has_places_of(self, before: Layout) -> Bool {
  every n in 0..=@outer.size { @view_at(n).first == before.view_at(n).first }
}

// The same, except for a view whose row has changed since this fader was pinned where it was.
pub spec fn Layout.is_unpin_on(self, fader: Int, before: Layout) -> Bool {
  every n in 0..=@outer.size {
    @view_at(n).first == before.view_at(n).first
      or before.view_at(n).homes.any(home => home.fader == fader and home.has_row_changed)
  }
}

// Whether each open view has just lost this channel, and none is a group that's left empty.
pub spec fn Layout.has_rows_without(self, channel: Int, before: Layout) -> Bool {
  every view in @views() {
    not view.is_empty_group() and any was in before.views() {
      view.group == was.group and view.row == was.row_without(channel)
    }
  }
}

// Whether the pins are as they were, apart from those of this channel.
pub spec fn Layout.has_pins_of(self, before: Layout, removed: Int) -> Bool {
  @pins.size == before.pins.size and every fader, pin in before.pins {
    @pins[fader] == if pin == removed { none } else { pin }
  }
}

// Whether a fader has this pin, and the others have theirs as before.
spec fn Layout.has_pins_with(self, before: Layout, fader: Int, pin: Int?) -> Bool {
  @channel_count == before.channel_count
    and @pins.size == before.pins.size
    and every n, was in before.pins {
      @pins[n] == if n == fader { pin } else { was }
    }
}

// Whether a channel has been put just before the one that's named, or else last.
pub spec fn Layout.is_add_on(self, added: Int, named: Int?, before: Layout) -> Bool {
  was = before.order()
  at = was.find_where(channel => channel == named) else was.size
  @order() == was[..at] + [added] + was[at..]
}

// Whether the groups that were open still are, in the same order, apart from any with no members.
pub spec fn Layout.keeps_groups(self, before: Layout, mix: Mix) -> Bool {
  @has_nesting_of(before)
    and every was in before.views() { @is_open(was.group) == can_be_open(was.group, mix) }
}

// Whether no group has been opened, and those that are still open are in the same order.
spec fn Layout.has_nesting_of(self, before: Layout) -> Bool {
  groups_of(@views()) == groups_of(before.views()).filter(group => @is_open(group))
}

spec fn Layout.is_open(self, group: Int?) -> Bool {
  any view in @views() { view.group == group }
}

proof fn filter_groups(views: [View], layout: Layout) {
  require every view in views { layout.is_open(view.group) == not view.is_empty_group() }

  claim groups_of(views.filter(view => not view.is_empty_group()))
    == groups_of(views).filter(group => layout.is_open(group))
}

// Whether each view that's still open has kept its place, be it showing or waiting under a spill.
pub spec fn Layout.keeps_places(self, before: Layout) -> Bool {
  every view in @views() {
    every was in before.views() {
      if view.group == was.group { view.keeps_place(was, before.pins, @pins) }
    }
  }
}

// A view that was at its start still is. Any other begins with the same unpinned channel, or else
// the next that's still there, or else its last page.
spec fn View.keeps_place(self, was: View, old_pins: [Int?], pins: [Int?]) -> Bool {
  opaque
  if @row == was.row { return @first == was.first }
  (from, start, width) = (was.start(old_pins), @start(pins), width_of(pins))
  if from == 0 or @paged(pins).size <= width { return start == 0 }
  if has_any_left(was.paged(old_pins), from, @paged(pins)) {
    return is_first_left(was.paged(old_pins), from, @paged(pins), start)
  }

  if width <= 0 {
    start == @paged(pins).size
  } else {
    start == (@paged(pins).size.ceil_div(width) - 1) * width
  }
}

spec fn groups_of(views: [View]) -> [Int?] { views.map(view => view.group) }

spec fn can_be_open(group: Int?, mix: Mix) -> Bool {
  number = group else return true
  mix.strips.get(number) is some(strip) and not strip.is_removed and not strip.members.is_empty()
}

pub spec fn Layout.has_views_of(self, before: Layout) -> Bool {
  @outer == before.outer and @view == before.view
}
