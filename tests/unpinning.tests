// Where the faders are after an unpin.

import faders { Desk, Event, Update }
import random { Rng }
import ./helpers { by_fives, desk_with, numbered, percent, play, shown }

test "unpinning the first channel puts it back on the first page" {
  var desk = desk_with(2, numbered(4))
  _ = play(edit desk, [:pin(fader: 1, channel: 0), :next_page, :previous_page, :unpin(1)])
  expect shown(desk, 2) == "0 1"
}

test "channels that all fit once a second pin of one is gone are all shown" {
  var desk = desk_with(4, numbered(4))
  _ = play(edit desk, [:pin(0, 0), :pin(1, 0), :next_page, :unpin(1)])
  expect (shown(desk, 4), desk.page(), desk.page_count()) == ("0 1 2 3", 0, 1)
}

test "unpinning moves the same faders, whether or not a channel was added elsewhere" {
  var desk = desk_with(each(1, 4), by_fives(10))
  _ = play(edit desk, [:go_to_page(1), :pin(0, each(0..10))])
  var unchanged = copy desk
  expect desk.handle(:add(percent("Guest", 50), before: 0)) == Update {}

  // A view that's at its start shows the new channel instead.
  if unchanged.pinned_to(0) != 0 { expect desk.handle(:unpin(0)) == unchanged.handle(:unpin(0)) }
}

test "the last page's only channel is there on the unpin, after an add at the start" {
  var desk = desk_with(4, numbered(5))
  _ = play(edit desk, [:next_page, :pin(0, 4), :add(percent("Guest", 50), before: 0)])
  expect shown(desk, 4) == "4 1 2 3"
  _ = desk.handle(:unpin(0))
  expect shown(desk, 4) == "4 - - -"
}

test "so is a channel that the faders had gone back to, after a removal" {
  var desk = desk_with(4, numbered(9))
  _ = play(edit desk, [:go_to_page(2), :pin(3, 8), :pin(0, 5), :remove(0), :unpin(0)])
  expect shown(desk, 4) == "5 6 7 8"
}

test "so is a single fader's channel, after an add at the end" {
  var desk = desk_with(1, numbered(3))
  _ = play(edit desk, [:go_to_page(2), :pin(0, 2), :add(percent("Guest", 50), none), :unpin(0)])
  expect shown(desk, 1) == "2"
}

// Nine channels, of which the last was alone on its page, and has been pinned there.
fn last_pinned() -> Desk {
  var desk = desk_with(4, numbered(9))
  _ = play(edit desk, [:go_to_page(2), :pin(0, 8)])
  expect shown(desk, 4) == "8 5 6 7"
  desk
}

test "until the unpin, the faders keep their place among the channels that they went back to" {
  (event, pinned, unpinned) = each(
    (Event.add(percent("Guest", 50), before: 6), "8 5 9 6", "8 - - -"),
    (:remove(6), "8 5 7 -", "8 - - -"),
    (:add(percent("Guest", 50), none), "8 5 6 7", "8 9 - -"),
  )

  var desk = last_pinned()
  _ = play(edit desk, [event, :pin(0, 8)])
  expect shown(desk, 4) == pinned
  expect play(edit desk, [:pin(1, 5), :unpin(1)]) == Update {} and shown(desk, 4) == pinned
  _ = desk.handle(:unpin(0))
  expect shown(desk, 4) == unpinned
}

test "the place is kept by a view that's waiting under a spill" {
  var desk = last_pinned()
  _ = play(edit desk, [:regroup(1, [2, 3]), :spill(1), :remove(0), :unpin(0), :close_spill])
  expect shown(desk, 4) == "8 - - -"
}

test "a waiting view forgets the place when another channel is pinned to that fader" {
  var desk = last_pinned()
  _ = play(edit desk, [:regroup(1, [2, 3]), :spill(1), :remove(0)])
  _ = play(edit desk, [:pin(0, 4), :unpin(0), :close_spill])
  expect shown(desk, 4) == "5 6 7 8"
}

test "the place is kept through an add before its page, but not one inside it" {
  (before, pinned, unpinned) = each((2, "4 5 6 7", "4 5 6 7"), (5, "4 12 6 5", "4 12 5 6"))
  var desk = desk_with(4, numbered(12))
  _ = play(edit desk, [:next_page, :pin(2, 6), :add(percent("Guest", 50), before)])
  expect shown(desk, 4) == pinned
  _ = desk.handle(:unpin(2))
  expect shown(desk, 4) == unpinned
}

test "it's kept when a removal frees a fader to its left" {
  var desk = desk_with(4, numbered(10))
  _ = play(edit desk, [:pin(0, 0), :next_page, :pin(2, 5), :remove(0)])
  expect shown(desk, 4) == "4 6 5 7"
  _ = desk.handle(:unpin(2))
  expect shown(desk, 4) == "3 4 5 6"
}

test "it's kept when a group lists the channel again, earlier on" {
  var desk = desk_with(4, numbered(6))
  _ = play(edit desk, [:regroup(5, [0, 1, 2, 3, 4]), :spill(5), :next_page, :pin(0, 4)])
  _ = play(edit desk, [:regroup(5, [4, 0, 1, 2, 3, 4]), :unpin(0)])
  expect shown(desk, 4) == "4 - - -"
}

test "an unpin doesn't go back to a page that I have left" {
  var desk = last_pinned()
  _ = play(edit desk, [:remove(0), :previous_page, :unpin(0)])
  expect shown(desk, 4) == "4 5 6 7"
}

test "a view that comes to fit on the faders is shown whole on the unpin" {
  var desk = desk_with(4, numbered(5))
  _ = play(edit desk, [:next_page, :pin(0, 4), :remove(0), :unpin(0)])
  expect shown(desk, 4) == "1 2 3 4"
}

test "while every fader is pinned, a view's last page is the end of its list" {
  var desk = desk_with(1, numbered(4))
  _ = play(edit desk, [:go_to_page(3), :pin(0, 0), :remove(3)])
  _ = play(edit desk, [:add(percent("Guest", 50), none), :unpin(0)])
  expect shown(desk, 1) == "4"
}

// A channel that's pinned where it is has to be there on the unpin, whatever changes earlier in the
// list. The rest of this file draws layouts with any history, in the list of all channels or in a
// group.

// A desk, and the list of its open view.
data Show { desk: Desk, fader_count: Int, list: List<Int> }

fn random_show(edit rng: Rng) -> Show {
  (fader_count, count) = (1 + rng.below(4), 2 + rng.below(13))
  var show = Show {
    desk: desk_with(fader_count, numbered(count)),
    fader_count,
    list: List.filled_by(count, n => n),
  }

  if rng.below(2) == 0 {
    group = show.list.pop() else panic("no channel")
    rng.shuffle(edit show.list)
    _ = show.desk.handle(:regroup(group, show.list))
    _ = show.desk.handle(:spill(group))
  }

  show
}

// Where the first channel that's paged through is in the list. It's none if no such channel shows.
fn Show.page_start(self) -> Int? {
  fader = try List.filled_by(@fader_count, n => n).find_where(n => @desk.pinned_to(n) is none)
  @list.find(try @desk.channel_on(fader))
}

fn Show.is_pinned(self, channel: Int) -> Bool {
  any fader in 0..@fader_count { @desk.pinned_to(fader) == channel }
}

// Adds a channel at this place in the list, or takes away the one before it.
fn Show.change_list(edit self, edit rng: Rng, place: Int, is_add: Bool) {
  if not is_add and place > 0 and @list.size > 1 {
    gone = @list.remove(place - 1)
    if @desk.open_group() is none or rng.below(2) == 0 { _ = @desk.handle(:remove(gone)) }
  } else {
    (number, before) = (@desk.next_channel(), @list.get(place))
    _ = @desk.handle(:add(percent("Guest", 0), before))
    @list.insert(place, number)
  }

  if @desk.open_group() is some(group) { _ = @desk.handle(:regroup(group, @list)) }
}

fn Show.do_anything(edit self, edit rng: Rng) {
  (fader, channel) = (rng.below(@fader_count), @list[rng.below(@list.size)])
  event: Event = match rng.below(10) {
    0..=1 => :go_to_page(@desk.page_count() - 1)
    2 => :go_to_page(rng.below(@desk.page_count()))
    3 => :pin(fader, channel)
    4 => :pin(fader, @desk.channel_on(fader) else channel)
    5..=7 => :unpin(fader)
    else => return @change_list(edit rng, rng.below(@list.size + 1), rng.below(2) == 0)
  }

  _ = @desk.handle(event)
}

// The place may be lost at the start of the list, where it fits on the faders, or where too few
// channels are left before the page to fill a fader that a removal has freed.
fn Show.is_near_start(self, channel: Int, fader: Int) -> Bool {
  paged = @list.filter(other => other == channel or not @is_pinned(other))
  free = List.filled_by(@fader_count, n => n).filter(n => n == fader or @desk.pinned_to(n) is none)
  paged.size <= free.size or (paged.find(channel) else 0) <= (free.find(fader) else 0)
}

// The faders may have gone back from an empty page, as far as the start of the list.
fn Show.is_showing_start(self) -> Bool {
  @page_start() is some(start) and @list[..start].all(channel => @is_pinned(channel))
}

fn check_unpin(original: Show, edit rng: Rng, fader: Int) {
  channel = original.desk.channel_on(fader) else return
  start = original.page_start() else return
  if original.is_pinned(channel) { return }

  var show = copy original
  _ = show.desk.handle(:pin(fader, channel))
  for _ in 0..=rng.below(3) {
    if show.is_showing_start() or show.is_near_start(channel, fader) { return }
    page = show.list.find(original.list[start]) else panic("the page has changed")
    if show.fader_count == 1 and rng.below(3) == 0 {
      show.change_list(edit rng, show.list.size, true)
    } else {
      show.change_list(edit rng, rng.below(page + 1), rng.below(2) == 0)
    }
  }

  if show.is_near_start(channel, fader) { return }
  _ = show.desk.handle(:unpin(fader))
  expect show.desk.channel_on(fader) == channel

  // The whole page is back, unless a pinned channel was removed.
  if every n in 0..show.fader_count { show.desk.pinned_to(n) == original.desk.pinned_to(n) } {
    expect shown(show.desk, show.fader_count) == shown(original.desk, show.fader_count)
  }
}

test "a channel that's pinned where it is stays there through earlier changes and the unpin" (
  seed: u64,
) {
  var rng = random.new(seed)
  var show = random_show(edit rng)
  for _ in 0..60 {
    show.do_anything(edit rng)
    for fader in 0..show.fader_count { check_unpin(show, edit rng, fader) }
  }
}
