// A channel that's pinned where it is has to be there on the unpin, whatever changes earlier in the
// list. This draws layouts with any history, in the list of all channels or in a group.

import faders { Desk, Event }
import random { Rng }
import ./helpers { desk_with, numbered, percent, shown }

// A desk, and the list of its open view.
data Show { desk: Desk, fader_count: Int, list: List<Int> }

fn random_show(edit rng: Rng) -> Show {
  (fader_count, count) = (1 + rng.below(4), 2 + rng.below(13))
  var show = Show {
    desk: desk_with(fader_count, numbered(count)),
    fader_count,
    list: List.filled_by(count, n => n),
  }

  if rng.below(2) == 0 {
    group = show.list.pop() else panic("no channel")
    rng.shuffle(edit show.list)
    _ = show.desk.handle(:regroup(group, show.list))
    _ = show.desk.handle(:spill(group))
  }

  show
}

// Where the first channel that's paged through is in the list. It's none if no such channel shows.
fn Show.page_start(self) -> Int? {
  fader = try List.filled_by(@fader_count, n => n).find_where(n => @desk.pinned_to(n) is none)
  @list.find(try @desk.channel_on(fader))
}

fn Show.is_pinned(self, channel: Int) -> Bool {
  any fader in 0..@fader_count { @desk.pinned_to(fader) == channel }
}

// Adds a channel at this place in the list, or takes away the one before it.
fn Show.change_list(edit self, edit rng: Rng, place: Int, is_add: Bool) {
  if not is_add and place > 0 and @list.size > 1 {
    gone = @list.remove(place - 1)
    if @desk.open_group() is none or rng.below(2) == 0 { _ = @desk.handle(:remove(gone)) }
  } else {
    (number, before) = (@desk.next_channel(), @list.get(place))
    _ = @desk.handle(:add(percent("Guest", 0), before))
    @list.insert(place, number)
  }

  if @desk.open_group() is some(group) { _ = @desk.handle(:regroup(group, @list)) }
}

fn Show.do_anything(edit self, edit rng: Rng) {
  (fader, channel) = (rng.below(@fader_count), @list[rng.below(@list.size)])
  event: Event = match rng.below(10) {
    0..=1 => :go_to_page(@desk.page_count() - 1)
    2 => :go_to_page(rng.below(@desk.page_count()))
    3 => :pin(fader, channel)
    4 => :pin(fader, @desk.channel_on(fader) else channel)
    5..=7 => :unpin(fader)
    else => return @change_list(edit rng, rng.below(@list.size + 1), rng.below(2) == 0)
  }

  _ = @desk.handle(event)
}

// The place may be lost at the start of the list, where it fits on the faders, or where too few
// channels are left before the page to fill a fader that a removal has freed.
fn Show.is_near_start(self, channel: Int, fader: Int) -> Bool {
  paged = @list.filter(other => other == channel or not @is_pinned(other))
  free = List.filled_by(@fader_count, n => n).filter(n => n == fader or @desk.pinned_to(n) is none)
  paged.size <= free.size or (paged.find(channel) else 0) <= (free.find(fader) else 0)
}

// The faders may have gone back from an empty page, as far as the start of the list.
fn Show.is_showing_start(self) -> Bool {
  @page_start() is some(start) and @list[..start].all(channel => @is_pinned(channel))
}

fn check_unpin(original: Show, edit rng: Rng, fader: Int) {
  channel = original.desk.channel_on(fader) else return
  start = original.page_start() else return
  if original.is_pinned(channel) { return }

  var show = copy original
  _ = show.desk.handle(:pin(fader, channel))
  for _ in 0..=rng.below(3) {
    if show.is_showing_start() or show.is_near_start(channel, fader) { return }
    page = show.list.find(original.list[start]) else panic("the page has changed")
    if show.fader_count == 1 and rng.below(3) == 0 {
      show.change_list(edit rng, show.list.size, true)
    } else {
      show.change_list(edit rng, rng.below(page + 1), rng.below(2) == 0)
    }
  }

  if show.is_near_start(channel, fader) { return }
  _ = show.desk.handle(:unpin(fader))
  expect show.desk.channel_on(fader) == channel

  // The whole page is back, unless a pinned channel was removed.
  if every n in 0..show.fader_count { show.desk.pinned_to(n) == original.desk.pinned_to(n) } {
    expect shown(show.desk, show.fader_count) == shown(original.desk, show.fader_count)
  }
}

test "a channel that's pinned where it is stays there through earlier changes and the unpin" (
  seed: u64,
) {
  var rng = random.new(seed)
  var show = random_show(edit rng)
  for _ in 0..60 {
    show.do_anything(edit rng)
    for fader in 0..show.fader_count { check_unpin(show, edit rng, fader) }
  }
}
