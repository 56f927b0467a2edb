// The place that an unpin goes back to.

part of layout

// Where a channel was when it was pinned there. A change to the row keeps the place of the unpinned
// channels that show, which may not be the place that an unpin has to go back to.
data Home {
  fader: Int,
  channel: Int,
  // What the row had between the start of that page and the channel.
  before: List<Int>,
  // How many more times the row listed the channel. No change earlier in the row alters that.
  later: Size,
  has_row_changed: Bool = false,
}

// It's none unless the view has this channel on this fader, which isn't pinned yet.
fn View.home_for(self, pins: [Int?], fader: Int, channel: Int) -> Home? {
  proved require 0 <= fader < pins.size

  if pins[fader] is not none { return none }
  pages = @pages(pins)
  place = try pages.places.get(pages.start + rank_of(pins, fader))
  if @row[place] != channel { return none }

  before = copy @row[pages.places[pages.start]..place]
  Home { fader, channel, before, later: @row[place + 1..].count(other => other == channel) }
}

fn View.take_home(edit self, fader: Int) -> Home? {
  @homes.remove(try @homes.find_where(home => home.fader == fader))
}

// Keeps the channel on a fader that has just been unpinned, if it was pinned where it was and the
// row has changed since, though not between the start of that page and the channel.
fn View.go_home(edit self, pins: [Int?], fader: Int) {
  proved require 0 <= fader < pins.size

  home = @take_home(fader) else return
  if not home.has_row_changed { return }

  pages = @pages(pins)
  if pages.places.size <= pages.width { return }
  listings = pages.places.filter(place => @row[place] == home.channel)
  place = listings.get(listings.size - 1 - home.later) else return
  if @row[..place].last_items(home.before.size) != home.before { return }

  start = pages.places.count(other => other < place) - rank_of(pins, fader)
  if start >= 0 and start != pages.start { @first = pages.place_after(start) }
}

// How many of the faders to the left of this one aren't pinned.
fn rank_of(pins: [Int?], fader: Int) -> Size {
  proved require 0 <= fader < pins.size

  pins[..fader].count(pin => pin is none)
}
