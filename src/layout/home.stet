// The place that an unpin goes back to.
//
// The open view gets a home when a channel is pinned where it is. Every view forgets a fader's home
// when that fader is unpinned, or another channel is pinned to it. A view forgets all its homes
// when its page is turned, or its row changes while it's showing its start.

part of layout

// Where a channel was when it was pinned there. A change to the row keeps the place of the unpinned
// channels that show, which may not be the place that an unpin has to go back to.
data Home {
  fader: Int,
  channel: Int,
  // What the row had between the start of that page and the channel.
  lead_in: List<Int>,
  // How many more times the row listed the channel. No change earlier in the row alters that.
  later_listings: Size,
  has_row_changed: Bool = false,
}

// It's none unless the view has this channel on this fader, which isn't pinned yet.
fn View.home_for(self, pins: [Int?], fader: Int, channel: Int) -> Home? {
  proved require 0 <= fader < pins.size

  if pins[fader] is not none { return none }
  pages = @pages(pins)
  place = try pages.places.get(pages.start + rank_of(pins, fader))
  if @row[place] != channel { return none }

  lead_in = copy @row[pages.places[pages.start]..place]
  later_listings = @row[place + 1..].count(other => other == channel)
  Home { fader, channel, lead_in, later_listings }
}

fn View.forget_home(edit self, fader: Int) { @homes.retain(home => home.fader != fader) }

fn View.forget_all_homes(edit self) { @homes.clear() }

fn View.note_row_change(edit self) {
  for edit home in @homes { home.has_row_changed = true }
}

// Keeps the channel on a fader that has just been unpinned, if it was pinned where it was.
fn View.go_home(edit self, pins: [Int?], fader: Int) {
  proved require 0 <= fader < pins.size

  if @way_home(pins, fader) is some(first) { @first = first }
  @forget_home(fader)
}

// How far along the row the faders have to go for that, or none if they stay. They go only if the
// row has changed since the pin, though not between the start of that page and the channel.
fn View.way_home(self, pins: [Int?], fader: Int) -> Size? {
  proved require 0 <= fader < pins.size

  home = try @homes.first_where(home => home.fader == fader)
  if not home.has_row_changed { return none }

  pages = @pages(pins)
  if pages.places.size <= pages.width { return none }
  listings = pages.places.filter(place => @row[place] == home.channel)
  place = try listings.get(listings.size - 1 - home.later_listings)
  if @row[..place].last_items(home.lead_in.size) != home.lead_in { return none }

  start = pages.places.count(other => other < place) - rank_of(pins, fader)
  if start >= 0 and start != pages.start { pages.place_after(start) } else { none }
}

// How many of the faders to the left of this one aren't pinned.
fn rank_of(pins: [Int?], fader: Int) -> Size {
  proved require 0 <= fader < pins.size

  pins[..fader].count(pin => pin is none)
}
