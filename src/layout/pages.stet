// Cuts a view into pages, around the pins.

part of layout

// An index into a row. A list's size is at most 2^56, so the place after this is still a `Size`.
type Place = Int where 0 <= it < 1 << 56

// How a view falls into pages around some pins.
data Pages {
  // Where the channels that aren't pinned are in the row.
  places: List<Place>,
  // The number of faders that aren't pinned.
  width: Size,
  // How many of the places come before those on the faders.
  start: Size,
}

fn View.pages(self, pins: [Int?]) -> Pages {
  claim every place in result.places { place < @row.size }
  claim result.start <= result.places.size
  claim result.width == width_of(pins) and result.start == @start(pins)
  claim result.places.size == @paged(pins).size
  claim every n, place in result.places {
    @row[place] == @paged(pins)[n] and @paged_before(pins, place + 1) == n + 1
  }

  var places = List<Place>()
  for place, channel in @row {
    invariant places.count(at => at < @first) == @paged_before(pins, min(place, @first))

    if not pins.has(channel) { places.push(place) }
  }

  width = pins.count(pin => pin is none)
  passed = places.count(place => place < @first)

  start = if places.size <= width {
    0  // They all fit.
  } else if passed < places.size {
    passed
  } else {
    places.size - width  // All that's left from here on has been pinned, so show what's before it.
  }

  Pages { places, width, start }
}

fn Pages.current(self) -> Int {
  if @width == 0 { 0 } else { @start / @width }
}

// There's one page even if there are no channels to page through, or no faders to show them on.
fn Pages.count(self) -> Int {
  if @width == 0 { 1 } else { max(@places.size.ceil_div(@width), 1) }
}

// A page begins just after the last channel of the page before it.
fn Pages.first_place(self, page: Int) -> Size {
  proved require 0 <= page < @count()

  @place_after(page * @width)
}

// The place in the row that's just after this many of the channels that aren't pinned.
fn Pages.place_after(self, passed: Int) -> Size {
  proved require 0 <= passed <= @places.size

  if passed == 0 { 0 } else { @places[passed - 1] + 1 }
}

// How many of the places come before the last page. With no faders to show them on, they all do.
fn Pages.last_start(self) -> Int {
  if @width == 0 { @places.size } else { (@count() - 1) * @width }
}
