// One open list of channels, and how it keeps the faders' place when that list changes.

part of layout

// A row of channels to page through: a group's members, or with no group, all the channels.
data View {
  group: Int? = none,
  row: List<Int>,
  // How far along the row the faders are. It counts pinned channels too, so that pinning one
  // doesn't shift the others.
  first: Size = 0,
  // The pins that were made where their channels were, with one at most for each fader.
  homes: List<Home> = [],
}

// An unpin never goes back to a page that was left with the page buttons.
fn View.turn_to(edit self, first: Size) {
  @first = first
  @forget_all_homes()
}

// A group that's removed has no members.
fn View.row_without(self, channel: Int) -> List<Int> {
  if @group == channel { [] } else { @row.filter(other => other != channel) }
}

fn View.is_empty_group(self) -> Bool { @group is not none and @row.is_empty() }

// Gives the view another row, and keeps the faders' place in it. The pins may be changing too.
fn View.relist(edit self, take row: List<Int>, old_pins: [Int?], pins: [Int?]) {
  claim @group == old @group and @row == old row
  claim if @row == old @row { self == old self }
  claim @keeps_place(old self, old_pins, pins)

  if row == @row { return }
  spec was = self
  old_pages = @pages(old_pins)
  old_row = replace(edit @row, row)

  // A view that's showing its start stays there, even on an unpin.
  if old_pages.start == 0 {
    @first = 0
    @forget_all_homes()
    return
  }

  @note_row_change()
  pages = @pages(pins)
  old_paged = old_pages.places.map(place => old_row[place])
  paged = pages.places.map(place => @row[place])
  prove old_paged == was.paged(old_pins) and paged == @paged(pins)
  start = find_again(old_paged, old_pages.start, paged) else {
    @first = pages.place_after(pages.last_start())
    return
  }

  // Any place since the unpinned channel before it shows the same. But the place among the pinned
  // ones is kept too, or else unpinning one of them would shift the faders.
  place = find_again(old_row, @first, @row) else @row.size
  @first = place.clamp(pages.place_after(start), pages.places[start])
  prove @paged_before(pins, @first) == start
}
