// Follows a channel from one list to another. A list may have a channel several times, and its
// listings are matched in order: the first with the first, the second with the second, and so on.

// Takes the first listing in `old_row`, from `from` on, that `new_row` still has, and returns its
// place there.
pub fn find_again(old_row: [Int], from: Int, new_row: [Int]) -> Size? {
  claim (result is not none) == has_any_left(old_row, from, new_row)
  claim if result is some(found) { is_first_left(old_row, from, new_row, found) }

  // For each channel, how many of its listings in `new_row` are still to be matched.
  var unmatched = Map<Int, Int>()
  for place, channel in new_row {
    invariant every other: Int {
      unmatched.has(other) == new_row[..place].has(other)
        and if unmatched.get(other) is some(left) { left == new_row[..place].count_of(other) }
    }

    unmatched.increment(channel)
  }

  for place, channel in old_row {
    invariant every other: Int {
      unmatched.has(other) == new_row.has(other)
        and if unmatched.get(other) is some(left) {
          left == new_row.count_of(other) - old_row[..place].count_of(other)
        }
    }

    // Any listing that was passed over came before `from`, or is gone.
    invariant every earlier in 0..place { earlier < from or not is_left(old_row, earlier, new_row) }

    edit left = unmatched.get(channel) else continue
    if place >= from and left > 0 {
      return find_listing(new_row, channel, old_row[..place].count(other => other == channel))
    }

    left -= 1
  }

  none
}

// The place of the listing of a channel that has `earlier` others before it.
fn find_listing(row: [Int], channel: Int, earlier: Int) -> Size? {
  claim (result is not none) == (0 <= earlier < row.count_of(channel))
  claim if result is some(place) {
    row.get(place) == channel and row[..place].count_of(channel) == earlier
  }

  var seen = 0
  for place, listed in row {
    if listed != channel { continue }
    if seen == earlier { return place }
    seen += 1
  }

  none
}

// Whether `new_row` still has the listing that's at this place in `old_row`.
spec fn is_left(old_row: [Int], place: Int, new_row: [Int]) -> Bool {
  old_row.get(place) is some(channel)
    and old_row[..place].count_of(channel) < new_row.count_of(channel)
}

// Whether it still has any of those from `from` on.
pub spec fn has_any_left(old_row: [Int], from: Int, new_row: [Int]) -> Bool {
  any place in 0..old_row.size { place >= from and is_left(old_row, place, new_row) }
}

// Whether the first of them is at `found` in `new_row`.
pub spec fn is_first_left(old_row: [Int], from: Int, new_row: [Int], found: Int) -> Bool {
  any place, channel in old_row {
    place >= from
      and new_row.get(found) == channel
      and new_row[..found].count_of(channel) == old_row[..place].count_of(channel)
      and every earlier in 0..place { earlier < from or not is_left(old_row, earlier, new_row) }
  }
}
