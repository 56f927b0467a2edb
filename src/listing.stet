// Follows a channel from one list to another. A list may have a channel several times, and its
// listings are matched in order: the first with the first, the second with the second, and so on.

// Takes the first listing in `before`, from `from` on, that `after` still has, and returns its
// place there.
pub fn find_again(before: [Int], from: Int, after: [Int]) -> Size? {
  claim (result is not none) == has_any_left(before, from, after)
  claim if result is some(found) { is_first_left(before, from, after, found) }

  // For each channel, how many of its listings in `after` are still to be matched.
  var unmatched = Map<Int, Int>()
  for place, channel in after {
    invariant every other: Int {
      unmatched.has(other) == after[..place].has(other)
        and if unmatched.get(other) is some(left) { left == after[..place].count_of(other) }
    }

    unmatched.increment(channel)
  }

  for place, channel in before {
    invariant every other: Int {
      unmatched.has(other) == after.has(other)
        and if unmatched.get(other) is some(left) {
          left == after.count_of(other) - before[..place].count_of(other)
        }
    }

    // Any listing that was passed over came before `from`, or is gone.
    invariant every earlier in 0..place { earlier < from or not is_left(before, earlier, after) }

    edit left = unmatched.get(channel) else continue
    if place >= from and left > 0 {
      return find_listing(after, channel, before[..place].count(other => other == channel))
    }

    left -= 1
  }

  none
}

// The place of the listing of a channel that has `earlier` others before it.
fn find_listing(row: [Int], channel: Int, earlier: Int) -> Size? {
  claim (result is not none) == (0 <= earlier < row.count_of(channel))
  claim if result is some(place) {
    row.get(place) == channel and row[..place].count_of(channel) == earlier
  }

  var seen = 0
  for place, listed in row {
    if listed != channel { continue }
    if seen == earlier { return place }
    seen += 1
  }

  none
}

// Whether `after` still has the listing that's at this place in `before`.
spec fn is_left(before: [Int], place: Int, after: [Int]) -> Bool {
  before.get(place) is some(channel) and before[..place].count_of(channel) < after.count_of(channel)
}

// Whether it still has any of those from `from` on.
pub spec fn has_any_left(before: [Int], from: Int, after: [Int]) -> Bool {
  any place in 0..before.size { place >= from and is_left(before, place, after) }
}

// Whether the first of them is at `found` in `after`.
pub spec fn is_first_left(before: [Int], from: Int, after: [Int], found: Int) -> Bool {
  any place, channel in before {
    place >= from
      and after.get(found) == channel
      and after[..found].count_of(channel) == before[..place].count_of(channel)
      and every earlier in 0..place { earlier < from or not is_left(before, earlier, after) }
  }
}
