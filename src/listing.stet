// Follows a channel from one list to another. A list may have a channel several times, and its
// listings are matched in order: the first with the first, the second with the second, and so on.

// Takes the first listing in `before`, from `from` on, that `after` still has, and returns its
// place there.
pub fn find_again(before: [Int], from: Int, after: [Int]) -> Size? {
  // For each channel, how many of its listings in `after` are still to be matched.
  var unmatched = Map<Int, Int>()
  for channel in after { unmatched.increment(channel) }

  for place, channel in before {
    edit left = unmatched.get(channel) else continue
    if place >= from and left > 0 {
      return find_listing(after, channel, before[..place].count(other => other == channel))
    }

    left -= 1
  }

  none
}

// The place of the listing of a channel that has `earlier` others before it.
fn find_listing(row: [Int], channel: Int, earlier: Int) -> Size? {
  var seen = 0
  for place, listed in row {
    if listed != channel { continue }
    if seen == earlier { return place }
    seen += 1
  }

  none
}
