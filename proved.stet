// Laws about several events in a row. This file is only here for its proofs, and the package's
// users can't import it.

import ./faders { Desk, Event, sets_differences }

// Links some channels, and then lets anything happen to them short of setting new differences:
// hands, limits, pages, changes made elsewhere and events that are refused.
pub fn link_then_play(edit desk: Desk, linked: [Int], events: [Event]) {
  proved require every event in events { not sets_differences(event) }

  // Two of them that are clear of their limits have exactly the difference that they began with.
  claim if succeeds {
    every a in linked {
      every b in linked {
        if desk.is_clear_of_limits(a) and desk.is_clear_of_limits(b) {
          distance(old desk, desk, a) == distance(old desk, desk, b)
        }
      }
    }
  }

  // Bringing one back to where it began, clear of its limits, brings all of them back.
  claim if succeeds {
    every a in linked {
      if desk.is_clear_of_limits(a) and desk.value(a) == (old desk).value(a) {
        every b in linked { desk.value(b) == (old desk).value(b) }
      }
    }
  }

  _ = desk.handle(:link(linked))
  spec start = desk
  for event in events {
    invariant desk.has_links_of(start)

    _ = desk.handle(event) catch _ { continue }
  }
}

// Catches a fader, wherever it is and whatever the desk has been through.
pub fn catch_fader(edit desk: Desk, fader: Int, position: Int) {
  proved require not desk.is_held(fader) and not desk.trusts_motors()

  // No value leaps.
  claim if succeeds { desk.is_at_most_nudged(old desk, fader) }

  _ = desk.handle(:touch(fader))
  _ = desk.handle(:move(fader, position))
}

// How far a channel's value has moved.
spec fn distance(before: Desk, after: Desk, channel: Int) -> Int {
  (after.value(channel) else 0) - (before.value(channel) else 0)
}
