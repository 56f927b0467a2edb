// Laws about several events in a row. This file is only here for its proofs, and the package's
// users can't import it.

import ./faders { Desk, Event, is_report_or_release, relinks }

// Links some channels, of which `a` and `b` are any two, and plays on.
pub fn link_then_play(edit desk: Desk, linked: [Int], a: Int, b: Int, events: [Event]) {
  proved require linked.has(a) and linked.has(b)

  claim if succeeds {
    has_difference(desk, a, (old desk).value(a), b, (old desk).value(b))
  }

  _ = desk.handle(:link(linked))
  play_on(edit desk, a, b, events)
}

// Recalls a scene that changes the link of `a` and `b`, and plays on.
pub fn recall_then_play(edit desk: Desk, values: List<Int>, a: Int, b: Int, events: [Event]) {
  proved require desk.are_linked(a, b) and changes_link(desk, values, a)

  claim if succeeds { has_difference(desk, a, values.get(a), b, values.get(b)) }

  _ = desk.handle(:recall(values))
  play_on(edit desk, a, b, events)
}

// Whether two linked channels have the difference between their first values.
spec fn has_difference(desk: Desk, a: Int, first_a: Int?, b: Int, first_b: Int?) -> Bool {
  now_a = desk.value(a) else return false
  now_b = desk.value(b) else return false
  was_a = first_a else return false
  was_b = first_b else return false

  // It's exact while both are clear of their limits.
  (if desk.is_clear_of_limits(a) and desk.is_clear_of_limits(b) { now_a - now_b == was_a - was_b })
    // Bringing one back to where it began, clear of its limits, brings the other back too.
    and if desk.is_clear_of_limits(a) and now_a == was_a { now_b == was_b }
}

// Lets anything happen short of giving `a` and `b` a new difference: hands, limits, pages, changes
// made elsewhere, other links and their scenes, partners that leave, and events that are refused.
fn play_on(edit desk: Desk, a: Int, b: Int, events: [Event]) {
  proved require desk.are_linked(a, b)

  claim desk.keeps_pair(old desk, a, b)

  for event in events {
    invariant desk.keeps_pair(old desk, a, b)

    is_new_difference = match event {
      :link(channels) => channels.has(a) or channels.has(b)
      :unlink(channel) => channel == a or channel == b
      :recall(values) => changes_link(desk, values, a)
      else => false
    }

    if is_new_difference { continue }
    prove not desk.is_recalled(event, a) and not desk.is_recalled(event, b)
    prove not relinks(event, a) and not relinks(event, b)
    _ = desk.handle(event) catch _ { continue }
  }
}

// Whether a scene changes the value of this channel, or of one that's linked with it.
fn changes_link(desk: Desk, values: [Int], channel: Int) -> Bool {
  any n, value in values { desk.are_linked(channel, n) and desk.value(n) != value }
}

// Catches a fader, wherever it is and whatever the desk has been through, and lets anything else
// happen before its first report. Returns the desk as it was just before that report.
pub fn catch_fader(edit desk: Desk, fader: Int, meanwhile: [Event], position: Int) -> Desk {
  proved require not desk.is_held(fader) and not desk.trusts_motors()
  proved require every event in meanwhile { not is_report_or_release(event, fader) }

  // No value leaps.
  claim if succeeds { desk.is_at_most_nudged(result, fader) }

  // None changes at all if the report is far from where the fader was expected at the touch.
  claim if succeeds and (old desk).is_far_off(fader, position) {
    every channel: Int { desk.value(channel) == result.value(channel) }
  }

  _ = desk.handle(:touch(fader))
  for event in meanwhile {
    invariant desk.is_still_caught(old desk, fader)

    _ = desk.handle(event) catch _ { continue }
  }

  before = copy desk
  _ = desk.handle(:move(fader, position))
  before
}
