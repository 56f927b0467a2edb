// Laws about several events in a row. This file is only here for its proofs, and the package's
// users can't import it.

import ./faders {
  Desk, Event, Label, Update, in_place_move_reaches_ends, is_report_or_release, relinks,
  return_restores_value,
}

// Whether every trim in a link had room for what a limit was hiding. One that hasn't gives the link
// new differences.
pub type HadRoom = ProofOnly<Bool>

// Links some channels, of which `a` and `b` are any two, and plays on.
pub fn link_then_play(edit desk: Desk, linked: [Int], a: Int, b: Int, events: [Event]) -> HadRoom {
  proved require linked.has(a) and linked.has(b)

  spec difference = (old desk).joining_level(linked, a) - (old desk).joining_level(linked, b)

  claim if succeeds { result or has_trim(events) }
  claim if succeeds and result {
    has_difference(desk, a, b, difference)
      and comes_back(desk, a, (old desk).value(a), b, (old desk).value(b))
  }

  _ = desk.handle(:link(linked))
  play_on(edit desk, a, b, events)
}

// Recalls a scene that changes the link of `a` and `b`, and plays on.
pub fn recall_then_play(
  edit desk: Desk,
  values: List<Int>,
  a: Int,
  b: Int,
  events: [Event],
) -> HadRoom {
  proved require desk.are_linked(a, b) and changes_link(desk, values, a)

  claim if succeeds { result or has_trim(events) }
  claim if succeeds and result {
    has_difference(desk, a, b, values[a] - values[b])
      and comes_back(desk, a, values[a], b, values[b])
  }

  _ = desk.handle(:recall(values))
  play_on(edit desk, a, b, events)
}

// Trims `a` to a new value while its partner `b` is clear of its limits, and plays on.
pub fn trim_then_play(edit desk: Desk, a: Int, value: Int, b: Int, events: [Event]) -> HadRoom {
  proved require a != b and desk.are_linked(a, b)
  proved require desk.value(a) != value and desk.is_clear_of_limits(b)

  claim if succeeds { result or has_trim(events) }
  claim if succeeds and result {
    (old desk).value(b) is some(first_b)
      and has_difference(desk, a, b, value - first_b)
      and comes_back(desk, a, value, b, first_b)
  }

  _ = desk.handle(:trim(a, value))
  play_on(edit desk, a, b, events)
}

spec fn has_trim(events: [Event]) -> Bool { events.any(event => event is :trim(_, _)) }

// Whether two linked channels have exactly this difference, if both are clear of their limits.
spec fn has_difference(desk: Desk, a: Int, b: Int, difference: Int) -> Bool {
  now_a = desk.value(a) else return false
  now_b = desk.value(b) else return false
  if desk.is_clear_of_limits(a) and desk.is_clear_of_limits(b) { now_a - now_b == difference }
}

// Whether `b` is back at its first value, if `a` is back at its own and clear of its limits.
spec fn comes_back(desk: Desk, a: Int, first_a: Int?, b: Int, first_b: Int?) -> Bool {
  if desk.is_clear_of_limits(a) and desk.value(a) == first_a { desk.value(b) == first_b }
}

// Lets anything happen short of giving `a` and `b` a new difference: hands, limits, pages, changes
// made elsewhere, links that name them both, other links and their scenes, partners that leave or
// are trimmed, and events that are refused.
fn play_on(edit desk: Desk, a: Int, b: Int, events: [Event]) -> HadRoom {
  proved require desk.are_linked(a, b)

  claim result or has_trim(events)
  claim if result { desk.keeps_difference(old desk, a, b) }

  spec var had_room = true
  for event in events {
    // Linked channels share one shift, so they differ as their bases do.
    invariant if had_room { desk.keeps_difference(old desk, a, b) }

    is_new_difference = match event {
      :link(channels) => channels.has(a) != channels.has(b)
      :unlink(channel) | :remove(channel) => channel == a or channel == b
      :trim(channel, value) => (channel == a or channel == b) and desk.value(channel) != value
      :recall(values) => changes_link(desk, values, a)
      else => false
    }

    if is_new_difference { continue }
    spec had_room = had_room and not desk.is_trimmed_too_far(event, a)
    _ = desk.handle(event) catch _ { continue }
  }

  proof_only(had_room)
}

// Whether a scene changes the value of this channel, or of one that's linked with it.
fn changes_link(desk: Desk, values: [Int], channel: Int) -> Bool {
  claim every n: Int {
    if desk.are_linked(channel, n) { result == desk.is_recalled(:recall(values), n) }
  }

  any n, value in values { desk.are_linked(channel, n) and desk.value(n) != value }
}

// Catches a fader, wherever it is and whatever the desk has been through, and lets anything else
// happen before its first report. Returns the desk as it was just before that report.
pub fn catch_fader(edit desk: Desk, fader: Int, meanwhile: [Event], position: Int) -> Desk {
  proved require not desk.is_held(fader) and not desk.trusts_motors()
  proved require every event in meanwhile { not is_report_or_release(event, fader) }

  // No value leaps.
  claim if succeeds { desk.is_at_most_nudged(result, fader) }

  // None changes at all if the report is far from where the fader was expected at the touch.
  claim if succeeds and (old desk).is_far_off(fader, position) {
    every channel: Int { desk.value(channel) == result.value(channel) }
  }

  _ = desk.handle(:touch(fader))
  for event in meanwhile {
    invariant desk.is_still_caught(old desk, fader)

    _ = desk.handle(event) catch _ { continue }
  }

  before = copy desk
  _ = desk.handle(:move(fader, position))
  before
}

// Begins a move of `held` from the position `start`, lets anything happen short of a release or a
// change to its link from elsewhere, and takes the fader back to `start`. `partner` is any channel
// in that link, which may be `held` itself. Returns whether the move kept both its anchor and its
// lead.
pub fn move_and_return(
  edit desk: Desk,
  fader: Int,
  held: Int,
  partner: Int,
  start: Int,
  first: Int,
  events: [Event],
) -> ProofOnly<Bool> {
  proved require desk.channel_on(fader) == held and desk.are_linked(held, partner)
  proved require desk.expects(fader, start) and desk.begins_move(fader, first)

  claim if succeeds and (old desk).is_in_place(fader) { result or has_other_hand(events, fader) }

  // It has exactly the value that it had, even if that's at a limit or the fader was out of place.
  claim if succeeds and result and (old desk).gap_to_end(fader) == 0 {
    desk.value(partner) == (old desk).value(partner)
  }

  // The only exception is a fader that began in place at an end, which gives that end's value.
  claim if succeeds and result and (old desk).gap_to_end(fader) != 0 {
    desk.matches_end(held, start)
  }

  spec was_in_place = desk.is_in_place(fader)
  _ = desk.handle(:move(fader, first))
  spec var is_same_move = was_in_place or not desk.has_run_out(fader, start)
  for event in events {
    invariant if is_same_move { desk.is_moving_from(old desk, fader) }
    invariant desk.keeps_pair(old desk, held, partner) and desk.has_surface_of(old desk)

    ends_move = match event {
      :release(released) => released == fader
      :set(channel, value) | :trim(channel, value) =>
        desk.are_linked(channel, held) and desk.value(channel) != value
      :recall(values) => changes_link(desk, values, held)
      :link(channels) => channels.any(channel => desk.are_linked(channel, held))
      :unlink(channel) | :remove(channel) => desk.are_linked(channel, held)
      else => false
    }

    if ends_move { continue }
    prove not desk.is_recalled(event, held) and not desk.is_recalled(event, partner)
    prove every n: Int { not (relinks(event, n) and desk.are_linked(n, held)) }
    spec before = desk
    _ = desk.handle(event) catch _ { continue }
    spec is_same_move = is_same_move and not before.takes_lead(event, fader)
    prove if is_same_move { not desk.has_restarted_move(before, event, fader) }
    spec is_same_move = is_same_move and (was_in_place or not desk.has_run_out(fader, start))
  }

  _ = desk.handle(:move(fader, start))
  proof if is_same_move {
    return_restores_value(old desk, desk, fader, held, partner, start)
  }

  proof_only(is_same_move)
}

spec fn has_other_hand(events: [Event], fader: Int) -> Bool {
  events.any(event => event is :move(other, _) and other != fader)
}

// Takes a fader that's in place at `start`, on a channel that isn't linked and that no other hand
// is moving. Its first report is `first`, then it goes anywhere, and its last report is `last`.
pub fn slide(
  edit desk: Desk,
  fader: Int,
  channel: Int,
  start: Int,
  first: Int,
  path: [Int],
  last: Int,
) {
  proved require desk.channel_on(fader) == channel and desk.has_channel(channel)
  proved require desk.is_alone(channel)
  proved require not desk.is_held(fader) and not desk.is_led(channel)
  proved require desk.expects(fader, start) and desk.is_in_place(fader)
  proved require desk.trusts_motors() or not desk.is_far_off(fader, first)

  // At an end of the travel that it didn't start from, the value is at that end of its range.
  claim if succeeds and last != start { desk.matches_end(channel, last) }

  // So it is at the end that it started from, if it has moved.
  claim if succeeds and (first != start or path.any(at => at != start)) {
    desk.matches_end(channel, last)
  }

  _ = desk.handle(:touch(fader))
  prove first == start or desk.begins_move(fader, first)
  _ = desk.handle(:move(fader, first))
  for done, position in path {
    invariant desk.is_moving_from(old desk, fader) or desk.is_resting_as(old desk, fader, channel)
    invariant desk.keeps_pair(old desk, channel, channel) and desk.has_surface_of(old desk)
    invariant desk.is_alone(channel)
    invariant if first != start or path[..done].any(at => at != start) {
      desk.is_moving_from(old desk, fader)
    }

    // Naming the case that each report falls under spares the prover its longer search.
    spec was_moving = desk.is_moving_from(old desk, fader)
    prove was_moving or desk.begins_move(fader, position) == (position != start)
    _ = desk.handle(:move(fader, position))
    prove if was_moving or position != start { desk.is_moving_from(old desk, fader) }
    prove if not was_moving and position == start { desk.is_resting_as(old desk, fader, channel) }
  }

  _ = desk.handle(:move(fader, last))
  if last == start and first == start and path.all(at => at == start) { return }
  proof in_place_move_reaches_ends(old desk, desk, fader, channel, start, last)
}

// Removes a channel, and lets anything happen. Returns the last update that the desk gave.
pub fn remove_then_play(edit desk: Desk, channel: Int, events: [Event]) -> Update {
  // It has no value, and no change is reported for it.
  claim if succeeds { desk.value(channel) is none }
  claim if succeeds {
    every change in result.changes { change.channel != channel }
  }

  // No free fader shows it, and it isn't pinned.
  claim if succeeds { is_off_faders(desk, channel) }

  // Its number won't be given again.
  claim if succeeds { desk.next_channel() > channel }

  var update = desk.handle(:remove(channel))
  for event in events {
    invariant 0 <= channel < desk.next_channel() and not desk.has_channel(channel)

    update = desk.handle(event) catch _ { continue }
  }

  update
}

spec fn is_off_faders(desk: Desk, channel: Int) -> Bool {
  every fader: Int {
    desk.pinned_to(fader) != channel and (desk.is_held(fader) or desk.channel_on(fader) != channel)
  }
}

// One fader of the hardware, which knows only what the updates have told it.
pub data Slider { fader: Int, target: Int, label: Label }

fn Slider.obey(edit self, update: Update) {
  if update.motors.last_where(motor => motor.fader == @fader) is some(motor) {
    @target = motor.position
  }

  if update.labels.last_where(label => label.fader == @fader) is some(label) { @label = label }
}

// Plugs in a slider, whatever it shows, and lets anything happen.
pub fn refresh_then_play(edit desk: Desk, edit slider: Slider, events: [Event]) {
  proved require desk.has_fader(slider.fader)

  // It has its channel's label and, unless it's held, has been sent to its channel's value.
  claim succeeds and slider.fader == old slider.fader
  claim desk.is_right_label(slider.fader, slider.label)
  claim desk.is_held(slider.fader) or desk.is_right_position(slider.fader, slider.target)

  slider.obey(desk.handle(:refresh))
  for event in events {
    invariant desk.is_labeled(slider.fader, slider.label)
    invariant desk.is_held(slider.fader) or desk.is_driven_to(slider.fader, slider.target)

    slider.obey(desk.handle(event) catch _ { continue })
  }
}

// Follows one channel's value as the engine does, from its own changes and those that it's told of.
// It has none before the channel is added, or after it's removed.
pub fn follow_value(edit desk: Desk, channel: Int, edit value: Int?, events: [Event]) {
  proved require desk.value(channel) == value

  claim desk.value(channel) == value

  for event in events {
    number = desk.next_channel()
    update = desk.handle(event) catch _ { continue }
    if event is :add(added, _) and number == channel { value = added.value }
    if event == :remove(channel) { value = none }
    if event is :set(named, given) | :trim(named, given) and named == channel { value = given }
    if event is :recall(values) and value is not none { value = values[channel] }
    if update.changes.last_where(change => change.channel == channel) is some(change) {
      value = change.value
    }
  }
}
