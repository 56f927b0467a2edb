// The terms of the claims on hands: who holds a fader, where it's expected, and its first report.

part of faders

// Whether just the fader that was touched, and those that were held and not released, are held.
spec fn Desk.has_holds_after(self, before: Desk, event: Event) -> Bool {
  every fader in 0..@faders.size {
    @is_held(fader)
      == (event == :touch(fader) or (before.is_held(fader) and event != :release(fader)))
  }
}

spec fn Desk.keeps_held_channels(self, before: Desk) -> Bool {
  every fader in 0..@faders.size {
    if @is_held(fader) { @channel_on(fader) == before.channel_on(fader) }
  }
}

// Whether each fader whose motor was sent somewhere is expected there, and so is in place.
spec fn Desk.expects_targets(self, update: Update) -> Bool {
  every motor in update.motors {
    @expects(motor.fader, motor.position) and @is_in_place(motor.fader)
  }
}

// Whether each of the others is expected where it has just reported, or else where it was before.
spec fn Desk.expects_last_reports(self, before: Desk, event: Event, update: Update) -> Bool {
  every fader, was in before.faders {
    last = if event is :move(moved, position) and moved == fader { position } else { was.expected }
    update.motors.any(motor => motor.fader == fader) or @expects(fader, last)
  }
}

spec fn Desk.has_holds_of(self, other: Desk) -> Bool {
  @faders.size == other.faders.size and every number, was in other.faders {
    @faders[number].is_held() == was.is_held() and @faders[number].channel == was.channel
  }
}

pub spec fn Desk.expects(self, fader: Int, position: Int) -> Bool {
  @faders.get(fader) is some(found) and found.expected == position
}

// Whether the fader is expected just where its motor would be sent, even if two steps are as near.
pub spec fn Desk.is_in_place(self, fader: Int) -> Bool {
  @faders.get(fader) is some(found) and @is_in_place_at(fader, found.expected)
}

spec fn Desk.is_in_place_at(self, fader: Int, position: Int) -> Bool {
  @faders.get(fader) is some(found) and position == position_of(found.channel, @mix, @top)
}

// Whether this is more than a hundredth of the travel from where the fader is expected.
pub spec fn Desk.is_far_off(self, fader: Int, position: Int) -> Bool {
  @faders.get(fader) is some(found) and (position - found.expected).abs() > (@top + 99) / 100
}

pub spec fn Desk.trusts_motors(self) -> Bool { @trust_motors }

// Whether this is the first report of a hold, and too far off to be taken for the hand's move.
spec fn Desk.is_surprised(self, fader: Int, position: Int) -> Bool {
  not @trust_motors
    and @faders.get(fader) is some(found)
    and found.grip is :caught
    and @is_far_off(fader, position)
}

// Whether the fader has been touched, and is still waiting for its first report as it was before.
pub spec fn Desk.is_still_caught(self, before: Desk, fader: Int) -> Bool {
  before.faders.get(fader) is some(was)
    and @expects(fader, was.expected)
    and @faders[fader].grip is :caught
    and @has_surface_of(before)
}

// Whether no value has changed by more than a hand could do in a hundredth of the fader's travel.
pub spec fn Desk.is_at_most_nudged(self, before: Desk, fader: Int) -> Bool {
  if before.channel_on(fader) is some(held) {
    @mix.is_within(before.mix, held, (before.top + 99) / 100, before.top)
  } else {
    every channel: Int { @value(channel) == before.value(channel) }
  }
}
