// The terms of the claims on hands: who holds a fader, where it's expected, and its first report.

part of faders

spec fn Desk.has_holds_of(self, other: Desk) -> Bool {
  @faders.size == other.faders.size and every number, was in other.faders {
    @faders[number].is_held() == was.is_held() and @faders[number].channel == was.channel
  }
}

pub spec fn Desk.expects(self, fader: Int, position: Int) -> Bool {
  @faders.get(fader) is some(found) and found.expected == position
}

// Whether the fader is expected just where its motor would be sent, even if two steps are as near.
pub spec fn Desk.is_in_place(self, fader: Int) -> Bool {
  @faders.get(fader) is some(found) and found.expected == position_of(found.channel, @mix, @top)
}

// Whether this is more than a hundredth of the travel from where the fader is expected.
pub spec fn Desk.is_far_off(self, fader: Int, position: Int) -> Bool {
  @faders.get(fader) is some(found) and (position - found.expected).abs() > (@top + 99) / 100
}

pub spec fn Desk.trusts_motors(self) -> Bool { @trust_motors }

// Whether this is the first report of a hold, and too far off to be taken for the hand's move.
spec fn Desk.is_surprised(self, fader: Int, position: Int) -> Bool {
  not @trust_motors
    and @faders.get(fader) is some(found)
    and found.grip is :caught
    and @is_far_off(fader, position)
}

// Whether the fader has been touched, and is still waiting for its first report as it was before.
pub spec fn Desk.is_still_caught(self, before: Desk, fader: Int) -> Bool {
  before.faders.get(fader) is some(was)
    and @expects(fader, was.expected)
    and @faders[fader].grip is :caught
    and @has_surface_of(before)
}

// Whether no value has changed by more than a hand could do in a hundredth of the fader's travel.
pub spec fn Desk.is_at_most_nudged(self, before: Desk, fader: Int) -> Bool {
  if before.channel_on(fader) is some(held) {
    @mix.is_within(before.mix, held, (before.top + 99) / 100, before.top)
  } else {
    every channel: Int { @value(channel) == before.value(channel) }
  }
}
