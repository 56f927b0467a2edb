// The channels and their values. Nothing here knows which fader shows which channel.

import ./problem { Problem }
import ./scale { Anchor, Position, Value, interpolate }

// The caller's description of a channel. A channel's number is its place in their list, from 0.
pub data Channel {
  label: Text,
  low: Value,
  high: Value,
  value: Value,
  // A channel with members is a group's master. They are in the order that a spill shows them, and
  // may be groups themselves.
  members: List<Int> = [],
}

// A value for the caller to pass on to the sound or lighting engine.
pub data Change { channel: Int, value: Int }

// A channel as it is now.
pub type Strip {
  pub readonly label: Text,
  pub readonly low: Value,
  pub readonly high: Value,
  pub readonly value: Value,
  pub readonly members: List<Int>,
} where low < high, low <= value <= high

// Where a fader has to be to show this channel's value.
pub fn Strip.position(self, top: Position) -> Position {
  interpolate(0, top, @value - @low, @high - @low)
}

pub type Mix { pub readonly strips: List<Strip> }

pub fn Mix.new(channels: [Channel]) -> Mix fails Problem {
  var strips = List<Strip>()
  for number, channel in channels {
    Channel { label, low, high, value, members } = channel
    if low >= high { fail :empty_range(number) }
    if not low <= value <= high { fail :value_out_of_range(number, value) }
    for member in members {
      if not 0 <= member < channels.size { fail :no_such_channel(member) }
    }

    strips.push(Strip { label, low, high, value, members })
  }

  Mix { strips }
}

pub fn Mix.checked_channel(self, channel: Int) -> Int fails Problem {
  if not 0 <= channel < @strips.size { fail :no_such_channel(channel) }
  channel
}

// Takes a value that was changed elsewhere.
pub fn Mix.set(edit self, channel: Int, value: Int) fails Problem {
  edit strip = @strips[@checked_channel(channel)]
  if not strip.low <= value <= strip.high { fail :value_out_of_range(channel, value) }
  strip.value = value
}

// Moves a channel with the hand that is on its fader.
pub fn Mix.follow(
  edit self,
  channel: Int,
  anchor: Anchor,
  position: Position,
  top: Position,
) -> List<Change> {
  edit strip = @strips[channel]
  value = anchor.level_at(position, top, strip.low, strip.high)
  if value == strip.value { return [] }
  strip.value = value
  [Change { channel, value }]
}
