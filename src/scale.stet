// Converts between a channel's values and a fader's positions.

// A value in the caller's own unit, such as a DMX level or a hundredth of a decibel. Whole numbers
// keep the differences between linked channels exact.
pub type Value = Int where -(1 << 31) <= it < 1 << 31

// How far a channel has been moved, which is at most the difference between two values.
pub type Shift = Int where -(1 << 32) < it < 1 << 32

// How far a fader is from the bottom of its travel, in the hardware's own steps.
pub type Position = Int where 0 <= it < 1 << 32

// Returns the number that is `part / whole` of the way from `from` to `to`, rounded to the nearest.
pub fn interpolate(from: Shift, to: Shift, part: Int, whole: Int) -> Shift {
  require from <= to
  require 0 <= part <= whole and whole >= 1

  from + ((to - from).mul_div(part, whole, :half_even) else never)
}

// Where a hand began to move a fader, and its channel's shift at the time.
pub data Anchor { position: Position, shift: Shift }

// Returns the shift for a fader that a hand has moved from the anchor to `position`.
//
// The travel above the anchor covers the shifts from the anchor's up to `high`, and the travel
// below it those down to `low`. So a fader that began in the wrong place makes no jump and still
// reaches both ends, and one that comes back to the anchor gives exactly the shift that it had.
pub fn Anchor.shift_at(self, position: Position, top: Position, low: Shift, high: Shift) -> Shift {
  require position <= top

  // The change is at most twice the range times the share of the travel, rounded to the nearest.
  claim if low <= high {
    2 * (result - @shift).abs() * top <= 4 * (high - low) * (position - @position).abs() + top
  }

  // A linked channel may have been pushed beyond a limit. It then goes no further that way.
  if position > @position {
    interpolate(@shift, max(high, @shift), position - @position, top - @position)
  } else if position < @position {
    interpolate(min(low, @shift), @shift, position, @position)
  } else {
    @shift
  }
}
