// Converts between a channel's values and a fader's positions.

part steepness

// A value in the caller's own unit, such as a DMX level or a hundredth of a decibel. Whole numbers
// keep the differences between linked channels exact.
pub type Value = Int where -(1 << 31) <= it < 1 << 31

// How far a channel has been moved, which is at most the difference between two values.
pub type Shift = Int where -(1 << 32) < it < 1 << 32

// How far a fader is from the bottom of its travel, in the hardware's own steps.
pub type Position = Int where 0 <= it < 1 << 32

// Returns the number that is `part / whole` of the way from `from` to `to`, rounded to the nearest.
pub fn interpolate(from: Shift, to: Shift, part: Int, whole: Int) -> Shift {
  require from <= to
  require 0 <= part <= whole and whole >= 1

  from + ((to - from).mul_div(part, whole, :half_even) else never)
}

// Where a hand began to move a fader, and the shift that its move counts from. It was out of place
// if its motor would have been sent somewhere else.
pub data Anchor { position: Position, shift: Shift, is_out_of_place: Bool = false }

// Returns the shift for a fader that a hand has moved from the anchor to `position`.
//
// The travel above the anchor covers the shifts from the anchor's up to `high`, and the travel
// below it those down to `low`, but never more than twice as steeply as the whole travel covers the
// whole range. So a fader that began in the wrong place makes no jump, though it may stop short of
// an end, and one that comes back to the anchor gives exactly the anchor's shift.
pub fn Anchor.shift_at(self, position: Position, top: Position, low: Shift, high: Shift) -> Shift {
  require position <= top and @position <= top and top >= 1
  require low <= high

  // The change is at most twice the range times the share of the travel, rounded to the nearest.
  claim 2 * (result - @shift).abs() * top <= 4 * (high - low) * (position - @position).abs() + top

  furthest = largest_change(high - low, (position - @position).abs(), top)

  // A linked channel may have been pushed beyond a limit. It then goes no further that way.
  if position > @position {
    scaled = interpolate(@shift, max(high, @shift), position - @position, top - @position)
    min(scaled, @shift + furthest)
  } else if position < @position {
    scaled = interpolate(min(low, @shift), @shift, position, @position)
    max(scaled, @shift - furthest)
  } else {
    @shift
  }
}

// The most that a move of this many steps may change a channel whose range is `span` wide.
fn largest_change(span: Int, steps: Int, top: Position) -> Int {
  require 0 <= span < 1 << 33
  require 0 <= steps <= top and top >= 1

  (2 * span).mul_div(steps, top, :half_even) else never
}
