// Converts between a channel's values and a fader's positions.

part steepness

// A value in the caller's own unit, such as a DMX level or a hundredth of a decibel. Whole numbers
// keep the differences between linked channels exact.
pub type Value = Int where -(1 << 31) <= it < 1 << 31

// How far a channel has been moved, which is at most the difference between two values.
pub type Shift = Int where -(1 << 32) < it < 1 << 32

// The value that a channel would have if it had no limits.
pub type Level = Int where -(1 << 33) < it < 1 << 33

// How far a fader is from the bottom of its travel, in the hardware's own steps.
pub type Position = Int where 0 <= it < 1 << 32

// Returns the number that is `part / whole` of the way from `from` to `to`, rounded to the nearest.
pub fn interpolate(from: Level, to: Level, part: Int, whole: Int) -> Level {
  require from <= to
  require 0 <= part <= whole and whole >= 1

  from + ((to - from).mul_div(part, whole, :half_even) else never)
}

// Where a hand began to move a fader, and the level that its move counts from. It was out of place
// if its motor would have been sent somewhere else.
pub data Anchor { position: Position, level: Level, is_out_of_place: Bool = false }

// Returns the level for a fader that a hand has moved from the anchor to `position`.
//
// The travel above the anchor covers the levels from the anchor's up to `high`, and the travel
// below it those down to `low`, but never more than twice as steeply as the whole travel covers the
// whole range. So a fader that began in the wrong place makes no jump, though it may stop short of
// an end, and one that comes back to the anchor gives exactly the anchor's level.
pub fn Anchor.level_at(self, position: Position, top: Position, low: Level, high: Level) -> Level {
  require position <= top and @position <= top and top >= 1
  require low <= high

  // The change is at most twice the range times the share of the travel, rounded to the nearest.
  claim 2 * (result - @level).abs() * top <= 4 * (high - low) * (position - @position).abs() + top

  furthest = largest_change(high - low, (position - @position).abs(), top)

  // A linked channel may have been pushed beyond a limit. It then goes no further that way.
  if position > @position {
    scaled = interpolate(@level, max(high, @level), position - @position, top - @position)
    min(scaled, @level + furthest)
  } else if position < @position {
    scaled = interpolate(min(low, @level), @level, position, @position)
    max(scaled, @level - furthest)
  } else {
    @level
  }
}

// The most that a move of this many steps may change a channel whose range is `span` wide.
fn largest_change(span: Int, steps: Int, top: Position) -> Int {
  require 0 <= span < 1 << 34
  require 0 <= steps <= top and top >= 1

  (2 * span).mul_div(steps, top, :half_even) else never
}
