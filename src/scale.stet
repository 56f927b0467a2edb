// Converts between a channel's values and a fader's positions.

// A value in the caller's own unit, such as a DMX level or a hundredth of a decibel. Whole numbers
// keep the differences between linked channels exact.
pub type Value = Int where -(1 << 31) <= it < 1 << 31

// How far a fader is from the bottom of its travel, in the hardware's own steps.
pub type Position = Int where 0 <= it < 1 << 32

// Returns the number that is `part / whole` of the way from `from` to `to`, rounded to the nearest.
pub fn interpolate(from: Int, to: Int, part: Int, whole: Int) -> Int {
  require -(1 << 40) <= from <= to <= 1 << 40
  require 0 <= part <= whole and whole >= 1

  from + ((to - from).mul_div(part, whole, :half_even) else never)
}

// Where a hand began to move a fader, and the level that it was controlling then.
pub data Anchor { position: Position, level: Int } where -(1 << 40) <= level <= 1 << 40

// Returns the level for a fader that a hand has moved from the anchor to `position`.
//
// The travel above the anchor covers the levels from the anchor's up to `high`, and the travel
// below it those down to `low`. So a fader that began in the wrong place makes no jump and still
// reaches both ends, and one that comes back to the anchor gives exactly the level that it had.
pub fn Anchor.level_at(self, position: Position, top: Position, low: Int, high: Int) -> Int {
  require position <= top
  require -(1 << 40) <= low <= @level <= high <= 1 << 40

  if position > @position {
    interpolate(@level, high, position - @position, top - @position)
  } else if position < @position {
    interpolate(low, @level, position, @position)
  } else {
    @level
  }
}
