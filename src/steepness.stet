// Proves that no part of a move is too steep, and that the limit doesn't hinder a fader that's in
// place. On each side of its anchor, a move follows the lesser of two rounded lines: the travel
// that's left, and the limit.

part of scale

// The limit holds between any two positions of a move, give or take one for rounding.
pub proof fn is_never_steep(
  anchor: Anchor,
  a: Position,
  b: Position,
  top: Position,
  low: Level,
  high: Level,
) {
  require a <= top and b <= top and anchor.position <= top and top >= 1 and low <= high

  claim (anchor.level_at(a, top, low, high) - anchor.level_at(b, top, low, high)).abs() * top
    <= 2 * (high - low) * (a - b).abs() + top

  Anchor { position, level, .. } = anchor
  if a > position and b > position {
    end = max(high, level)
    travel = top - position
    lesser_of_two_lines(
      Line { rise: end - level, run: travel },
      Line { rise: 2 * (high - low), run: top },
      a - position,
      b - position,
      interpolate(level, end, a - position, travel) - level,
      interpolate(level, end, b - position, travel) - level,
      largest_change(high - low, a - position, top),
      largest_change(high - low, b - position, top),
    )
  } else if a < position and b < position {
    end = min(low, level)
    lesser_of_two_lines(
      Line { rise: level - end, run: position },
      Line { rise: 2 * (high - low), run: top },
      position - a,
      position - b,
      level - interpolate(end, level, a, position),
      level - interpolate(end, level, b, position),
      largest_change(high - low, position - a, top),
      largest_change(high - low, position - b, top),
    )
  }
}

// The limit also holds from a level that's within half a step of the anchor's, on the side that the
// hand moves to.
pub proof fn is_never_steep_from_near(
  anchor: Anchor,
  near: Level,
  position: Position,
  top: Position,
  low: Level,
  high: Level,
) {
  require position <= top and anchor.position <= top and top >= 1 and low <= high
  require 2 * (near - anchor.level).abs() * top <= high - low
  require (position > anchor.position and near >= anchor.level)
    or (position < anchor.position and near <= anchor.level)

  claim (anchor.level_at(position, top, low, high) - near).abs() * top
    <= 2 * (high - low) * (position - anchor.position).abs() + top

  prove high - low <= (high - low) * (position - anchor.position).abs()
}

// A move that begins at the nearest step to its value reaches each end that it isn't already at.
pub proof fn reaches_both_ends(anchor: Anchor, top: Position, low: Level, high: Level) {
  require anchor.position <= top and top >= 1 and low <= anchor.level <= high
  require 2 * (anchor.position * (high - low) - (anchor.level - low) * top).abs() <= high - low

  claim anchor.position == top or anchor.level_at(top, top, low, high) == high
  claim anchor.position == 0 or anchor.level_at(0, top, low, high) == low

  // It's out by half a step at most, with a step or more to go, so twice the steepness is enough.
  Anchor { position, level, .. } = anchor
  if position < top {
    prove (high - level) * top <= 2 * (high - low) * (top - position)
  }

  if position > 0 { prove (level - low) * top <= 2 * (high - low) * position }
}

// A rising line through the origin.
spec data Line { rise: Int, run: Int }

// Whether y is the line's height at x, rounded to the nearest.
spec fn Line.passes(self, x: Int, y: Int) -> Bool {
  @rise >= 0 and @run >= 1 and 2 * (y * @run - @rise * x).abs() <= @run
}

// The lesser of two rounded lines is no steeper than the second of them.
proof fn lesser_of_two_lines(
  line: Line,
  limit: Line,
  a: Int,
  b: Int,
  line_a: Int,
  line_b: Int,
  limit_a: Int,
  limit_b: Int,
) {
  require a >= 1 and line.passes(a, line_a) and limit.passes(a, limit_a)
  require b >= 1 and line.passes(b, line_b) and limit.passes(b, limit_b)

  claim (min(line_a, limit_a) - min(line_b, limit_b)).abs() * limit.run
    <= limit.rise * (a - b).abs() + limit.run

  // The limit's own line keeps to the limit. The other is either gentler, or never the lesser.
  prove (limit_a - limit_b).abs() * limit.run <= limit.rise * (a - b).abs() + limit.run

  if line.rise * limit.run <= limit.rise * line.run {
    prove (line_a - line_b).abs() * line.run <= line.rise * (a - b).abs() + line.run
  } else {
    steeper_is_higher(line, limit, a, line_a, limit_a)
    steeper_is_higher(line, limit, b, line_b, limit_b)
  }
}

proof fn steeper_is_higher(steep: Line, gentle: Line, x: Int, steep_y: Int, gentle_y: Int) {
  require x >= 1 and steep.passes(x, steep_y) and gentle.passes(x, gentle_y)
  require steep.rise * gentle.run > gentle.rise * steep.run

  claim steep_y >= gentle_y

  mul_monotonic(2 * steep.rise * x, (2 * steep_y + 1) * steep.run, gentle.run)
}
