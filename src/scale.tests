expect interpolate(0, 1023, 128, 255) == 514
expect interpolate(-9000, 1000, 0, 1023) == -9000
expect interpolate(-9000, 1000, 1023, 1023) == 1000

test "the widest range on the longest fader doesn't overflow" {
  top = (1 << 32) - 1
  expect interpolate(-(1 << 31), (1 << 31) - 1, top - 1, top) == (1 << 31) - 2
  anchor = Anchor { position: 0, level: 0 }
  expect anchor.level_at(top, top, 0, top) == top
}

test "a fader that began in the right place follows the plain scale" {
  position = each(0..=100)
  expect Anchor { position: 30, level: 300 }.level_at(position, 100, 0, 1000) == position * 10
}

test "a fader that began in the wrong place makes no jump, and is at most twice as steep" {
  anchor = Anchor { position: 80, level: 200 }
  levels = [0, 40, 79, 80, 81, 90, 100].map(position => anchor.level_at(position, 100, 0, 1000))
  expect levels == [0, 100, 198, 200, 220, 400, 600]
}

test "a fader that began a little out of place still reaches both ends" {
  anchor = Anchor { position: 80, level: 700 }
  levels = [0, 40, 80, 90, 100].map(position => anchor.level_at(position, 100, 0, 1000))
  expect levels == [0, 350, 700, 850, 1000]
}

test "a higher position never gives a lower level" {
  anchor = Anchor { position: each(0..=7), level: each(-3..=9) }
  expect List.filled_by(8, position => anchor.level_at(position, 7, -3, 9)).is_sorted()
}
