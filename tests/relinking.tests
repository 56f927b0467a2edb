// Linking again keeps the differences that a limit is hiding.

import faders { Desk, Event, Update }
import ./helpers { desk_at, play, values }

test "a pair that's faded out keeps its balance when a third channel joins it" {
  var desk = desk_at([50, 70, 0])
  _ = play(edit desk, [:link([0, 1]), :set(1, 0)])
  expect values(desk) == [0, 0, 0]
  expect desk.handle(:link([0, 1, 2])) == Update {}
  _ = play(edit desk, [:touch(1), :move(1, 1)])
  expect values(desk) == [0, 1, 1]
  _ = desk.handle(:move(1, 70))
  expect values(desk) == [50, 70, 70]
}

// A pair at 50 and 70 that has been pushed to the top, and a third channel.
fn pair_at_top(third: Int) -> Desk {
  var desk = desk_at([50, 70, third])
  _ = play(edit desk, [:link([0, 1]), :set(0, 100)])
  expect values(desk) == [100, 100, third]
  desk
}

test "a pair at a limit keeps its balance when it's linked again, however it's listed" {
  var desk = pair_at_top(0)
  _ = play(edit desk, [each(Event.link([0, 1]), :link([1, 0]), :link([1, 0, 1, 0])), :set(0, 50)])
  expect values(desk) == [50, 70, 0]
}

test "unlinking first takes the differences that show" {
  var desk = pair_at_top(0)
  _ = play(edit desk, [:unlink(each(1, 0)), :link([0, 1]), :set(0, 50)])
  expect values(desk) == [50, 50, 0]
}

test "a channel that's named without its old partners joins at its value" {
  var desk = pair_at_top(90)
  _ = play(edit desk, [:link([1, 2]), :set(2, 40)])
  expect values(desk) == [100, 50, 40]
}

test "each old link keeps its own differences" {
  var desk = desk_at([50, 70, 30, 40])
  _ = play(edit desk, [:link([0, 1]), :link([2, 3]), :set(1, 0), :set(3, 0)])
  expect values(desk) == [0, 0, 0, 0]
  _ = play(edit desk, [each(Event.link([0, 1, 2, 3]), :link([3, 0, 2, 1])), :set(1, 70)])
  expect values(desk) == [50, 70, 60, 70]
}

test "channels that are all beyond a limit join as if the nearest were just at it" {
  var desk = desk_at([90, 80, 0, 60])
  _ = play(edit desk, [:link([0, 1, 2]), :set(2, 100)])
  expect values(desk) == [100, 100, 100, 60]
  _ = play(edit desk, [:link([0, 1, 3]), :set(1, 70)])
  expect values(desk) == [80, 70, 100, 30]
}

test "a link whose channels could never all be in range is refused, and changes nothing" {
  var desk = pair_at_top(19)
  expect desk.handle(:link([0, 1, 2])) fails :too_far_apart(1, 2)
  _ = desk.handle(:set(0, 50))
  expect values(desk) == [50, 70, 19]
}

test "a link whose channels only just fit is accepted" {
  var desk = pair_at_top(20)
  _ = play(edit desk, [:link([0, 1, 2]), :set(0, 80)])
  expect values(desk) == [80, 100, 0]
  _ = desk.handle(:set(0, 50))
  expect values(desk) == [50, 70, 0]
}
