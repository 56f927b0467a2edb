import faders { Channel, Desk, Event, Update }
import ./helpers { change, desk_at, desk_with, lamp, motor, percent, play, values }

// Three linked channels on two faders, and one that isn't linked.
fn drums() -> Desk {
  channels = [percent("Kick", 50), percent("Snare", 70), percent("Hat", 15), percent("Bass", 40)]
  var desk = desk_with(2, channels)
  _ = desk.handle(:link([0, 1, 2]))
  desk
}

test "linked channels move together, whether or not they're on a fader" {
  var desk = drums()
  expect play(edit desk, [:touch(0), :move(0, 50), :move(0, 55)])
    == Update { changes: [change(0, 55), change(1, 75), change(2, 20)], motors: [motor(1, 75)] }

  expect desk.handle(:move(1, 73)) == Update {}
  expect desk.are_linked(0, 2) and not desk.are_linked(0, 3) and not desk.are_linked(0, 4)
}

test "the differences survive both limits, a release and a change of page" {
  var desk = drums()
  _ = play(edit desk, [
    :touch(0),
    :move(0, 50),
    :move(0, 100),
    :release(0),
    :next_page,
    :previous_page,
  ])
  expect values(desk) == [100, 100, 65, 40]
  _ = play(edit desk, [:touch(0), :move(0, 100), :move(0, 0)])
  expect values(desk) == [0, 20, 0, 40]
  _ = desk.handle(:move(0, 50))
  expect values(desk) == [50, 70, 15, 40]
}

test "a change made elsewhere moves the link, and only the other channels are reported" {
  var desk = drums()
  expect desk.handle(:set(2, 60)).changes == [change(0, 95), change(1, 100)]
  expect desk.handle(:set(1, 100)) == Update {}
  _ = desk.handle(:set(2, 15))
  expect values(desk) == [50, 70, 15, 40]
}

test "raising a channel that was pushed below its limit doesn't make the others jump" {
  var desk = drums()
  _ = play(edit desk, [:touch(1), :move(1, 70), :move(1, 0), :release(1), :touch(0)])
  expect desk.handle(:move(0, 1)).changes == [change(1, 1)]
  _ = desk.handle(:move(0, 100))
  expect values(desk) == [100, 100, 65, 40]
}

test "a held fader isn't driven by its partner" {
  var desk = drums()
  expect play(edit desk, [:touch(1), :touch(0), :move(0, 50), :move(0, 60)]).motors == []
  expect desk.handle(:release(1)).motors == [motor(1, 80)]
}

test "two fingers that push a linked pair together move it once" {
  var desk = drums()
  _ = play(edit desk, [:touch(0), :touch(1)])
  for step in 1..=10 {
    _ = play(edit desk, [:move(0, 50 + step), :move(1, 70 + step)])
  }

  expect values(desk) == [60, 80, 25, 40]
  _ = play(edit desk, [:release(0), :move(1, 81)])
  expect values(desk) == [61, 81, 26, 40]
}

test "two hands on channels that aren't linked both move them" {
  var desk = drums()
  _ = play(edit desk, [:unlink(1), :touch(0), :touch(1), :move(0, 50), :move(1, 70)])
  _ = play(edit desk, [:move(0, 60), :move(1, 10)])
  expect values(desk) == [60, 10, 25, 40]
}

test "a channel that leaves a link keeps its value, and the rest keep their differences" {
  var desk = drums()
  _ = play(edit desk, [:set(2, 100), :unlink(0), :set(2, 15)])
  expect values(desk) == [100, 70, 15, 40]
}

test "linking a channel in the middle of a move doesn't make it jump" {
  var desk = drums()
  expect play(edit desk, [:touch(0), :move(0, 50), :move(0, 80), :link([0, 3])]) == Update {}
  expect desk.handle(:move(0, 81)).changes == [change(0, 81), change(3, 41)]
}

test "channels with different ranges keep their difference" {
  var desk =
    desk_with(1, [percent("Wide", 50), Channel { label: "Narrow", low: -5, high: 5, value: 1 }])
  _ = play(edit desk, [:link([0, 1]), :touch(0), :move(0, 50), :move(0, 0)])
  expect desk.value(1) == -5
  _ = desk.handle(:move(0, 52))
  expect desk.value(1) == 3
}

test "if their ranges are very different, the narrow one's fader may move only its partner" {
  level = Channel { label: "Level", low: -900, high: 100, value: 0 }
  gain = Channel { label: "Gain", low: -120, high: 120, value: 0 }
  var desk = desk_with(4, [level, gain])
  _ = play(edit desk, [:link([0, 1]), :set(0, -900)])
  expect values(desk) == [-900, -120]
  _ = play(edit desk, [:touch(1), :move(1, 1)])
  expect values(desk) == [-895, -120]
  _ = desk.handle(:move(1, 100))
  expect values(desk) == [-420, -120]
  expect desk.handle(:release(1)).motors == [motor(1, 0)]
}

test "setting a channel that's beyond a limit restores its link's differences at once" {
  var desk = desk_at([10, 90], [0, 1])
  _ = play(edit desk, [:set(0, 100), :set(1, 99)])
  expect values(desk) == [19, 99]
}

test "a link with an unknown channel links nothing" {
  var desk = drums()
  expect desk.handle(:link([0, 3, 4])) fails :no_such_channel(4)
  expect desk.are_linked(0, 1) and not desk.are_linked(0, 3)
}

// The narrow channel is pushed 45 beyond its top by the wide one.
fn stranded() -> Desk {
  narrow = Channel { label: "Narrow", low: 0, high: 10, value: 5 }
  var desk = desk_with(1, [narrow, percent("Wide", 50)])
  _ = play(edit desk, [:link([0, 1]), :set(1, 100)])
  desk
}

test "a channel that's left alone beyond a limit follows its fader at once, and all the way" {
  var desk = stranded()
  _ = play(edit desk, [:unlink(1), :touch(0), :move(0, 100)])
  expect desk.handle(:move(0, 90)).changes == [change(0, 9)]
  expect desk.handle(:move(0, 0)).changes == [change(0, 0)]
}

test "so does one that's left alone in the middle of a move" {
  var desk = stranded()
  _ = play(edit desk, [:touch(0), :move(0, 99), :move(0, 100), :unlink(1)])
  expect desk.handle(:move(0, 90)).changes == [change(0, 9)]
  expect desk.handle(:move(0, 0)).changes == [change(0, 0)]
}

// The third channel has pushed the pair 90 and 80 beyond their tops.
fn stranded_pair() -> Desk {
  var desk = desk_with(1, [percent("Left", 90), percent("Right", 80), percent("Click", 0)])
  _ = play(edit desk, [:link([0, 1, 2]), :set(2, 100)])
  desk
}

test "a pair that's left beyond a limit follows a fader at once, and gets its difference back" {
  var desk = stranded_pair()
  _ = play(edit desk, [each(Event.unlink(2), :link([2])), :touch(0)])
  expect desk.handle(:move(0, 99)).changes == [change(1, 99)]
  expect desk.handle(:move(0, 50)).changes == [change(0, 55), change(1, 45)]
  expect desk.handle(:move(0, 100)).changes == [change(0, 100), change(1, 100)]
}

test "so does a pair that's left there in the middle of a move" {
  var desk = stranded_pair()
  _ = play(edit desk, [:touch(0), :move(0, 99), :move(0, 100), :unlink(2)])
  expect desk.handle(:move(0, 99)).changes == [change(1, 99)]
}

test "one stroke brings up a pair that a much wider channel left far below its range" {
  wide = Channel { label: "Wide", low: 0, high: 65535, value: 65535 }
  var desk = desk_with(1, [lamp(200), lamp(180), wide])
  _ = play(edit desk, [:link([0, 1, 2]), :set(2, 0), :unlink(2), :touch(0), :move(0, 0)])
  expect desk.handle(:move(0, 100)).changes == [change(0, 255), change(1, 235)]
}

// Linking again keeps the differences that a limit is hiding.

test "a pair that's faded out keeps its balance when a third channel joins it" {
  var desk = desk_at([50, 70, 0])
  _ = play(edit desk, [:link([0, 1]), :set(1, 0)])
  expect values(desk) == [0, 0, 0]
  expect desk.handle(:link([0, 1, 2])) == Update {}
  _ = play(edit desk, [:touch(1), :move(1, 1)])
  expect values(desk) == [0, 1, 1]
  _ = desk.handle(:move(1, 70))
  expect values(desk) == [50, 70, 70]
}

// A pair at 50 and 70 that has been pushed to the top, and a third channel.
fn pair_at_top(third: Int) -> Desk {
  var desk = desk_at([50, 70, third])
  _ = play(edit desk, [:link([0, 1]), :set(0, 100)])
  expect values(desk) == [100, 100, third]
  desk
}

test "a pair at a limit keeps its balance when it's linked again, however it's listed" {
  var desk = pair_at_top(0)
  _ = play(edit desk, [each(Event.link([0, 1]), :link([1, 0]), :link([1, 0, 1, 0])), :set(0, 50)])
  expect values(desk) == [50, 70, 0]
}

test "unlinking first takes the differences that show" {
  var desk = pair_at_top(0)
  _ = play(edit desk, [:unlink(each(1, 0)), :link([0, 1]), :set(0, 50)])
  expect values(desk) == [50, 50, 0]
}

test "a channel that's named without its old partners joins at its value" {
  var desk = pair_at_top(90)
  _ = play(edit desk, [:link([1, 2]), :set(2, 40)])
  expect values(desk) == [100, 50, 40]
}

test "each old link keeps its own differences" {
  var desk = desk_at([50, 70, 30, 40])
  _ = play(edit desk, [:link([0, 1]), :link([2, 3]), :set(1, 0), :set(3, 0)])
  expect values(desk) == [0, 0, 0, 0]
  _ = play(edit desk, [each(Event.link([0, 1, 2, 3]), :link([3, 0, 2, 1])), :set(1, 70)])
  expect values(desk) == [50, 70, 60, 70]
}

test "channels that are all beyond a limit join as if the nearest were just at it" {
  var desk = desk_at([90, 80, 0, 60])
  _ = play(edit desk, [:link([0, 1, 2]), :set(2, 100)])
  expect values(desk) == [100, 100, 100, 60]
  _ = play(edit desk, [:link([0, 1, 3]), :set(1, 70)])
  expect values(desk) == [80, 70, 100, 30]
}

test "a link whose channels could never all be in range is refused, and changes nothing" {
  var desk = pair_at_top(19)
  expect desk.handle(:link([0, 1, 2])) fails :too_far_apart(1, 2)
  _ = desk.handle(:set(0, 50))
  expect values(desk) == [50, 70, 19]
}

test "a link whose channels only just fit is accepted" {
  var desk = pair_at_top(20)
  _ = play(edit desk, [:link([0, 1, 2]), :set(0, 80)])
  expect values(desk) == [80, 100, 0]
  _ = desk.handle(:set(0, 50))
  expect values(desk) == [50, 70, 0]
}
