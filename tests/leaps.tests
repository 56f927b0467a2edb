// A level never leaps when the hand has barely moved.

import faders { Channel, Desk, Surface, Update }
import ./helpers { change, check_slides, desk_with, lamp, motor, percent, play }

// A level in tenths of a decibel.
fn input(value: Int) -> Channel { Channel { label: "Input", low: -900, high: 100, value } }

test "a channel that's off stays off when its fader is caught on the way down" {
  var desk = desk_with(1, [input(0), input(-900)], top: 1023)
  expect play(edit desk, [:next_page, :touch(0), :move(0, 700)]) == Update {}
  expect desk.handle(:move(0, 710)).changes == [change(1, -880)]
  expect desk.handle(:release(0)).motors == [motor(0, 20)]
}

test "a report that trailed a release doesn't make the next hold leap" {
  var desk = desk_with(1, [input(-700), input(-100)], top: 1023)
  expect play(edit desk, [:touch(0), :move(0, 200)]).changes == [change(0, -705)]
  expect play(edit desk, [:next_page, :release(0)]).motors == [motor(0, 818)]
  expect play(edit desk, [:move(0, 199), :touch(0), :move(0, 817)]) == Update {}
  expect desk.handle(:move(0, 807)).changes == [change(1, -110)]
}

test "a first report counts only within a hundredth of the travel, rounded up" {
  var desk = desk_with(1, [Channel { label: "Lamp", low: 0, high: 1023, value: 500 }], top: 1023)
  (position, value) = each((511, 511), (512, 500), (489, 489), (488, 500))
  _ = play(edit desk, [:touch(0), :move(0, position)])
  expect desk.value(0) == value
}

test "later reports count however far they go, even after a repeated touch" {
  var desk = desk_with(1, [Channel { label: "Lamp", low: 0, high: 1023, value: 500 }], top: 1023)
  expect play(edit desk, [:touch(0), :move(0, 512)]) == Update {}
  expect play(edit desk, [:touch(0), :move(0, 1023)]).changes == [change(0, 1023)]
}

test "only a report from the fader uses up its first report" {
  var desk = desk_with(1, [percent("Vocal", 50)])
  _ = play(edit desk, [:touch(0), :set(0, 40), :recall([30]), :unlink(0), :refresh])
  expect desk.handle(:move(0, 101)) fails :position_out_of_range(0, 101)
  expect desk.handle(:move(0, 52)) == Update {}
  expect play(edit desk, [:set(0, 52), :move(0, 80)]).changes == [change(0, 80)]
}

test "a first report that's far off takes no lead from another hand" {
  var desk = desk_with(2, [percent("Left", 50), percent("Right", 70)])
  expect play(edit desk, [:link([0, 1]), :touch(0), :touch(1), :move(0, 20)]) == Update {}
  expect desk.handle(:move(1, 71)).changes == [change(0, 51), change(1, 71)]
}

test "a lamp that a cue put out stays dark when a finger trembles at the top" {
  var desk = desk_with(1, [lamp(255)], top: 1023)
  expect play(edit desk, [:touch(0), :move(0, 1022), :set(0, 0), :move(0, 1023)]) == Update {}
  expect desk.value(0) == 0
  expect desk.handle(:release(0)).motors == [motor(0, 0)]
}

test "a fader that's far out of place is at most twice as steep, and comes back exactly" {
  var desk = desk_with(1, [percent("Vocal", 89)])
  _ = play(edit desk, [:touch(0), :move(0, 90), :set(0, 10)])
  for (position, value) in [(95, 20), (100, 30), (90, 10), (45, 5)] {
    expect desk.handle(:move(0, position)).changes == [change(0, value)]
  }
}

test "a fader that ran out of travel reaches the end once its motor has put it right" {
  var desk = desk_with(1, [percent("Vocal", 11)])
  expect play(edit desk, [:touch(0), :move(0, 10), :set(0, 90), :move(0, 0)]).changes
    == [change(0, 70)]
  expect desk.handle(:release(0)).motors == [motor(0, 70)]
  expect play(edit desk, [:touch(0), :move(0, 69), :move(0, 0)]).changes == [change(0, 0)]
}

test "linked channels move no further than the held one may" {
  var desk = desk_with(2, [percent("Left", 50), percent("Right", 70)])
  _ = play(edit desk, [:link([0, 1]), :touch(0), :move(0, 51), :move(0, 90)])
  expect desk.value(0) == 90 and desk.value(1) == 100
  _ = desk.handle(:set(0, 10))
  expect desk.value(0) == 10 and desk.value(1) == 30
  expect desk.handle(:move(0, 100)).changes == [change(0, 30), change(1, 50)]
}

test "trusting the motors doesn't make a move any steeper" {
  var desk = Desk.new(Surface { faders: 1, top: 100, trust_motors: true }, [percent("Vocal", 50)])
  expect play(edit desk, [:refresh, :touch(0), :move(0, 80)]).changes == [change(0, 80)]
  expect play(edit desk, [:set(0, 0), :move(0, 90)]).changes == [change(0, 20)]
}

type Travel = Int where 1 <= it <= 1023

test "a fader that's in place reaches both ends of any range" (top: Travel, numbers: [i32; 3]) {
  [low, value, high] = numbers.map(n => Int(n)).sorted() else panic("not three")
  if low == high { return }
  var desk = Desk.new(Surface { faders: 1, top }, [Channel { label: "Any", low, high, value }])
  start = desk.handle(:refresh).motors[0].position
  check_slides(desk, 0, start, top, low, high)
}

test "so it does from every value of a small range" {
  (top, high) = (each(1..=5), each(1..=24))
  for value in 0..=high {
    channel = Channel { label: "Any", low: 0, high, value }
    var desk = Desk.new(Surface { faders: 1, top }, [channel])
    start = desk.handle(:refresh).motors[0].position
    check_slides(desk, 0, start, top, 0, high)
  }
}
