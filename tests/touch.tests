import faders { Channel, Desk, Surface, Update }
import ./helpers { change, desk_with, lamp, motor, numbered, percent, play, slide, values }

test "a hand changes the value, and the motor is told only on release" {
  var desk = desk_with(2, numbered(2))
  expect desk.handle(:touch(1)) == Update {}
  expect desk.handle(:move(1, 1)) == Update {}
  expect desk.handle(:move(1, 60)) == Update { changes: [change(1, 60)] }
  expect desk.handle(:release(1)) == Update { motors: [motor(1, 60)] }
}

test "a change made elsewhere doesn't fight a hand" {
  var desk = desk_with(1, [percent("Vocal", 50)])
  expect play(edit desk, [:touch(0), :set(0, 20)]) == Update {}
  expect desk.value(0) == 20
  expect desk.handle(:refresh).motors == []
  expect desk.handle(:release(0)).motors == [motor(0, 20)]
}

test "a hand carries on from a value that was changed under it" {
  var desk = desk_with(1, [percent("Vocal", 40)])
  _ = play(edit desk, [:touch(0), :move(0, 40), :move(0, 50), :set(0, 20)])
  expect desk.handle(:move(0, 55)).changes == [change(0, 28)]
  expect desk.handle(:move(0, 100)).changes == [change(0, 100)]
}

test "catching a fader in mid-travel doesn't make its value jump" {
  var desk = desk_with(1, [percent("Vocal", 90)])
  _ = play(edit desk, [:set(0, 10), :move(0, 70), :touch(0)])
  expect desk.handle(:move(0, 70)).changes == []
  expect desk.handle(:move(0, 63)).changes == [change(0, 9)]
}

test "if motors aren't trusted, a fader that's caught before it has reported makes no jump" {
  var desk = Desk.new(Surface { faders: 1, top: 100, trust_motors: false }, [
    percent("Loud", 90),
    percent("Quiet", 10),
  ])
  _ = play(edit desk, [:refresh, :move(0, 90), :next_page, :touch(0)])
  expect desk.handle(:move(0, 80)).changes == []
  expect desk.handle(:move(0, 72)).changes == [change(1, 9)]
}

test "a value that's finer than the fader's steps survives a wiggle" {
  var desk = desk_with(1, [Channel { label: "Pan", low: 0, high: 65535, value: 12345 }])
  _ = play(edit desk, [:touch(0), :move(0, 20), :move(0, 18), :move(0, 19), :release(0)])
  expect desk.value(0) == 12345
}

test "a repeated touch or release does nothing" {
  var desk = desk_with(1, numbered(1))
  expect desk.handle(:release(0)) == Update {}
  expect play(edit desk, [:touch(0), :touch(0), :release(0)]).motors == [motor(0, 0)]
  expect not desk.is_held(0)
}

test "an empty fader controls nothing, and goes back down" {
  var desk = desk_with(1, [])
  expect play(edit desk, [:touch(0), :move(0, 0), :move(0, 80)]) == Update {}
  expect desk.handle(:release(0)) == Update { motors: [motor(0, 0)] }
}

test "numbers that are out of range are refused" {
  var desk = desk_with(2, numbered(3))
  expect desk.handle(:touch(2)) fails :no_such_fader(2)
  expect desk.handle(:release(-1)) fails :no_such_fader(-1)
  expect desk.handle(:move(0, 101)) fails :position_out_of_range(0, 101)
  expect desk.handle(:set(3, 0)) fails :no_such_channel(3)
  expect desk.handle(:set(2, -1)) fails :value_out_of_range(2, -1)
  expect desk.value(3) is none and desk.channel_on(2) is none
}

test "a fader that's touched before the first update is expected at its channel's value" {
  var desk = Desk.new(Surface { faders: 1, top: 100 }, [percent("Vocal", 50)])
  (position, value) = each((51, 51), (49, 49), (1, 50))
  _ = play(edit desk, [:touch(0), :move(0, position)])
  expect desk.value(0) == value
}

// A level in tenths of a decibel.
fn input(value: Int) -> Channel { Channel { label: "Input", low: -900, high: 100, value } }

test "a channel that's off stays off when its fader is caught on the way down" {
  var desk = desk_with(1, [input(0), input(-900)], top: 1023)
  expect play(edit desk, [:next_page, :touch(0), :move(0, 700)]) == Update {}
  expect desk.handle(:move(0, 710)).changes == [change(1, -880)]
  expect desk.handle(:release(0)).motors == [motor(0, 20)]
}

test "a report that trailed a release doesn't make the next hold leap" {
  var desk = desk_with(1, [input(-700), input(-100)], top: 1023)
  expect play(edit desk, [:touch(0), :move(0, 200)]).changes == [change(0, -705)]
  expect play(edit desk, [:next_page, :release(0)]).motors == [motor(0, 818)]
  expect play(edit desk, [:move(0, 199), :touch(0), :move(0, 817)]) == Update {}
  expect desk.handle(:move(0, 807)).changes == [change(1, -110)]
}

test "a first report counts only within a hundredth of the travel, rounded up" {
  var desk = desk_with(1, [Channel { label: "Lamp", low: 0, high: 1023, value: 500 }], top: 1023)
  (position, value) = each((511, 511), (512, 500), (489, 489), (488, 500))
  _ = play(edit desk, [:touch(0), :move(0, position)])
  expect desk.value(0) == value
}

test "a motor's last report is taken for the hand's if it's that near, just after a touch" {
  (position, value) = each((10, 2), (12, 0))
  var desk = desk_with(1, [lamp(255), lamp(0)], top: 1023)
  _ = play(edit desk, [:next_page, :touch(0), :move(0, position)])
  expect values(desk) == [255, value]
}

test "a flick whose first report doesn't count stops short of the end" {
  var desk = desk_with(1, [lamp(25)], top: 1023)
  _ = desk.handle(:touch(0))
  expect slide(edit desk, 0, [20, 0]) == [25, 15]
  expect desk.handle(:release(0)).motors == [motor(0, 60)]
}

test "later reports count however far they go, even after a repeated touch" {
  var desk = desk_with(1, [Channel { label: "Lamp", low: 0, high: 1023, value: 500 }], top: 1023)
  expect play(edit desk, [:touch(0), :move(0, 512)]) == Update {}
  expect play(edit desk, [:touch(0), :move(0, 1023)]).changes == [change(0, 1023)]
}

test "only a report from the fader uses up its first report" {
  var desk = desk_with(1, [percent("Vocal", 50)])
  _ = play(edit desk, [:touch(0), :set(0, 40), :recall([30]), :unlink(0), :refresh])
  expect desk.handle(:move(0, 101)) fails :position_out_of_range(0, 101)
  expect desk.handle(:move(0, 52)) == Update {}
  expect play(edit desk, [:set(0, 52), :move(0, 80)]).changes == [change(0, 80)]
}
