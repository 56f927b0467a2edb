import faders { Channel, Update }
import ./helpers { by_fives, change, desk_with, motor, percent, play, shown }

test "an added channel goes before the one that's named, and the faders keep their place" {
  var desk = desk_with(4, by_fives(10))
  _ = desk.handle(:next_page)
  expect desk.next_channel() == 10
  expect desk.handle(:add(percent("Guest", 50), before: 2)) == Update {} and desk.value(10) == 50

  update = desk.handle(:add(percent("Guest", 80), before: 6))
  expect shown(desk, 4) == "4 5 11 6"
  expect update.changes == [] and update.motors == [motor(2, 80), motor(3, 35)]
  expect update.labels.map(label => label.text) == ["Guest", "Ch 6"]

  _ = desk.handle(:previous_page)
  expect shown(desk, 4) == "3 4 5 11"
  _ = desk.handle(:previous_page)
  expect shown(desk, 4) == "0 1 10 2"
  _ = desk.handle(:add(percent("Guest", 50), before: 0))
  expect shown(desk, 4) == "12 0 1 10"
}

test "otherwise it goes last, unlinked, and it may be its own member" {
  var desk = desk_with(4, by_fives(2))
  _ = play(edit desk, [:link([0, 1]), :add(Channel { ..percent("All", 9), members: [2, 0] }, none)])
  expect shown(desk, 4) == "0 1 2 -" and desk.members(2) == [2, 0]
  expect desk.handle(:set(0, 6)).changes == [change(1, 11)]
  _ = desk.handle(:spill(2))
  expect shown(desk, 4) == "2 0 - -"
}

test "a desk can begin with no channels" {
  var desk = desk_with(2, [])
  expect desk.handle(:add(percent("First", 40), none)).motors == [motor(0, 40)]
}

test "a move carries on through an add that takes its fader's place" {
  var desk = desk_with(2, by_fives(2))
  _ = play(edit desk, [:touch(0), :move(0, 6), :add(percent("Guest", 50), before: 0)])
  expect shown(desk, 2) == "0 0"
  expect desk.handle(:move(0, 5)) == Update { changes: [change(0, 5)], motors: [motor(1, 5)] }
  expect desk.handle(:release(0)).motors == [motor(0, 50)]
}

test "an add that's refused uses up no number" {
  var desk = desk_with(4, by_fives(2))
  guest = percent("Guest", 0)
  expect desk.handle(:add(Channel { ..guest, high: 0 }, none)) fails :empty_range(2)
  expect desk.handle(:add(percent("Guest", 101), none)) fails :value_out_of_range(2, 101)
  expect desk.handle(:add(Channel { ..guest, members: [3] }, none)) fails :no_such_channel(3)
  expect desk.handle(:add(guest, before: 2)) fails :no_such_channel(2)
  expect desk.next_channel() == 2 and desk.value(2) is none
}
