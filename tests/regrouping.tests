import faders { Desk, Update }
import ./helpers { by_fives, change, desk_with, motor, play, shown }

// Four faders, and channels of which the last is a group.
fn with_group(count: Int, members: [Int]) -> Desk {
  var channels = by_fives(count)
  channels[count - 1].members = members
  desk_with(4, channels)
}

test "an open group shows its new members at once, and a held fader catches up on release" {
  var desk = with_group(6, [0, 1, 2])
  update = play(edit desk, [:spill(5), :touch(1), :move(1, 11), :regroup(5, [3, 4, 0, 2])])
  expect shown(desk, 4) == "3 1 0 2" and desk.members(5) == [3, 4, 0, 2]
  expect update.changes == [] and update.motors == [motor(0, 20), motor(2, 5), motor(3, 15)]
  expect desk.handle(:move(1, 30)) == Update { changes: [change(1, 30)] }
  expect desk.handle(:release(1)).motors == [motor(1, 25)] and desk.channel_on(1) == 4
}

test "an open group keeps its place, and repeated listings are matched in order" {
  var desk = with_group(12, [0, 1, 2, 3, 1, 4, 5])
  _ = play(edit desk, [:spill(11), :next_page])
  expect shown(desk, 4) == "1 4 5 -"
  expect desk.handle(:regroup(11, [0, 1, 2, 3, 1, 4, 5])) == Update {}
  _ = desk.handle(:regroup(11, [6, 0, 1, 2, 3, 1, 4, 5, 7]))
  expect shown(desk, 4) == "1 4 5 7"
  _ = desk.handle(:regroup(11, [0, 1, 2, 3, 6, 4, 5]))
  expect shown(desk, 4) == "4 5 - -"
  _ = desk.handle(:regroup(11, [6, 7, 8, 9, 10]))
  expect shown(desk, 4) == "10 - - -"
}

test "a group that's waiting under a spill keeps its place too" {
  var desk = with_group(12, [0, 1, 2, 3, 4, 5])
  _ = play(edit desk, [:regroup(5, [9]), :spill(11), :next_page, :spill(5)])
  expect desk.handle(:regroup(11, [7, 8, 0, 1, 2, 3, 4, 6])) == Update {}
  expect desk.open_group() == 5
  _ = desk.handle(:close_spill)
  expect shown(desk, 4) == "4 6 - -" and desk.open_group() == 11
}

test "a group that's left with no members closes, and one that was opened inside it stays open" {
  var desk = with_group(6, [4, 0])
  _ = play(edit desk, [:regroup(4, [1, 2]), :spill(5), :spill(4)])
  expect desk.handle(:regroup(5, [])) == Update {} and desk.open_group() == 4
  _ = desk.handle(:close_spill)
  expect shown(desk, 4) == "0 1 2 3" and desk.open_group() is none
  expect desk.handle(:spill(5)) fails :not_a_group(5)
}

test "a group that comes to fit is shown whole, and then stays at its start" {
  var desk = with_group(12, [0, 1, 2, 3, 4, 5])
  _ = play(edit desk, [:spill(11), :next_page, :regroup(11, [2, 3, 4, 5])])
  expect shown(desk, 4) == "2 3 4 5"
  expect desk.handle(:regroup(11, [2, 3, 4, 5, 6, 7])) == Update {}
}

test "the same members leave even the place that a pin would go back to" {
  var desk = with_group(5, [0, 1, 2, 3])
  _ = play(edit desk, [:pin(3, 4), :spill(4), :next_page, :unpin(3)])
  _ = play(edit desk, [:regroup(4, [0, 1, 2, 3]), :pin(3, 4)])
  expect shown(desk, 4) == "3 - - 4"
}

test "a regroup needs a real channel and real members" {
  var desk = with_group(3, [0])
  expect desk.handle(:regroup(3, [0])) fails :no_such_channel(3)
  expect desk.handle(:regroup(2, [1, -1])) fails :no_such_channel(-1)
  expect desk.members(2) == [0] and desk.members(1) == [] and desk.members(3) is none
}
