// A move that begins in place at an end of the travel counts as beginning from that end of the
// range. On a fader of 127 steps, lamps at 1 and 254 are shown at the very ends.

import faders { Channel, Desk, Event, Surface, Update }
import ./helpers { change, desk_with, lamp, motor, play, slide }

test "a dim lamp goes out when its fader is pushed up and pulled back" {
  var desk = desk_with(1, [lamp(1)], top: 127)
  expect desk.handle(:touch(0)) == Update {}
  expect desk.handle(:move(0, 0)) == Update {}
  for (position, value) in [(1, 2), (127, 255), (0, 0)] {
    expect desk.handle(:move(0, position)).changes == [change(0, value)]
  }
}

test "a lamp that's nearly full gets there when its fader is pulled down and pushed back" {
  var desk = desk_with(1, [lamp(254)], top: 127)
  expect play(edit desk, [:touch(0), :move(0, 126)]).changes == [change(0, 253)]
  expect desk.handle(:move(0, 127)).changes == [change(0, 255)]
}

test "linked lamps keep their difference as the dim one goes out" {
  var desk = desk_with(2, [lamp(1), lamp(41)], top: 127)
  expect play(edit desk, [:link([0, 1]), :touch(0), :move(0, 1)]).changes
    == [change(0, 2), change(1, 42)]
  expect desk.handle(:move(0, 0)).changes == [change(0, 0), change(1, 40)]
}

test "a lamp that's dimmed under a finger at the bottom goes out too" {
  var desk = desk_with(1, [lamp(0)], top: 127)
  _ = play(edit desk, [:touch(0), :move(0, 1), :move(0, 0)])
  _ = play(edit desk, [each(Event.set(0, 1), :recall([1])), :move(0, 1)])
  expect desk.handle(:move(0, 0)).changes == [change(0, 0)]
}

test "a dim lamp stays as it is if its fader is only touched" {
  var desk = desk_with(1, [lamp(1)], top: 127)
  expect play(edit desk, [:touch(0), :move(0, 0), :move(0, 0), :release(0)])
    == Update { motors: [motor(0, 0)] }
  expect desk.value(0) == 1
}

test "a fader that's out of place at an end still comes back exactly" {
  (end, value, turn) = each((0, 2, 60), (127, 253, 60), (0, 254, 60), (127, 1, 64))
  var desk = desk_with(1, [lamp(128)], top: 127)
  _ = play(edit desk, [:touch(0), :move(0, end), :set(0, value), :move(0, turn), :move(0, end)])
  expect desk.value(0) == value
}

test "unless it has put its lamp out on the way, since its move then begins again" {
  var desk = desk_with(1, [lamp(128)], top: 127)
  _ = play(edit desk, [:touch(0), :move(0, 127), :set(0, 1)])
  expect slide(edit desk, 0, [60, 61, 60, 127]) == [0, 4, 0, 255]
}

test "a channel that's beyond a limit still comes back exactly, with its partner" {
  var desk = desk_with(2, [lamp(10), lamp(50)], top: 127)
  _ = play(edit desk, [:link([0, 1]), :set(1, 39), :touch(0), :move(0, 1), :move(0, 0)])
  expect desk.value(0) == 0 and desk.value(1) == 39
}

test "a value that's just half a step from an end goes by where its motor would be sent" {
  (top, value, end, last) = each((2, 1, 0, 0), (2, 3, 2, 4), (3, 1, 0, 0), (3, 5, 3, 5))
  channel = Channel { label: "Lamp", low: 0, high: 2 * top, value }
  var desk = Desk.new(Surface { faders: 1, top }, [channel])
  _ = play(edit desk, [:refresh, :move(0, end), :touch(0), :move(0, end), :move(0, 1)])
  _ = desk.handle(:move(0, end))
  expect desk.value(0) == last
}
