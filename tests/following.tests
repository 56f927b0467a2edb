// A fader that's out of place doesn't go dead once its channel is at a limit.

import faders { Channel, Desk, Surface }
import ./helpers { desk_with, percent, play, slide }

test "a lamp that a cue dimmed under my hand comes up again when I pull down and push up" {
  (cue, levels) = each((0, [0, 0, 10, 50]), (10, [10, 0, 10, 50]))
  var desk = desk_with(4, [percent("Lamp", 100)])
  _ = play(edit desk, [:touch(0), :set(0, cue)])
  expect slide(edit desk, 0, [99, 0, 10, 50]) == levels
}

test "one that a cue took to full comes down again" {
  var desk = desk_with(4, [percent("Lamp", 0)])
  _ = play(edit desk, [:touch(0), :set(0, 100)])
  expect slide(edit desk, 0, [1, 100, 90]) == [100, 100, 90]
}

test "a fader that's caught on its way down raises its lamp from wherever it turns" {
  var desk = desk_with(1, [percent("On", 100), percent("Off", 0)])
  _ = play(edit desk, [:next_page, :move(0, 90), :move(0, 80), :touch(0)])
  expect slide(edit desk, 0, [79, 40, 46, 70, 40, 0, 30]) == [0, 0, 10, 50, 0, 0, 30]
}

test "a hand keeps its lead as its move begins again" {
  var desk = desk_with(4, [percent("Left", 100), percent("Right", 100)])
  _ = play(edit desk, [:link([0, 1]), :touch(0), :touch(1), :set(0, 0), :move(0, 99), :move(0, 40)])
  expect slide(edit desk, 1, [99, 50, 90]) == [0, 0, 0]
  expect slide(edit desk, 0, [46]) == [10] and desk.value(1) == 10
}

test "a move that began in place doesn't begin again, though its channel is at a limit early" {
  var desk = desk_with(4, [Channel { label: "Gobo", low: 0, high: 2, value: 1 }])
  _ = desk.handle(:touch(0))
  expect slide(edit desk, 0, [49, 20, 30, 80, 70, 50]) == [1, 0, 1, 2, 1, 1]
}

// The motor would be sent to one of the two, so the other is out of place.
test "a fader at either of two steps that are as near its value still reaches both ends" {
  (top, high) = (each(1..=9), each(2, 4, 6, 12))
  for value in 0..=high {
    for start in 0..=top {
      if 2 * (start * high - value * top).abs() != high { continue }
      var desk = Desk.new(Surface { faders: 1, top }, [Channel { label: "", low: 0, high, value }])
      _ = play(edit desk, [:refresh, :move(0, start), :touch(0)])
      var position = start
      for end in if start == 0 { [top, 0, top] } else { [0, top, 0] } {
        while position != end {
          position += (end - position).sign()
          _ = desk.handle(:move(0, position))
        }

        expect desk.value(0) == high * end / top
      }
    }
  }
}
