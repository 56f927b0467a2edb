// A fader that's out of place doesn't go dead once its channel is at a limit.

import ./helpers { desk_with, percent, play, slide }

test "a lamp that a cue dimmed under my hand comes up again when I pull down and push up" {
  (cue, levels) = each((0, [0, 0, 10, 50]), (10, [10, 0, 10, 50]))
  var desk = desk_with(4, [percent("Lamp", 100)])
  _ = play(edit desk, [:touch(0), :set(0, cue)])
  expect slide(edit desk, 0, [99, 0, 10, 50]) == levels
}

test "one that a cue took to full comes down again" {
  var desk = desk_with(4, [percent("Lamp", 0)])
  _ = play(edit desk, [:touch(0), :set(0, 100)])
  expect slide(edit desk, 0, [1, 100, 90]) == [100, 100, 90]
}

test "a fader that's caught on its way down raises its lamp from wherever it turns" {
  var desk = desk_with(1, [percent("On", 100), percent("Off", 0)])
  _ = play(edit desk, [:next_page, :move(0, 90), :move(0, 80), :touch(0)])
  expect slide(edit desk, 0, [79, 40, 46, 70, 40, 0, 30]) == [0, 0, 10, 50, 0, 0, 30]
}
