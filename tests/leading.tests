// Which of two hands on a link moves it.

import faders { Desk }
import ./helpers { desk_with, percent, play, slide, values }

// A linked pair at 50 and 70, with a hand on each.
fn held_pair() -> Desk {
  var desk = desk_with(4, [percent("Dim", 50), percent("Bright", 70)])
  _ = play(edit desk, [:link([0, 1]), :touch(0), :touch(1)])
  desk
}

test "two fingers fade out a linked pair, though the dimmer lamp's fader moved first" {
  var desk = held_pair()
  steps = [
    (0, 49, [49, 69]),
    (1, 69, [49, 69]),
    (1, 20, [49, 69]),
    (0, 0, [0, 20]),
    (1, 10, [0, 10]),
    (1, 0, [0, 0]),
    (1, 70, [50, 70]),
    (0, 20, [50, 70]),
  ]

  for (fader, position, expected) in steps {
    _ = desk.handle(:move(fader, position))
    expect values(desk) == expected
  }
}

test "they bring it to full too, though the brighter lamp's fader moved first" {
  var desk = held_pair()
  _ = play(edit desk, [:move(1, 71), :move(0, 51), :move(0, 80), :move(1, 100)])
  expect slide(edit desk, 0, [90, 100]) == [90, 100]
}

test "a hand at an end keeps its move through reports that don't count, or aren't anywhere new" {
  var desk = held_pair()
  _ = play(edit desk, [:move(0, 90), :move(0, 100), :move(1, each(70, 30))])
  expect values(desk) == [70, 90] and slide(edit desk, 0, [90]) == [50]
}

test "a trembling finger can take the lead from a hand at an end, until it lets go" {
  var desk = held_pair()
  _ = play(edit desk, [:move(0, 49), :move(0, 0), :move(1, 69)])
  expect slide(edit desk, 0, [30]) == [0] and values(desk) == [0, 20]
  expect play(edit desk, [:release(1), :move(0, 37)]).changes.size == 2 and values(desk) == [10, 30]
}

test "a hand that reaches the end before the leader may leave its lamp on" {
  var desk = held_pair()
  _ = play(edit desk, [:move(0, 49), :move(1, 69), :move(1, 0), :move(0, 0), :move(1, 0)])
  expect values(desk) == [0, 20]
}
