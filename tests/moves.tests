// When a hand's move carries on through a change from elsewhere, and when it starts afresh.

import faders { Desk, Event }
import ./helpers { change, desk_with, lamp, percent, play, slide }

// Vocal is alone or linked with Echo, and Bass is linked with Keys. A move of Vocal began out of
// place, at position 50 and value 10, and has reached position 70 and value 46.
fn mid_move(with_echo: Bool) -> Desk {
  channels = [percent("Vocal", 50), percent("Echo", 60), percent("Bass", 30), percent("Keys", 40)]
  var desk = desk_with(2, channels)
  if with_echo { _ = desk.handle(:link([0, 1])) }
  _ = play(edit desk, [:link([2, 3]), :touch(0), :move(0, 50), :set(0, 10), :move(0, 70)])
  expect desk.value(0) == 46
  desk
}

// Vocal's value once its fader is back at 50. That's 10 if the move went on, and 33 if it didn't.
fn value_on_return(edit desk: Desk) -> Int {
  _ = desk.handle(:move(0, 50))
  desk.value(0) else panic("no channel")
}

test "a move goes on through whatever happens to other channels" {
  with_echo = each(false, true)
  echo = if with_echo { 56 } else { 60 }
  var desk = mid_move(with_echo)
  _ = desk.handle(each(Event.set(2, 35), :recall([46, echo, 0, 5]), :link([3, 2]), :unlink(2)))
  expect value_on_return(edit desk) == 10
}

test "a move goes on through an echo, a second touch, and whatever the surface does" {
  var desk = mid_move(each(false, true))
  _ = desk.handle(each(Event.set(0, 46), :touch(0), :touch(1), :next_page, :pin(0, 2), :refresh))
  expect value_on_return(edit desk) == 10
}

test "a move goes on when its partner is echoed or leaves" {
  var desk = mid_move(true)
  _ = desk.handle(each(Event.set(1, 56), :unlink(1), :link([1, 2])))
  expect value_on_return(edit desk) == 10
}

test "a move goes on when only its partner's value is changed, or it's left the same partners" {
  var linked = mid_move(true), alone = mid_move(false)
  _ = linked.handle(
    each(Event.link([0, 1]), :link([1, 0, 1]), :recall([46, 0, 30, 40]), :trim(1, 0))
  )
  _ = alone.handle(each(Event.link([0]), :unlink(0)))
  expect value_on_return(edit linked) == 10 and value_on_return(edit alone) == 10
}

test "a move starts afresh when its channel is given other partners" {
  var desk = mid_move(true)
  _ = desk.handle(each(Event.link([2, 0]), :link([0, 1, 2]), :link([0, 0]), :unlink(0)))
  expect value_on_return(edit desk) == 33
}

// Right is 40 beyond its top when its move begins, and each step down is worth 1.4.
fn beyond_top() -> Desk {
  var desk = desk_with(2, [percent("Left", 50), percent("Right", 90)])
  _ = play(edit desk, [:link([0, 1]), :set(0, 100), :touch(1), :move(1, 99), :move(1, 90)])
  expect desk.value(0) == 86 and desk.value(1) == 100
  desk
}

test "a move starts afresh if its channel is then another distance beyond a limit" {
  (event, value) = each((Event.trim(0, 80), 70), (:recall([80, 100]), 56), (:trim(0, 20), 67))
  var desk = beyond_top()
  _ = desk.handle(event)
  expect slide(edit desk, 1, [50]) == [value]
}

test "so it does if it would then have begun with its whole link beyond one" {
  (left, expected) = each((30, [98, 100]), (31, [82, 100]))
  var desk = beyond_top()
  _ = play(edit desk, [:move(1, 50), :trim(0, left)])
  expect slide(edit desk, 1, [70, 100]) == expected
}

test "a move ends when its channel is removed, though it had no partners to lose" {
  var desk = mid_move(false)
  expect play(edit desk, [:remove(0), :move(0, 50)]).changes == []
}

test "a hand keeps its lead through an echo, a second touch, or a change to other channels" {
  var desk = desk_with(2, [percent("Left", 50), percent("Right", 70), percent("Other", 0)])
  _ = play(edit desk, [:link([0, 1]), :touch(0), :touch(1), :move(1, 70), :move(0, 51)])
  _ = desk.handle(each(Event.set(0, 51), :touch(0), :set(2, 9), :recall([51, 71, 9]), :unlink(2)))
  expect desk.handle(:move(1, 80)).changes == []
  expect desk.handle(:move(0, 52)).changes == [change(0, 52), change(1, 72)]
}

test "so it does through a trim or a scene that changes only its partner, or the same link again" {
  var desk = desk_with(2, [percent("Left", 50), percent("Right", 70)])
  _ = play(edit desk, [:link([0, 1]), :touch(0), :touch(1), :move(1, 70), :move(0, 51)])
  (event, right) = each((Event.trim(1, 30), 31), (:recall([51, 30]), 31), (:link([1, 0]), 72))
  expect play(edit desk, [event, :move(1, 80)]).changes == []
  expect desk.handle(:move(0, 52)).changes == [change(0, 52), change(1, right)]
}

type Effect = trims | scenes | links

test "a slow fade isn't lost while the engine keeps changing its partner, or resending their link" {
  effect = each(Effect.all)
  var desk = desk_with(4, [lamp(255), lamp(50)], top: 1023)
  _ = play(edit desk, [:link([0, 1]), :touch(0)])
  for position in reverse 0..1023 {
    (own, partner) = (slide(edit desk, 0, [position])[0], 51 - position % 2)
    _ = desk.handle(match effect {
      :trims => :trim(1, partner)
      :scenes => :recall([own, partner])
      :links => :link([0, 1])
    })

    if position == 512 { expect desk.value(0) == 128 }
  }

  expect desk.value(0) == 0
}

test "a move goes on through a trim of its partner, which follows from its new value" {
  var desk = desk_with(4, [percent("Left", 50), percent("Right", 60)])
  _ = play(edit desk, [:link([0, 1]), :touch(0), :set(0, 20), :move(0, 51), :move(0, 75)])
  expect desk.value(0) == 60 and desk.value(1) == 70
  _ = play(edit desk, [:trim(1, 45), :move(0, 50)])
  expect desk.value(0) == 20 and desk.value(1) == 5
}
