// A hand's move: how far it takes a value, who leads, and when it ends.

import faders { Channel, Desk, Event, Surface, Update }
import random { Rng }
import ./helpers {
  change, check_slides, desk_at, desk_with, lamp, motor, numbered, percent, play, slide, values,
}

// How far a move goes. A level never leaps when the hand has barely moved.

test "a lamp that a cue put out stays dark when a finger trembles at the top" {
  var desk = desk_with(1, [lamp(255)], top: 1023)
  expect play(edit desk, [:touch(0), :move(0, 1022), :set(0, 0), :move(0, 1023)]) == Update {}
  expect desk.value(0) == 0
  expect desk.handle(:release(0)).motors == [motor(0, 0)]
}

test "a fader that's far out of place is at most twice as steep, and comes back exactly" {
  var desk = desk_with(1, [percent("Vocal", 89)])
  _ = play(edit desk, [:touch(0), :move(0, 90), :set(0, 10)])
  for (position, value) in [(95, 20), (100, 30), (90, 10), (45, 5)] {
    expect desk.handle(:move(0, position)).changes == [change(0, value)]
  }
}

test "a fader that ran out of travel reaches the end once its motor has put it right" {
  var desk = desk_with(1, [percent("Vocal", 11)])
  expect play(edit desk, [:touch(0), :move(0, 10), :set(0, 90), :move(0, 0)]).changes
    == [change(0, 70)]
  expect desk.handle(:release(0)).motors == [motor(0, 70)]
  expect play(edit desk, [:touch(0), :move(0, 69), :move(0, 0)]).changes == [change(0, 0)]
}

test "linked channels move no further than the held one may" {
  var desk = desk_with(2, [percent("Left", 50), percent("Right", 70)])
  _ = play(edit desk, [:link([0, 1]), :touch(0), :move(0, 51), :move(0, 90)])
  expect desk.value(0) == 90 and desk.value(1) == 100
  _ = desk.handle(:set(0, 10))
  expect desk.value(0) == 10 and desk.value(1) == 30
  expect desk.handle(:move(0, 100)).changes == [change(0, 30), change(1, 50)]
}

test "trusting the motors doesn't make a move any steeper" {
  var desk = Desk.new(Surface { faders: 1, top: 100, trust_motors: true }, [percent("Vocal", 50)])
  expect play(edit desk, [:refresh, :touch(0), :move(0, 80)]).changes == [change(0, 80)]
  expect play(edit desk, [:set(0, 0), :move(0, 90)]).changes == [change(0, 20)]
}

type Travel = Int where 1 <= it <= 1023

test "a fader that's in place reaches both ends of any range" (top: Travel, numbers: [i32; 3]) {
  [low, value, high] = numbers.map(n => Int(n)).sorted() else panic("not three")
  if low == high { return }
  var desk = Desk.new(Surface { faders: 1, top }, [Channel { label: "Any", low, high, value }])
  start = desk.handle(:refresh).motors[0].position
  check_slides(desk, 0, start, top, low, high)
}

test "so it does from every value of a small range" {
  (top, high) = (each(1..=5), each(1..=24))
  for value in 0..=high {
    channel = Channel { label: "Any", low: 0, high, value }
    var desk = Desk.new(Surface { faders: 1, top }, [channel])
    start = desk.handle(:refresh).motors[0].position
    check_slides(desk, 0, start, top, 0, high)
  }
}

// The motor would be sent to one of the two, so the other is out of place.
test "a fader at either of two steps that are as near its value still reaches both ends" {
  (top, high) = (each(1..=9), each(2, 4, 6, 12))
  for value in 0..=high {
    for start in 0..=top {
      if 2 * (start * high - value * top).abs() != high { continue }
      var desk = Desk.new(Surface { faders: 1, top }, [Channel { label: "", low: 0, high, value }])
      _ = play(edit desk, [:refresh, :move(0, start), :touch(0)])
      var position = start
      for end in if start == 0 { [top, 0, top] } else { [0, top, 0] } {
        while position != end {
          position += (end - position).sign()
          _ = desk.handle(:move(0, position))
        }

        expect desk.value(0) == high * end / top
      }
    }
  }
}

// A move from an end. One that begins in place at an end of the travel counts as beginning from
// that end of the range. On a fader of 127 steps, lamps at 1 and 254 are shown at the very ends.

test "a dim lamp goes out when its fader is pushed up and pulled back" {
  var desk = desk_with(1, [lamp(1)], top: 127)
  expect desk.handle(:touch(0)) == Update {}
  expect desk.handle(:move(0, 0)) == Update {}
  for (position, value) in [(1, 2), (127, 255), (0, 0)] {
    expect desk.handle(:move(0, position)).changes == [change(0, value)]
  }
}

test "a lamp that's nearly full gets there when its fader is pulled down and pushed back" {
  var desk = desk_with(1, [lamp(254)], top: 127)
  expect play(edit desk, [:touch(0), :move(0, 126)]).changes == [change(0, 253)]
  expect desk.handle(:move(0, 127)).changes == [change(0, 255)]
}

test "linked lamps keep their difference as the dim one goes out" {
  var desk = desk_with(2, [lamp(1), lamp(41)], top: 127)
  expect play(edit desk, [:link([0, 1]), :touch(0), :move(0, 1)]).changes
    == [change(0, 2), change(1, 42)]
  expect desk.handle(:move(0, 0)).changes == [change(0, 0), change(1, 40)]
}

test "a lamp that's dimmed under a finger at the bottom goes out too" {
  var desk = desk_with(1, [lamp(0)], top: 127)
  _ = play(edit desk, [:touch(0), :move(0, 1), :move(0, 0)])
  _ = play(edit desk, [each(Event.set(0, 1), :recall([1])), :move(0, 1)])
  expect desk.handle(:move(0, 0)).changes == [change(0, 0)]
}

test "a dim lamp stays as it is if its fader is only touched" {
  var desk = desk_with(1, [lamp(1)], top: 127)
  expect play(edit desk, [:touch(0), :move(0, 0), :move(0, 0), :release(0)])
    == Update { motors: [motor(0, 0)] }
  expect desk.value(0) == 1
}

test "a fader that's out of place at an end still comes back exactly" {
  (end, value, turn) = each((0, 2, 60), (127, 253, 60), (0, 254, 60), (127, 1, 64))
  var desk = desk_with(1, [lamp(128)], top: 127)
  _ = play(edit desk, [:touch(0), :move(0, end), :set(0, value), :move(0, turn), :move(0, end)])
  expect desk.value(0) == value
}

test "unless it has put its lamp out on the way, since its move is then re-anchored" {
  var desk = desk_with(1, [lamp(128)], top: 127)
  _ = play(edit desk, [:touch(0), :move(0, 127), :set(0, 1)])
  expect slide(edit desk, 0, [60, 61, 60, 127]) == [0, 4, 0, 255]
}

test "a channel that's beyond a limit still comes back exactly, with its partner" {
  var desk = desk_with(2, [lamp(10), lamp(50)], top: 127)
  _ = play(edit desk, [:link([0, 1]), :set(1, 39), :touch(0), :move(0, 1), :move(0, 0)])
  expect desk.value(0) == 0 and desk.value(1) == 39
}

test "a value that's just half a step from an end goes by where its motor would be sent" {
  (top, value, end, last) = each((2, 1, 0, 0), (2, 3, 2, 4), (3, 1, 0, 0), (3, 5, 3, 5))
  channel = Channel { label: "Lamp", low: 0, high: 2 * top, value }
  var desk = Desk.new(Surface { faders: 1, top }, [channel])
  _ = play(edit desk, [:refresh, :move(0, end), :touch(0), :move(0, end), :move(0, 1)])
  _ = desk.handle(:move(0, end))
  expect desk.value(0) == last
}

// A move that runs out of range. A fader that's out of place doesn't go dead at a limit.

test "a lamp that a cue dimmed under my hand comes up again when I pull down and push up" {
  (cue, levels) = each((0, [0, 0, 10, 50]), (10, [10, 0, 10, 50]))
  var desk = desk_with(4, [percent("Lamp", 100)])
  _ = play(edit desk, [:touch(0), :set(0, cue)])
  expect slide(edit desk, 0, [99, 0, 10, 50]) == levels
}

test "one that a cue took to full comes down again" {
  var desk = desk_with(4, [percent("Lamp", 0)])
  _ = play(edit desk, [:touch(0), :set(0, 100)])
  expect slide(edit desk, 0, [1, 100, 90]) == [100, 100, 90]
}

test "a fader that's caught on its way down raises its lamp from wherever it turns" {
  var desk = desk_with(1, [percent("On", 100), percent("Off", 0)])
  _ = play(edit desk, [:next_page, :move(0, 90), :move(0, 80), :touch(0)])
  expect slide(edit desk, 0, [79, 40, 46, 70, 40, 0, 30]) == [0, 0, 10, 50, 0, 0, 30]
}

test "a move that began in place isn't re-anchored, though its channel is at a limit early" {
  var desk = desk_with(4, [Channel { label: "Gobo", low: 0, high: 2, value: 1 }])
  _ = desk.handle(:touch(0))
  expect slide(edit desk, 0, [49, 20, 30, 80, 70, 50]) == [1, 0, 1, 2, 1, 1]
}

// Several hands, and which of them leads.

// A linked pair at 50 and 70, with a hand on each.
fn held_pair() -> Desk {
  var desk = desk_with(4, [percent("Dim", 50), percent("Bright", 70)])
  _ = play(edit desk, [:link([0, 1]), :touch(0), :touch(1)])
  desk
}

test "two fingers fade out a linked pair, though the dimmer lamp's fader moved first" {
  var desk = held_pair()
  steps = [
    (0, 49, [49, 69]),
    (1, 69, [49, 69]),
    (1, 20, [49, 69]),
    (0, 0, [0, 20]),
    (1, 10, [0, 10]),
    (1, 0, [0, 0]),
    (1, 70, [50, 70]),
    (0, 20, [50, 70]),
  ]

  for (fader, position, expected) in steps {
    _ = desk.handle(:move(fader, position))
    expect values(desk) == expected
  }
}

test "they bring it to full too, though the brighter lamp's fader moved first" {
  var desk = held_pair()
  _ = play(edit desk, [:move(1, 71), :move(0, 51), :move(0, 80), :move(1, 100)])
  expect slide(edit desk, 0, [90, 100]) == [90, 100]
}

test "a hand at an end keeps its move through reports that don't count, or aren't anywhere new" {
  var desk = held_pair()
  _ = play(edit desk, [:move(0, 90), :move(0, 100), :move(1, each(70, 30))])
  expect values(desk) == [70, 90] and slide(edit desk, 0, [90]) == [50]
}

test "a trembling finger can take the lead from a hand at an end, until it lets go" {
  var desk = held_pair()
  _ = play(edit desk, [:move(0, 49), :move(0, 0), :move(1, 69)])
  expect slide(edit desk, 0, [30]) == [0] and values(desk) == [0, 20]
  expect play(edit desk, [:release(1), :move(0, 37)]).changes.size == 2 and values(desk) == [10, 30]
}

test "a hand that reaches the end before the leader may leave its lamp on" {
  var desk = held_pair()
  _ = play(edit desk, [:move(0, 49), :move(1, 69), :move(1, 0), :move(0, 0), :move(1, 0)])
  expect values(desk) == [0, 20]
}

test "a first report that's far off takes no lead from another hand" {
  var desk = desk_with(2, [percent("Left", 50), percent("Right", 70)])
  expect play(edit desk, [:link([0, 1]), :touch(0), :touch(1), :move(0, 20)]) == Update {}
  expect desk.handle(:move(1, 71)).changes == [change(0, 51), change(1, 71)]
}

test "of two hands on one channel, the first to move leads, and the other takes over smoothly" {
  var desk = desk_with(2, numbered(1))
  _ = play(edit desk, [:pin(0, 0), :pin(1, 0), :touch(0), :touch(1)])
  _ = play(edit desk, [:move(0, 0), :move(1, 0), :move(1, 60)])
  expect desk.handle(:move(0, 20)) == Update {}
  _ = desk.handle(:release(1))
  expect desk.handle(:move(0, 22)) == Update { changes: [change(0, 61)], motors: [motor(1, 61)] }
}

test "a hand keeps its lead as its move is re-anchored" {
  var desk = desk_with(4, [percent("Left", 100), percent("Right", 100)])
  _ = play(edit desk, [:link([0, 1]), :touch(0), :touch(1), :set(0, 0), :move(0, 99), :move(0, 40)])
  expect slide(edit desk, 1, [99, 50, 90]) == [0, 0, 0]
  expect slide(edit desk, 0, [46]) == [10] and desk.value(1) == 10
}

test "a hand keeps its lead through an echo, a second touch, or a change to other channels" {
  var desk = desk_with(2, [percent("Left", 50), percent("Right", 70), percent("Other", 0)])
  _ = play(edit desk, [:link([0, 1]), :touch(0), :touch(1), :move(1, 70), :move(0, 51)])
  _ = desk.handle(each(Event.set(0, 51), :touch(0), :set(2, 9), :recall([51, 71, 9]), :unlink(2)))
  expect desk.handle(:move(1, 80)).changes == []
  expect desk.handle(:move(0, 52)).changes == [change(0, 52), change(1, 72)]
}

test "so it does through a trim or a scene that changes only its partner, or the same link again" {
  var desk = desk_with(2, [percent("Left", 50), percent("Right", 70)])
  _ = play(edit desk, [:link([0, 1]), :touch(0), :touch(1), :move(1, 70), :move(0, 51)])
  (event, right) = each((Event.trim(1, 30), 31), (:recall([51, 30]), 31), (:link([1, 0]), 72))
  expect play(edit desk, [event, :move(1, 80)]).changes == []
  expect desk.handle(:move(0, 52)).changes == [change(0, 52), change(1, right)]
}

// Changes from elsewhere, which a move either carries on through or is ended by.

// Vocal is alone or linked with Echo, and Bass is linked with Keys. A move of Vocal began out of
// place, at position 50 and value 10, and has reached position 70 and value 46.
fn mid_move(with_echo: Bool) -> Desk {
  channels = [percent("Vocal", 50), percent("Echo", 60), percent("Bass", 30), percent("Keys", 40)]
  var desk = desk_with(2, channels)
  if with_echo { _ = desk.handle(:link([0, 1])) }
  _ = play(edit desk, [:link([2, 3]), :touch(0), :move(0, 50), :set(0, 10), :move(0, 70)])
  expect desk.value(0) == 46
  desk
}

// Vocal's value once its fader is back at 50. That's 10 if the move went on, and 33 if it didn't.
fn value_on_return(edit desk: Desk) -> Int {
  _ = desk.handle(:move(0, 50))
  desk.value(0) else panic("no channel")
}

test "a move goes on through whatever happens to other channels" {
  with_echo = each(false, true)
  echo = if with_echo { 56 } else { 60 }
  var desk = mid_move(with_echo)
  _ = desk.handle(each(Event.set(2, 35), :recall([46, echo, 0, 5]), :link([3, 2]), :unlink(2)))
  expect value_on_return(edit desk) == 10
}

test "a move goes on through an echo, a second touch, and whatever the surface does" {
  var desk = mid_move(each(false, true))
  _ = desk.handle(each(Event.set(0, 46), :touch(0), :touch(1), :next_page, :pin(0, 2), :refresh))
  expect value_on_return(edit desk) == 10
}

test "a move goes on when its partner is echoed or leaves" {
  var desk = mid_move(true)
  _ = desk.handle(each(Event.set(1, 56), :unlink(1), :link([1, 2])))
  expect value_on_return(edit desk) == 10
}

test "a move goes on when only its partner's value is changed, or it's left the same partners" {
  var linked = mid_move(true), alone = mid_move(false)
  _ = linked.handle(
    each(Event.link([0, 1]), :link([1, 0, 1]), :recall([46, 0, 30, 40]), :trim(1, 0))
  )
  _ = alone.handle(each(Event.link([0]), :unlink(0)))
  expect value_on_return(edit linked) == 10 and value_on_return(edit alone) == 10
}

test "a move ends when its channel is given other partners" {
  var desk = mid_move(true)
  _ = desk.handle(each(Event.link([2, 0]), :link([0, 1, 2]), :link([0, 0]), :unlink(0)))
  expect value_on_return(edit desk) == 33
}

// Right is 40 beyond its top when its move begins, and each step down is worth 1.4.
fn beyond_top() -> Desk {
  var desk = desk_with(2, [percent("Left", 50), percent("Right", 90)])
  _ = play(edit desk, [:link([0, 1]), :set(0, 100), :touch(1), :move(1, 99), :move(1, 90)])
  expect desk.value(0) == 86 and desk.value(1) == 100
  desk
}

test "a move ends if its channel is then another distance beyond a limit" {
  (event, value) = each((Event.trim(0, 80), 70), (:recall([80, 100]), 56), (:trim(0, 20), 67))
  var desk = beyond_top()
  _ = desk.handle(event)
  expect slide(edit desk, 1, [50]) == [value]
}

test "so it does if it would then have begun with its whole link beyond one" {
  (left, expected) = each((30, [98, 100]), (31, [82, 100]))
  var desk = beyond_top()
  _ = play(edit desk, [:move(1, 50), :trim(0, left)])
  expect slide(edit desk, 1, [70, 100]) == expected
}

test "a move ends when its channel is removed, though it had no partners to lose" {
  var desk = mid_move(false)
  expect play(edit desk, [:remove(0), :move(0, 50)]).changes == []
}

type Effect = trims | scenes | links

test "a slow fade isn't lost while the engine keeps changing its partner, or resending their link" {
  effect = each(Effect.all)
  var desk = desk_with(4, [lamp(255), lamp(50)], top: 1023)
  _ = play(edit desk, [:link([0, 1]), :touch(0)])
  for position in reverse 0..1023 {
    (own, partner) = (slide(edit desk, 0, [position])[0], 51 - position % 2)
    _ = desk.handle(match effect {
      :trims => :trim(1, partner)
      :scenes => :recall([own, partner])
      :links => :link([0, 1])
    })

    if position == 512 { expect desk.value(0) == 128 }
  }

  expect desk.value(0) == 0
}

test "a move goes on through a trim of its partner, which follows from its new value" {
  var desk = desk_with(4, [percent("Left", 50), percent("Right", 60)])
  _ = play(edit desk, [:link([0, 1]), :touch(0), :set(0, 20), :move(0, 51), :move(0, 75)])
  expect desk.value(0) == 60 and desk.value(1) == 70
  _ = play(edit desk, [:trim(1, 45), :move(0, 50)])
  expect desk.value(0) == 20 and desk.value(1) == 5
}

test "a move carries on from the new value, when its channel or a partner is trimmed" {
  var desk = desk_at([50, 60], [0, 1])
  _ = play(edit desk, [:touch(0), :move(0, 51), :move(0, 70), :trim(1, 40)])
  expect desk.handle(:move(0, 71)).changes == [change(0, 71), change(1, 41)]
  expect desk.handle(:trim(0, 20)) == Update {}
  expect desk.handle(:move(0, 72)).changes == [change(0, 22), change(1, 43)]
}

test "a trim to the present value, or outside the link, leaves a move alone" {
  var desk = desk_at([50, 60, 70], [0, 1])
  _ = play(edit desk, [:touch(0), :move(0, 10), :move(0, 30)])
  expect values(desk) == [61, 71, 70]
  _ = play(edit desk, [each(Event.trim(0, 61), :trim(1, 71), :trim(2, 0)), :move(0, 10)])
  expect desk.value(0) == 50 and desk.value(1) == 60
}

// The desk that gets these events has five channels. 0 to 3 may be in the link, whose hand is on 0.
const channel_count = 5

fn random_aside(edit rng: Rng, desk: Desk, linked: [Int], high: Int) -> Event {
  match rng.below(5) {
    0..=1 => :trim(1 + rng.below(channel_count - 1), rng.below(high + 1))
    2 => :recall(List.filled_by(channel_count, n => {
      if n == 0 or rng.below(2) == 0 { values(desk)[n] } else { rng.below(high + 1) }
    }))
    3 if linked.size == 1 => :unlink(0)
    else => {
      var named = linked + [linked[rng.below(linked.size)]]
      rng.shuffle(edit named)
      :link(named)
    }
  }
}

// Plays the same hand on two desks. One also gets a stream of events that leave the held channel
// its value and its partners, and that mustn't make any difference to that channel.
//
// The held channel is never pushed beyond a limit here, since only its own hand and sets move it.
test "a held channel gets the same values, whatever is done to its partners" (seed: u64) {
  var rng = random.new(seed)
  (top, high) = ([12, 100, 1023][rng.below(3)], [3, 100, 255][rng.below(3)])
  channels = List.filled_by(channel_count, _ => {
    Channel { label: "Lamp", low: 0, high, value: rng.below(high + 1) }
  })

  linked = List.filled_by(1 + rng.below(4), n => n)
  var quiet = Desk.new(Surface { faders: 1, top }, channels)
  var position = quiet.handle(:refresh).motors[0].position
  _ = play(edit quiet, [:link(linked), :touch(0)])

  var busy = copy quiet
  for _ in 0..200 {
    position = if rng.below(8) == 0 { rng.below(top + 1) } else { position + rng.below(5) - 2 }
    position = position.clamp(0, top)
    event: Event = if rng.below(30) == 0 {
      :set(0, rng.below(high + 1))
    } else {
      :move(0, position)
    }

    _ = quiet.handle(event)
    _ = busy.handle(event)
    _ = busy.handle(random_aside(edit rng, busy, linked, high))
    expect (event, busy.value(0)) == (event, quiet.value(0))
  }
}
