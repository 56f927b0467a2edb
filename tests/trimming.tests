// A trim changes one channel, and leaves it in its link.

import faders { Event, Update }
import ./helpers { change, desk_at, desk_with, motor, play, shown, values }

test "a trim moves only its own fader, and the pair then moves with its new balance" {
  var desk = desk_at([50, 60], [0, 1])
  expect desk.handle(:trim(1, 55)) == Update { motors: [motor(1, 55)] }
  expect desk.are_linked(0, 1)
  _ = play(edit desk, [:touch(0), :move(0, 51), :move(0, 70)])
  expect values(desk) == [70, 75]
}

test "a set still moves the partners, from where a trim left them" {
  var desk = desk_at([20, 40, 60], [0, 1, 2])
  _ = desk.handle(:trim(0, 50))
  expect values(desk) == [50, 40, 60]
  expect desk.handle(:set(1, 30)).changes == [change(0, 40), change(2, 50)]
}

test "a cue's levels can be given one channel at a time" {
  var desk = desk_at([50, 60], [0, 1])
  expect desk.handle(:trim(0, 20)).changes == [] and desk.handle(:trim(1, 80)).changes == []
  expect values(desk) == [20, 80]
  _ = play(edit desk, [:touch(1), :move(1, 79), :move(1, 70)])
  expect values(desk) == [10, 70]
}

test "a trim reaches a held channel, and its motor waits for the release" {
  var desk = desk_at([50], [])
  expect play(edit desk, [:touch(0), :trim(0, 80)]) == Update {} and desk.value(0) == 80
  expect desk.handle(:release(0)) == Update { motors: [motor(0, 80)] }
}

test "a trim of a channel on another page sends nothing until it's shown" {
  var desk = desk_at([50, 50, 50, 50, 50, 50], [0, 5])
  expect desk.handle(:trim(5, 30)) == Update {} and desk.value(0) == 50
  expect desk.handle(:next_page).motors == [motor(0, 50), motor(1, 30), motor(2, 0), motor(3, 0)]
  expect shown(desk, 4) == "4 5 - -"
}

test "a trim is refused as a set is, and one to the present value sends nothing" {
  var desk = desk_at([50, 60, 70], [0, 1])
  _ = desk.handle(:remove(2))
  expect desk.handle(:trim(1, 101)) fails :value_out_of_range(1, 101)
  expect desk.handle(:trim(1, -1)) fails :value_out_of_range(1, -1)
  for channel in [2, 3, -1] {
    expect desk.handle(:trim(channel, 10)) fails :no_such_channel(channel)
  }

  expect desk.handle(:trim(1, 60)) == Update {} and values(desk) == [50, 60]
}

test "the partners of a trimmed channel keep the balance that a limit is hiding" {
  var desk = desk_at([50, 70, 60], [0, 1, 2])
  _ = desk.handle(:set(0, 100))
  expect desk.handle(:trim(2, 95)) == Update { motors: [motor(2, 95)] }
  _ = desk.handle(:set(0, 50))
  expect values(desk) == [50, 70, 45]
}

test "a partner stays as far beyond its limit as it was" {
  var desk = desk_at([50, 70], [0, 1])
  _ = play(edit desk, [:set(0, 100), :trim(0, 90), :set(0, 40)])
  expect values(desk) == [40, 70]
}

test "a channel that's beyond a limit moves from its new value, unless that's the same" {
  var desk = desk_at([50, 70], [0, 1])
  _ = play(edit desk, [:set(0, 100), :trim(1, 100), :set(0, 50)])
  expect values(desk) == [50, 70]
  _ = play(edit desk, [:set(0, 100), :trim(1, 99), :set(0, 50)])
  expect values(desk) == [50, 49]
}

test "a trim that's undone at a limit doesn't bring back the balance" {
  var desk = desk_at([50, 70], [0, 1])
  _ = play(edit desk, [:set(0, 100), :trim(1, 99), :trim(1, 100), :set(0, 50)])
  expect values(desk) == [50, 50]
}

test "a faded pair takes any trim, and neither fader then has dead travel" {
  var desk = desk_at([50, 70], [0, 1])
  expect play(edit desk, [:set(1, 0), :trim(1, 100)]) == Update { motors: [motor(1, 100)] }
  expect play(edit desk, [:touch(0), :move(0, 1)]).changes == [change(0, 1)]
}

test "partners that are all beyond a limit are brought back only as far as it takes" {
  var desk = desk_at([90, 80, 0], [0, 1, 2])
  _ = play(edit desk, [:set(2, 100), :trim(2, 30)])
  expect values(desk) == [100, 100, 30]
  _ = desk.handle(:set(2, 0))
  expect values(desk) == [100, 90, 0]
}

test "a cue can bring up three linked lamps that were faded out" {
  var desk = desk_at([50, 70, 60], [0, 1, 2])
  _ = desk.handle(:set(1, 0))
  expect values(desk) == [0, 0, 0]
  for lamp in 0..3 {
    expect desk.handle(:trim(lamp, 100)) == Update { motors: [motor(lamp, 100)] }
  }

  _ = desk.handle(:set(0, 50))
  expect values(desk) == [50, 50, 50]
}

test "a trim that leaves no room for what's hidden gives the link the differences that show" {
  var faded = desk_at([50, 70, 60], [0, 1, 2])
  _ = play(edit faded, [:set(1, 0), :trim(0, 91), :set(1, 20)])
  expect values(faded) == [100, 20, 20]

  var raised = desk_at([95, 50, 40], [0, 1, 2])
  _ = play(edit raised, [:set(1, 60), :trim(2, 0)])
  expect values(raised) == [100, 60, 0]
  _ = raised.handle(:set(1, 50))
  expect values(raised) == [90, 50, 0]
}

test "so does one at the top" {
  var desk = desk_at([50, 70, 60], [0, 1, 2])
  (value, last) = each((20, [50, 70, 0]), (19, [50, 50, 0]))
  _ = play(edit desk, [:set(0, 100), :trim(2, value), :set(0, 50)])
  expect values(desk) == last
}

test "a trim that only just fits keeps what's hidden" {
  var desk = desk_at([50, 70, 60], [0, 1, 2])
  _ = play(edit desk, [:set(1, 0), :trim(0, 90), :set(1, 10)])
  expect values(desk) == [100, 10, 0]
  _ = desk.handle(:set(1, 20))
  expect values(desk) == [100, 20, 10]
}

test "trims work at the ends of the widest range" {
  (low, high) = (-(1 << 31), (1 << 31) - 1)
  wide = faders.Channel { label: "Wide", low, high, value: low }
  var desk = desk_with(2, [wide, faders.Channel { ..wide, value: high }])
  _ = play(edit desk, [:link([0, 1]), :set(0, high), :trim(0, low), :set(0, high)])
  expect values(desk) == [high, high]
  _ = play(edit desk, [:trim(1, low), :set(1, high), :set(1, low)])
  expect values(desk) == [high, low]
}

// The third channel pushes the pair 90 and 80 beyond their tops, which then count as 10 and 0.
test "a trim doesn't bring to light how far a channel that has left pushed the link" {
  var desk = desk_at([90, 80, 0], [0, 1, 2])
  _ = play(edit desk, [:set(2, 100), each(Event.unlink(2), :remove(2))])

  var other = copy desk
  expect play(edit desk, [:trim(0, 95), :set(0, 50)]).changes == [change(1, 55)]
  expect play(edit other, [:trim(1, 95), :set(1, 50)]).changes == [change(0, 65)]
}

type Percent = Int where 0 <= it <= 100
type Step = touch | release | move(Percent) | change(Percent)

// The channel starts beyond its limit, where a partner pushed it and left it.
test "on a channel that isn't linked, a trim is the same as a set" (steps: List<Step>) {
  var trimmed = desk_at([70, 50], [0, 1])
  _ = play(edit trimmed, [:set(1, 100), :unlink(1)])
  var set = copy trimmed
  for step in steps {
    event: Event = match step {
      :touch => :touch(0)
      :release => :release(0)
      :move(position) => :move(0, position)
      :change(value) => :set(0, value)
    }

    twin: Event = if event is :set(channel, value) { :trim(channel, value) } else { event }
    expect trimmed.handle(twin) == set.handle(event) and values(trimmed) == values(set)
  }
}
