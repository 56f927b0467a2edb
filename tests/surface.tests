// The motor commands and labels that keep the hardware up to date.

import faders { Channel, Desk, Label, Surface, Update }
import ./helpers { desk_with, motor, numbered, percent, play }

test "the first update positions and labels every fader, and parks the spare ones" {
  vocal = Channel { label: "Vocal", low: -9000, high: 1000, value: 0 }
  var desk = Desk.new(Surface { faders: 2, top: 1023 }, [vocal])
  update = desk.handle(:refresh)
  expect update.changes == [] and update.motors == [motor(0, 921), motor(1, 0)]
  expect update.labels
    == [Label { fader: 0, channel: 0, text: "Vocal" }, Label { fader: 1, channel: none, text: "" }]
}

test "a change made elsewhere drives the motor, whose travel is ignored" {
  var desk = desk_with(2, numbered(2))
  expect desk.handle(:set(0, 90)) == Update { motors: [motor(0, 90)] }
  for position in [20, 55, 93, 89] { expect desk.handle(:move(0, position)) == Update {} }
  expect desk.value(0) == 90
}

test "a refresh sends every label again, and every free fader's position" {
  var desk = desk_with(3, [percent("Vocal", 50), percent("Bass", 30)])
  expect play(edit desk, [:touch(1), :refresh]) == Update {
    motors: [motor(0, 50), motor(2, 0)],
    labels: [
      Label { fader: 0, channel: 0, text: "Vocal" },
      Label { fader: 1, channel: 1, text: "Bass" },
      Label { fader: 2, channel: none, text: "" },
    ],
  }
}

test "a new name is shown at once, even on a held fader" {
  var desk = desk_with(1, numbered(2))
  update = play(edit desk, [:touch(0), :rename(0, "Voix")])
  expect update == Update { labels: [Label { fader: 0, channel: 0, text: "Voix" }] }
  expect desk.handle(:rename(1, "Hidden")) == Update {}
  expect desk.handle(:rename(2, "")) fails :no_such_channel(2)
}
