// A short sound check on four faders and ten channels. It prints what a real program would send to
// its hardware and its engine.

import faders { Channel, Desk, Event, Surface }

// Levels are in tenths of a decibel, from -90 dB to +10 dB.
fn input(label: Str, value: faders.Value) -> Channel {
  Channel { label, low: -900, high: 100, value }
}

const channels: List<Channel> = [
  input("Vocal", 0),
  input("Guitar", -60),
  input("Keys L", -100),
  input("Keys R", -70),
  input("Kick", -30),
  input("Snare", -50),
  input("Hat", -150),
  input("Bass", -40),
  Channel { ..input("Drums", 0), members: [4, 5, 6] },
  input("Reverb", -200),
]

fn play(edit desk: Desk, story: Str, events: [Event]) {
  Console.print(story)
  for event in events {
    update = desk.handle(event)
    for change in update.changes {
      Console.print(
        "  engine  {channels[change.channel].label} = {(F64(change.value) / 10.0).to_fixed(1)} dB"
      )
    }

    for motor in update.motors { Console.print("  motor {motor.fader} to {motor.position}") }
    for label in update.labels { Console.print("  label {label.fader} \"{label.text}\"") }
  }
}

fn main() {
  var desk = Desk.new(Surface { faders: 4, top: 1000 }, channels)
  play(edit desk, "Switch on.", [:refresh])

  play(edit desk, "Link the keys, and push the left to the top.", [
    :link([2, 3]),
    :touch(2),
    :move(2, 801),
    :move(2, 1000),
  ])
  play(edit desk, "Bring it back. They are 3 dB apart again.", [:move(2, 800), :release(2)])

  play(edit desk, "Hold the guitar, and turn the page.", [:touch(1), :move(1, 840), :next_page])
  play(edit desk, "The motors report their travel, which is ignored.", [
    :move(0, 885),
    :move(2, 770),
  ])
  play(edit desk, "The held fader is still the guitar.", [:move(1, 860)])
  play(edit desk, "Let go, and it joins the new page.", [:release(1)])

  play(edit desk, "Pin the drums' master to the last fader.", [:pin(fader: 3, channel: 8)])
  play(edit desk, "Go to the first page.", [:go_to_page(0)])
  play(edit desk, "Open the drums.", [:spill(8)])
  play(edit desk, "Someone lowers the snare from a tablet.", [:set(5, -120)])
}
