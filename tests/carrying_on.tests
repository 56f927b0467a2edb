// Plays the same hands on two desks. One also gets a stream of events that leave the held channel
// its value and its partners, and that mustn't make any difference to that channel.

import faders { Channel, Desk, Event, Surface }
import random { Rng }
import ./helpers { play, values }

// Channels 0 to 3 may be in the link, whose hand is on 0. Channel 4 never is.
const channel_count = 5

fn random_aside(edit rng: Rng, desk: Desk, linked: [Int], high: Int) -> Event {
  match rng.below(5) {
    0..=1 => :trim(1 + rng.below(channel_count - 1), rng.below(high + 1))
    2 => :recall(List.filled_by(channel_count, n => {
      if n == 0 or rng.below(2) == 0 { values(desk)[n] } else { rng.below(high + 1) }
    }))
    3 if linked.size == 1 => :unlink(0)
    else => {
      var named = linked + [linked[rng.below(linked.size)]]
      rng.shuffle(edit named)
      :link(named)
    }
  }
}

// The held channel is never pushed beyond a limit here, since only its own hand and sets move it.
test "a held channel gets the same values, whatever is done to its partners" (seed: u64) {
  var rng = random.new(seed)
  (top, high) = ([12, 100, 1023][rng.below(3)], [3, 100, 255][rng.below(3)])
  channels = List.filled_by(channel_count, _ => {
    Channel { label: "Lamp", low: 0, high, value: rng.below(high + 1) }
  })

  linked = List.filled_by(1 + rng.below(4), n => n)
  var quiet = Desk.new(Surface { faders: 1, top }, channels)
  var position = quiet.handle(:refresh).motors[0].position
  _ = play(edit quiet, [:link(linked), :touch(0)])

  var busy = copy quiet
  for _ in 0..200 {
    position = if rng.below(8) == 0 { rng.below(top + 1) } else { position + rng.below(5) - 2 }
    position = position.clamp(0, top)
    event: Event = if rng.below(30) == 0 {
      :set(0, rng.below(high + 1))
    } else {
      :move(0, position)
    }

    _ = quiet.handle(event)
    _ = busy.handle(event)
    _ = busy.handle(random_aside(edit rng, busy, linked, high))
    expect (event, busy.value(0)) == (event, quiet.value(0))
  }
}
