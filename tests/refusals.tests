// What a refusal says, as text.

import faders { Desk, Event }
import ./helpers { desk_at, play }

fn refusal(edit desk: Desk, event: Event) -> Text? {
  _ = desk.handle(event) catch problem { return "{problem}" }
  none
}

test "a refusal names what's wrong" {
  var desk = desk_at([50, 70, 19])
  expect refusal(edit desk, :touch(4)) == "there is no fader 4"
  expect refusal(edit desk, :spill(0)) == "channel 0 has no members to open"
  expect refusal(edit desk, :recall([1, 2])) == "a scene needs 3 values, but has 2"
  expect refusal(edit desk, :move(0, 101)) == "101 is outside the travel of fader 0"

  _ = play(edit desk, [:link([0, 1]), :set(0, 100)])
  expect refusal(edit desk, :link([0, 1, 2]))
    == "channel 1 would be too far above channel 2 for both to be in range"
}
