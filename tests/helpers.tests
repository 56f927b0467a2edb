import faders { Change, Channel, Desk, Event, Motor, Surface, Update }

// A channel whose values are the same numbers as the test desks' positions.
pub fn percent(label: Str, value: Int) -> Channel { Channel { label, low: 0, high: 100, value } }

// Channel n is called "Ch n", and starts at n.
pub fn numbered(count: Int) -> List<Channel> { List.filled_by(count, n => percent("Ch {n}", n)) }

// A desk that has already sent its first update.
pub fn desk_with(fader_count: Int, channels: [Channel]) -> Desk {
  var desk = Desk.new(Surface { faders: fader_count, top: 100 }, channels)
  _ = desk.handle(:refresh)
  desk
}

// Handles several events, and returns the last one's update.
pub fn play(edit desk: Desk, events: [Event]) -> Update {
  var update = Update {}
  for event in events { update = desk.handle(event) }
  update
}

pub fn change(channel: Int, value: Int) -> Change { Change { channel, value } }

pub fn motor(fader: Int, position: Int) -> Motor { Motor { fader, position } }

// The channel on each of the first faders, as in "4 5 -".
pub fn shown(desk: Desk, fader_count: Int) -> Text {
  List
    .filled_by(fader_count, fader => {
      if desk.channel_on(fader) is some(channel) { "{channel}" } else { "-" }
    })
    .join(" ")
}
