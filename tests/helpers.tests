import faders { Change, Channel, Desk, Event, Motor, Surface, Update }

// A channel whose values are the same numbers as the test desks' positions.
pub fn percent(label: Str, value: Int) -> Channel { Channel { label, low: 0, high: 100, value } }

// A channel from 0 to 255.
pub fn lamp(value: Int) -> Channel { Channel { label: "Lamp", low: 0, high: 255, value } }

// Channel n is called "Ch n", and starts at n.
pub fn numbered(count: Int) -> List<Channel> { List.filled_by(count, n => percent("Ch {n}", n)) }

// Channel n is called "Ch n", and they start at 5, 10, 15 and so on.
pub fn by_fives(count: Int) -> List<Channel> {
  List.filled_by(count, n => percent("Ch {n}", 5 * (n + 1)))
}

// A desk that has already sent its first update.
pub fn desk_with(fader_count: Int, channels: [Channel], top: Int = 100) -> Desk {
  var desk = Desk.new(Surface { faders: fader_count, top }, channels)
  _ = desk.handle(:refresh)
  desk
}

// Four faders, and channels at these values, of which some may be linked.
pub fn desk_at(first_values: [Int], linked: [Int] = []) -> Desk {
  var desk = desk_with(4, first_values.map(value => percent("Ch", value)))
  _ = desk.handle(:link(linked))
  desk
}

// The value of each channel that exists, in the order of their numbers.
pub fn values(desk: Desk) -> List<Int> {
  List.filled_by(desk.next_channel(), n => n).filter_map(n => desk.value(n))
}

// Handles several events, and returns the last one's update.
pub fn play(edit desk: Desk, events: [Event]) -> Update {
  var update = Update {}
  for event in events { update = desk.handle(event) }
  update
}

// Reports each of these positions in turn, and returns the value that each gave the fader's
// channel.
pub fn slide(edit desk: Desk, fader: Int, positions: [Int]) -> List<Int> {
  channel = desk.channel_on(fader) else panic("no channel")
  positions.map(position => {
    _ = desk.handle(:move(fader, position))
    desk.value(channel) else panic("no channel")
  })
}

// Takes a free fader that's in place on a channel that isn't linked, and slides it a step at a time
// to each end, and back again if it started at the other. The value has to stay with it, to the
// nearest step and value, and reach each end.
pub fn check_slides(original: Desk, fader: Int, start: Int, top: Int, low: Int, high: Int) {
  for far in [0, top] {
    if start == far { continue }
    var desk = copy original, position = start
    channel = desk.channel_on(fader) else panic("no channel")
    _ = desk.handle(:touch(fader))
    for end in [far, start] {
      if 0 < end < top { continue }
      while position != end {
        position += (end - position).sign()
        _ = desk.handle(:move(fader, position))
        value = desk.value(channel) else panic("no channel")
        expect 2 * ((value - low) * top - position * (high - low)).abs() <= high - low + top
      }

      expect desk.value(channel) == if end == 0 { low } else { high }
    }
  }
}

pub fn change(channel: Int, value: Int) -> Change { Change { channel, value } }

pub fn motor(fader: Int, position: Int) -> Motor { Motor { fader, position } }

// The channel on each of the first faders, as in "4 5 -".
pub fn shown(desk: Desk, fader_count: Int) -> Text {
  List
    .filled_by(fader_count, fader => {
      if desk.channel_on(fader) is some(channel) { "{channel}" } else { "-" }
    })
    .join(" ")
}
