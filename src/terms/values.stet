// The terms of the claims on values: which events change them, and what's reported.

part of faders

spec fn Desk.may_change_values(self, event: Event) -> Bool {
  match event {
    :move(fader, _) => @is_held(fader)
    :set(_, _) | :trim(_, _) | :recall(_) => true
    else => false
  }
}

spec fn Desk.channel_moved_by(self, event: Event) -> Int? {
  match event {
    :move(fader, _) => @channel_on(fader)
    :set(channel, _) => channel
    else => none
  }
}

spec fn supplies(event: Event, channel: Int) -> Bool {
  event is :recall(_) or (event is :set(named, _) | :trim(named, _) and named == channel)
}
