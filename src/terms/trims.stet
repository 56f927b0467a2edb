// The terms of the claims on trims.

part of faders

spec fn Desk.keeps_other_values(self, before: Desk, trimmed: Int) -> Bool {
  every channel: Int {
    channel == trimmed or @value(channel) == before.value(channel)
  }
}

// Whether the event is a trim that changes this channel's value.
spec fn Desk.is_trimmed(self, event: Event, channel: Int) -> Bool {
  event is :trim(named, value) and named == channel and @value(channel) != value
}

// Whether the event is a trim that changes a value in this channel's link.
spec fn Desk.is_link_trimmed(self, event: Event, channel: Int) -> Bool {
  event is :trim(named, value) and @are_linked(named, channel) and @value(named) != value
}

// Whether the event is a trim in this channel's link that leaves no room for what a limit is
// hiding.
pub spec fn Desk.is_trimmed_too_far(self, event: Event, channel: Int) -> Bool {
  event is :trim(named, value)
    and @are_linked(named, channel)
    and not @mix.has_room_for(named, value)
}
