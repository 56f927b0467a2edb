// The terms of the claims on values: which events change them, and what's reported.

part of faders

spec fn Desk.may_change_values(self, event: Event) -> Bool {
  match event {
    :move(fader, _) => @is_held(fader)
    :set(_, _) | :trim(_, _) | :recall(_) => true
    else => false
  }
}

// Whether each channel has the value that it had, apart from one that was added or removed.
spec fn Desk.keeps_values(self, before: Desk, event: Event) -> Bool {
  every channel: Int {
    @value(channel) == before.value(channel) or before.adds_or_removes(event, channel)
  }
}

// Whether each change is to the channel that the event moves, or to one that's linked with it.
spec fn Desk.reaches_only_link(self, event: Event, update: Update) -> Bool {
  every change in update.changes {
    @channel_moved_by(event) is some(moved) and @are_linked(moved, change.channel)
  }
}

spec fn Desk.channel_moved_by(self, event: Event) -> Int? {
  match event {
    :move(fader, _) => @channel_on(fader)
    :set(channel, _) => channel
    else => none
  }
}

spec fn Desk.shows_scene(self, values: [Int]) -> Bool {
  every channel, value in values { @value(channel) == value or not @has_channel(channel) }
}

// Whether each change gives a channel's new value, which the caller didn't supply.
spec fn Desk.reports_only_changes(self, before: Desk, event: Event, update: Update) -> Bool {
  every change in update.changes {
    @value(change.channel) == change.value
      and before.value(change.channel) != change.value
      and not supplies(event, change.channel)
  }
}

// Whether there's a change for each new value that the caller didn't supply.
spec fn Desk.reports_every_change(self, before: Desk, event: Event, update: Update) -> Bool {
  every channel in 0..@mix.strips.size {
    @value(channel) == before.value(channel)
      or supplies(event, channel)
      or before.adds_or_removes(event, channel)
      or update.changes.any(change => change.channel == channel)
  }
}

spec fn supplies(event: Event, channel: Int) -> Bool {
  event is :recall(_) or (event is :set(named, _) | :trim(named, _) and named == channel)
}

// The value that a channel would have if it had no limits.
spec fn Desk.level(self, channel: Int) -> Int? { (try @mix.strips.get(channel)).level() }
