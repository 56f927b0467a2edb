// The terms of the claims on refusals.

part of faders

spec fn Desk.accepts(self, event: Event) -> Bool {
  match event {
    :touch(fader) | :release(fader) | :unpin(fader) => 0 <= fader < @faders.size
    :move(fader, position) => 0 <= fader < @faders.size and 0 <= position <= @top
    :set(channel, value) | :trim(channel, value) => @allows(channel, value)
    :recall(values) => @allows_scene(values)
    :rename(channel, _) | :unlink(channel) | :remove(channel) => @has_channel(channel)
    :go_to_page(page) => 0 <= page < @page_count()
    :pin(fader, channel) => 0 <= fader < @faders.size and @has_channel(channel)
    :spill(group) => @has_channel(group) and not @mix.strips[group].members.is_empty()
    :link(channels) => @mix.can_link(channels)
    :regroup(channel, members) => @has_channel(channel) and @mix.has_all(members)
    :add(channel, before) => @mix.can_add(channel)
      and if before is some(named) { @has_channel(named) }
    :next_page | :previous_page | :close_spill | :refresh => true
  }
}

pub spec fn Desk.has_fader(self, fader: Int) -> Bool { 0 <= fader < @faders.size }

spec fn Desk.allows(self, channel: Int, value: Int) -> Bool {
  @has_channel(channel) and @mix.strips[channel].low <= value <= @mix.strips[channel].high
}

spec fn Desk.allows_scene(self, values: [Int]) -> Bool {
  values.size == @mix.strips.size
    and every channel, value in values { @allows(channel, value) or not @has_channel(channel) }
}

// Whether these channels exist, and any two that are linked differ by just what their values show.
spec fn Desk.hides_nothing(self, channels: [Int]) -> Bool {
  @mix.has_all(channels) and every a in channels {
    every b in channels {
      if @are_linked(a, b) {
        @difference(a, b) == @mix.strips[a].value() - @mix.strips[b].value()
      }
    }
  }
}
