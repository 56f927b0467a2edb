// The terms of the claims on channels and groups.

part of faders

pub spec fn Desk.has_channel(self, channel: Int) -> Bool {
  @mix.strips.get(channel) is some(strip) and not strip.is_removed
}

spec fn Desk.adds_or_removes(self, event: Event, channel: Int) -> Bool {
  (event is :add(_, _) and channel == @mix.strips.size) or event == :remove(channel)
}

spec fn Desk.keeps_range(self, before: Desk, channel: Int) -> Bool {
  @mix.strips.get(channel) is some(now)
    and before.mix.strips.get(channel) is some(was)
    and now.low == was.low
    and now.high == was.high
}

pub spec fn Desk.has_surface_of(self, other: Desk) -> Bool {
  @top == other.top and @trust_motors == other.trust_motors and @faders.size == other.faders.size
}
