// The terms of the claims on moves: when one begins, what it counts from, and when it ends.

part of faders

// Whether a report is the first movement of a hand that nobody else is leading.
pub spec fn Desk.begins_move(self, fader: Int, position: Int) -> Bool {
  @faders.get(fader) is some(found)
    and found.grip is :caught | :resting
    and found.channel is some(channel)
    and @has_channel(channel)
    and position != found.expected
    and not @is_surprised(fader, position)
    and not @is_led(channel)
}

// Whether some hand that isn't at an end of its travel has a move under way on this channel, or on
// one that's linked with it.
pub spec fn Desk.is_led(self, channel: Int) -> Bool {
  any fader in @faders {
    fader.grip is :moving(_)
      and fader.expected != 0
      and fader.expected != @top
      and fader.channel is some(held)
      and @are_linked(held, channel)
  }
}

// Whether the event is another hand's report, which begins a move in the link that this fader is
// moving.
pub spec fn Desk.takes_lead(self, event: Event, fader: Int) -> Bool {
  event is :move(other, position)
    and @begins_move(other, position)
    and @faders.get(fader) is some(found)
    and found.grip is :moving(_)
    and found.channel is some(held)
    and @channel_on(other) is some(channel)
    and @are_linked(held, channel)
}

// Whether a held fader's report has carried on, begun or re-anchored its move, or changed nothing.
spec fn Desk.follows_report(self, before: Desk, fader: Int, position: Int) -> Bool {
  was = before.faders.get(fader) else return false
  now = @faders.get(fader) else return false
  if was.grip is :moving(anchor) {
    if position != was.expected
        and anchor.is_out_of_place
        and @has_run_out(fader, anchor.position) {
      return @is_moving_from_here(fader)
    }

    return now.grip == was.grip
  }

  if before.begins_move(fader, position) {
    if not before.is_in_place(fader) and @has_run_out(fader, was.expected) {
      return @is_moving_from_here(fader)
    }

    return @is_moving_from(before, fader)
  }

  now.grip is :resting and identical(@mix, before.mix)
}

// Whether the held channel has its anchor's level, if this report took its fader back to the
// anchor.
spec fn Desk.returns_to_anchor(self, before: Desk, fader: Int, position: Int) -> Bool {
  was = before.faders.get(fader) else return false
  if was.grip is :moving(anchor) and position == anchor.position {
    @channel_on(fader) is some(held) and @level(held) == anchor.level
  }
}

// Whether no value has changed by more than the steps to this report allow.
spec fn Desk.is_in_proportion(self, before: Desk, fader: Int, position: Int) -> Bool {
  was = before.faders.get(fader) else return false
  if @channel_on(fader) is some(held) {
    @mix.is_within(before.mix, held, (position - was.expected).abs(), @top)
  }
}

// Whether the fader has a move under way that began from where it and its link's values were
// before, less any gap to the end of the range.
pub spec fn Desk.is_moving_from(self, before: Desk, fader: Int) -> Bool {
  before.faders.get(fader) is some(was) and @is_anchored_at(before, fader, was.expected)
}

// The same, for a fader that was at `start`.
spec fn Desk.is_anchored_at(self, before: Desk, fader: Int, start: Int) -> Bool {
  channel = before.channel_on(fader) else return false
  @faders.get(fader) is some(now)
    and now.channel == channel
    and now.grip is :moving(anchor)
    and anchor.position == start
    and anchor.is_out_of_place == not before.is_in_place_at(fader, start)
    and before.mix.has_values_at(channel, anchor.level + before.gap_at(fader, start))
}

// Whether the fader has a move under way that begins where it and its link's values are now.
spec fn Desk.is_moving_from_here(self, fader: Int) -> Bool {
  @is_moving_from(self, fader) and @gap_to_end(fader) == 0
}

// How far the fader's channel is above the end of its range that a move would begin from. It's 0
// unless the fader is in place at an end of its travel, and the value isn't quite at that end.
pub spec fn Desk.gap_to_end(self, fader: Int) -> Int {
  if @faders.get(fader) is some(found) { @gap_at(fader, found.expected) } else { 0 }
}

// The same, if the fader were at this position.
spec fn Desk.gap_at(self, fader: Int, position: Int) -> Int {
  channel = @channel_on(fader) else return 0
  strip = @mix.strips.get(channel) else return 0
  if not @is_in_place_at(fader, position) { return 0 }
  if position == 0 { return strip.value() - strip.low }
  if position == @top { strip.value() - strip.high } else { 0 }
}

// Whether the channel is at the matching end of its range, if this is an end of the travel.
pub spec fn Desk.matches_end(self, channel: Int, position: Int) -> Bool {
  @mix.strips.get(channel) is some(strip)
    and (position != 0 or strip.value() == strip.low)
    and (position != @top or strip.value() == strip.high)
}

// Whether the fader is below `start` with its channel at its low limit, or above it at the high.
pub spec fn Desk.has_run_out(self, fader: Int, start: Int) -> Bool {
  @faders.get(fader) is some(found)
    and found.channel is some(channel)
    and @mix.strips.get(channel) is some(strip)
    and ((found.expected < start and strip.value() == strip.low)
      or (found.expected > start and strip.value() == strip.high))
}

// Whether the fader has reported since its touch but not moved, and no hand has moved its channel.
pub spec fn Desk.is_resting_as(self, before: Desk, fader: Int, channel: Int) -> Bool {
  before.faders.get(fader) is some(was)
    and @expects(fader, was.expected)
    and @faders[fader].grip is :resting
    and @channel_on(fader) == channel
    and identical(@mix, before.mix)
    and not @is_led(channel)
}

pub spec fn is_report_or_release(event: Event, fader: Int) -> Bool {
  (event is :move(moved, _) and moved == fader) or event == :release(fader)
}

// Whether each held fader that didn't report or let go has the same grip, unless its move was
// ended.
spec fn Desk.keeps_other_grips(self, before: Desk, event: Event) -> Bool {
  @faders.size == before.faders.size and every fader, was in before.faders {
    if was.is_held() and not is_report_or_release(event, fader) {
      @faders[fader].grip == if before.ends_move(event, fader, @mix) { :resting } else { was.grip }
    }
  }
}

// Whether the fader has a move under way that this event ends, given the channels as they are after
// it.
spec fn Desk.ends_move(self, event: Event, fader: Int, after: Mix) -> Bool {
  found = @faders.get(fader) else return false
  :moving(anchor) = found.grip else return false
  held = found.channel else return false
  was = @mix.strips.get(held) else return false
  now = after.strips.get(held) else return false

  is_upset = now.level() != was.level() or after.is_stranded(held, anchor.level)
  match event {
    :move(_, _) => @takes_lead(event, fader)
    :set(channel, value) => @are_linked(channel, held) and @value(channel) != value
    :trim(_, _) => @is_link_trimmed(event, held) and is_upset
    :recall(_) => @is_recalled(event, held) and is_upset
    :remove(channel) if channel == held => true
    :link(_) | :unlink(_) if relinks(event, held) => is_upset
      or any n in 0..@mix.strips.size { relinks(event, n) != @are_linked(n, held) }
    :link(_) | :unlink(_) | :remove(_) => every n in 0..@mix.strips.size {
      relinks(event, n) or not @are_linked(n, held) or @is_beyond_limit(n, anchor.level - was.base)
    }
    else => false
  }
}

spec fn Desk.is_beyond_limit(self, channel: Int, shift: Int) -> Bool {
  @mix.strips.get(channel) is some(strip) and not strip.low <= strip.base + shift <= strip.high
}

// Whether the event ended the fader's move. It keeps its old name, which a caller's claims may use.
pub spec fn Desk.has_restarted_move(self, before: Desk, event: Event, fader: Int) -> Bool {
  before.ends_move(event, fader, @mix)
}

// Whether the faders are as they were, apart from the moves that the event ends.
spec fn Desk.has_moves_of(self, before: Desk, event: Event) -> Bool {
  @faders.size == before.faders.size and every fader, was in before.faders {
    identical(
      @faders[fader],
      if before.ends_move(event, fader, @mix) { Fader { ..was, grip: :resting } } else { was },
    )
  }
}
