// The terms that the desk's claims are written in. They are never compiled.

part of faders

spec fn Desk.may_change_values(self, event: Event) -> Bool {
  match event {
    :move(fader, _) => @is_held(fader)
    :set(_, _) | :trim(_, _) | :recall(_) => true
    else => false
  }
}

spec fn Desk.channel_moved_by(self, event: Event) -> Int? {
  match event {
    :move(fader, _) => @channel_on(fader)
    :set(channel, _) => channel
    else => none
  }
}

// Whether this is the first report of a hold, and too far off to be taken for the hand's move.
spec fn Desk.is_surprised(self, fader: Int, position: Int) -> Bool {
  not @trust_motors
    and @faders.get(fader) is some(found)
    and found.grip is :caught
    and @is_far_off(fader, position)
}

// Whether this is more than a hundredth of the travel from where the fader is expected.
pub spec fn Desk.is_far_off(self, fader: Int, position: Int) -> Bool {
  @faders.get(fader) is some(found) and (position - found.expected).abs() > (@top + 99) / 100
}

pub spec fn Desk.expects(self, fader: Int, position: Int) -> Bool {
  @faders.get(fader) is some(found) and found.expected == position
}

// Whether the fader has been touched, and is still waiting for its first report as it was before.
pub spec fn Desk.is_still_caught(self, before: Desk, fader: Int) -> Bool {
  before.faders.get(fader) is some(was)
    and @expects(fader, was.expected)
    and @faders[fader].grip is :caught
    and @has_surface_of(before)
}

pub spec fn Desk.has_surface_of(self, other: Desk) -> Bool {
  @top == other.top and @trust_motors == other.trust_motors and @faders.size == other.faders.size
}

pub spec fn is_report_or_release(event: Event, fader: Int) -> Bool {
  (event is :move(moved, _) and moved == fader) or event == :release(fader)
}

// Whether a report is the first movement of a hand that nobody else is leading.
pub spec fn Desk.begins_move(self, fader: Int, position: Int) -> Bool {
  @faders.get(fader) is some(found)
    and found.grip is :caught | :resting
    and found.channel is some(channel)
    and @has_channel(channel)
    and position != found.expected
    and not @is_surprised(fader, position)
    and not @is_led(channel)
}

// Whether some hand that isn't at an end of its travel has a move under way on this channel, or on
// one that's linked with it.
pub spec fn Desk.is_led(self, channel: Int) -> Bool {
  any fader in @faders {
    fader.grip is :moving(_)
      and fader.expected != 0
      and fader.expected != @top
      and fader.channel is some(held)
      and @are_linked(held, channel)
  }
}

// Whether the event is another hand's report, which begins a move in the link that this fader is
// moving.
pub spec fn Desk.takes_lead(self, event: Event, fader: Int) -> Bool {
  event is :move(other, position)
    and @begins_move(other, position)
    and @faders.get(fader) is some(found)
    and found.grip is :moving(_)
    and found.channel is some(held)
    and @channel_on(other) is some(channel)
    and @are_linked(held, channel)
}

pub spec fn Desk.is_alone(self, channel: Int) -> Bool {
  every n in 0..@mix.strips.size { n == channel or not @are_linked(n, channel) }
}

// How far the fader's channel is above the end of its range that a move would begin from. It's 0
// unless the fader is in place at an end of its travel, and the value isn't quite at that end.
pub spec fn Desk.gap_to_end(self, fader: Int) -> Int {
  channel = @channel_on(fader) else return 0
  strip = @mix.strips.get(channel) else return 0
  if not @is_in_place(fader) { return 0 }
  if @expects(fader, 0) { return strip.value() - strip.low }
  if @expects(fader, @top) { strip.value() - strip.high } else { 0 }
}

// Whether the fader has a move under way that began from where it and its link's values were
// before, less any gap to the end of the range.
pub spec fn Desk.is_moving_from(self, before: Desk, fader: Int) -> Bool {
  was = before.faders.get(fader) else return false
  channel = was.channel else return false
  @faders.get(fader) is some(now)
    and now.channel == channel
    and now.grip is :moving(anchor)
    and anchor.position == was.expected
    and anchor.is_out_of_place == not before.is_in_place(fader)
    and before.mix.has_values_at(channel, anchor.level + before.gap_to_end(fader))
}

// Whether the fader has reported since its touch but not moved, and no hand has moved its channel.
pub spec fn Desk.is_resting_as(self, before: Desk, fader: Int, channel: Int) -> Bool {
  before.faders.get(fader) is some(was)
    and @expects(fader, was.expected)
    and @faders[fader].grip is :resting
    and @channel_on(fader) == channel
    and identical(@mix, before.mix)
    and not @is_led(channel)
}

// Whether the fader is below `start` with its channel at its low limit, or above it at the high.
pub spec fn Desk.has_run_out(self, fader: Int, start: Int) -> Bool {
  @faders.get(fader) is some(found)
    and found.channel is some(channel)
    and @mix.strips.get(channel) is some(strip)
    and ((found.expected < start and strip.value() == strip.low)
      or (found.expected > start and strip.value() == strip.high))
}

// Whether the fader has a move under way that begins where it and its link's values are now.
spec fn Desk.is_moving_from_here(self, fader: Int) -> Bool {
  @is_moving_from(self, fader) and @gap_to_end(fader) == 0
}

spec fn Desk.follows_report(self, before: Desk, fader: Int, position: Int) -> Bool {
  was = before.faders.get(fader) else return false
  now = @faders.get(fader) else return false
  if was.grip is :moving(anchor) {
    if position != was.expected
        and anchor.is_out_of_place
        and @has_run_out(fader, anchor.position) {
      return @is_moving_from_here(fader)
    }

    return now.grip == was.grip
  }

  if before.begins_move(fader, position) {
    if not before.is_in_place(fader) and @has_run_out(fader, was.expected) {
      return @is_moving_from_here(fader)
    }

    return @is_moving_from(before, fader)
  }

  now.grip is :resting and identical(@mix, before.mix)
}

// Whether the fader has a move under way that this event ends, given the channels as they are after
// it.
spec fn Desk.ends_move(self, event: Event, fader: Int, after: Mix) -> Bool {
  found = @faders.get(fader) else return false
  :moving(anchor) = found.grip else return false
  held = found.channel else return false
  was = @mix.strips.get(held) else return false
  now = after.strips.get(held) else return false

  // The level is the value, and how far it is beyond a limit.
  is_upset = now.level() != was.level() or after.is_stranded(held, anchor.level)
  match event {
    :move(_, _) => @takes_lead(event, fader)
    :set(channel, value) => @are_linked(channel, held) and @value(channel) != value
    :trim(_, _) => @is_link_trimmed(event, held) and is_upset
    :recall(_) => @is_recalled(event, held) and is_upset
    :remove(channel) if channel == held => true
    :link(_) | :unlink(_) if relinks(event, held) => is_upset
      or any n in 0..@mix.strips.size { relinks(event, n) != @are_linked(n, held) }
    :link(_) | :unlink(_) | :remove(_) => every n in 0..@mix.strips.size {
      relinks(event, n) or not @are_linked(n, held) or @is_beyond_limit(n, anchor.level - was.base)
    }
    else => false
  }
}

// Whether the event ended the fader's move. It keeps its old name, which a caller's claims may use.
pub spec fn Desk.has_restarted_move(self, before: Desk, event: Event, fader: Int) -> Bool {
  before.ends_move(event, fader, @mix)
}

spec fn Desk.is_beyond_limit(self, channel: Int, shift: Int) -> Bool {
  @mix.strips.get(channel) is some(strip) and not strip.low <= strip.base + shift <= strip.high
}

// Whether the faders are as they were, apart from the moves that the event ends.
spec fn Desk.has_moves_of(self, before: Desk, event: Event) -> Bool {
  @faders.size == before.faders.size and every fader, was in before.faders {
    identical(
      @faders[fader],
      if before.ends_move(event, fader, @mix) { Fader { ..was, grip: :resting } } else { was },
    )
  }
}

spec fn Desk.accepts(self, event: Event) -> Bool {
  match event {
    :touch(fader) | :release(fader) | :unpin(fader) => 0 <= fader < @faders.size
    :move(fader, position) => 0 <= fader < @faders.size and 0 <= position <= @top
    :set(channel, value) | :trim(channel, value) => @allows(channel, value)
    :recall(values) => @allows_scene(values)
    :rename(channel, _) | :unlink(channel) | :remove(channel) => @has_channel(channel)
    :go_to_page(page) => 0 <= page < @page_count()
    :pin(fader, channel) => 0 <= fader < @faders.size and @has_channel(channel)
    :spill(group) => @has_channel(group) and not @mix.strips[group].members.is_empty()
    :link(channels) => @mix.can_link(channels)
    :regroup(channel, members) => @has_channel(channel) and @mix.has_all(members)
    :add(channel, before) => @mix.can_add(channel)
      and if before is some(named) { @has_channel(named) }
    :next_page | :previous_page | :close_spill | :refresh => true
  }
}

pub spec fn Desk.has_fader(self, fader: Int) -> Bool { 0 <= fader < @faders.size }

pub spec fn Desk.has_channel(self, channel: Int) -> Bool {
  @mix.strips.get(channel) is some(strip) and not strip.is_removed
}

spec fn Desk.allows(self, channel: Int, value: Int) -> Bool {
  @has_channel(channel) and @mix.strips[channel].low <= value <= @mix.strips[channel].high
}

spec fn Desk.allows_scene(self, values: [Int]) -> Bool {
  values.size == @mix.strips.size
    and every channel, value in values { @allows(channel, value) or not @has_channel(channel) }
}

spec fn supplies(event: Event, channel: Int) -> Bool {
  event is :recall(_) or (event is :set(named, _) | :trim(named, _) and named == channel)
}

spec fn Desk.adds_or_removes(self, event: Event, channel: Int) -> Bool {
  (event is :add(_, _) and channel == @mix.strips.size) or event == :remove(channel)
}

spec fn sets_differences(event: Event) -> Bool {
  event is :link(_) | :unlink(_) | :remove(_) | :recall(_) | :trim(_, _)
}

pub spec fn relinks(event: Event, channel: Int) -> Bool {
  (event is :link(channels) and channels.has(channel))
    or (event is :unlink(named) | :remove(named) and named == channel)
}

// Whether the event is a scene that changes a value in this channel's link.
pub spec fn Desk.is_recalled(self, event: Event, channel: Int) -> Bool {
  event is :recall(values) and @mix.is_changed_by(values, channel)
}

// Whether the event is a trim in this channel's link that leaves no room for what a limit is
// hiding.
pub spec fn Desk.is_trimmed_too_far(self, event: Event, channel: Int) -> Bool {
  event is :trim(named, value)
    and @are_linked(named, channel)
    and not @mix.has_room_for(named, value)
}

spec fn Desk.takes_shown_differences(self, event: Event, channel: Int) -> Bool {
  @is_recalled(event, channel) or @is_trimmed_too_far(event, channel)
}

// Whether the event is a trim that changes this channel's value.
spec fn Desk.is_trimmed(self, event: Event, channel: Int) -> Bool {
  event is :trim(named, value) and named == channel and @value(channel) != value
}

// Whether the event is a trim that changes a value in this channel's link.
spec fn Desk.is_link_trimmed(self, event: Event, channel: Int) -> Bool {
  event is :trim(named, value) and @are_linked(named, channel) and @value(named) != value
}

spec fn Desk.has_links_of(self, other: Desk) -> Bool {
  @mix.strips.size >= other.mix.strips.size and every channel, was in other.mix.strips {
    now = @mix.strips[channel]
    now.link == was.link and now.base == was.base and now.low == was.low and now.high == was.high
  }
}

spec fn Desk.has_holds_of(self, other: Desk) -> Bool {
  @faders.size == other.faders.size and every number, was in other.faders {
    @faders[number].is_held() == was.is_held() and @faders[number].channel == was.channel
  }
}

// Whether these channels exist, and any two that are linked differ by just what their values show.
spec fn Desk.hides_nothing(self, channels: [Int]) -> Bool {
  @mix.has_all(channels) and every a in channels {
    every b in channels {
      if @are_linked(a, b) {
        @difference(a, b) == @mix.strips[a].value() - @mix.strips[b].value()
      }
    }
  }
}

pub spec fn Desk.joining_level(self, channels: [Int], channel: Int) -> Int {
  @mix.joining_level(channels, channel)
}

pub spec fn Desk.is_clear_of_limits(self, channel: Int) -> Bool {
  @mix.strips.get(channel) is some(strip) and strip.low < strip.value() < strip.high
}

// How far one channel is above another that's linked with it, including what a limit is hiding.
pub spec fn Desk.difference(self, a: Int, b: Int) -> Int? {
  (try @mix.strips.get(a)).base - (try @mix.strips.get(b)).base
}

// Whether two channels are still linked, with the same ranges and the same difference to recover.
pub spec fn Desk.keeps_difference(self, before: Desk, a: Int, b: Int) -> Bool {
  @are_linked(a, b)
    and @difference(a, b) == before.difference(a, b)
    and @keeps_range(before, a)
    and @keeps_range(before, b)
}

spec fn Desk.keeps_range(self, before: Desk, channel: Int) -> Bool {
  @mix.strips.get(channel) is some(now)
    and before.mix.strips.get(channel) is some(was)
    and now.low == was.low
    and now.high == was.high
}

// Whether two channels are still linked, and any shift gives them the values that it did before.
pub spec fn Desk.keeps_pair(self, before: Desk, a: Int, b: Int) -> Bool {
  @are_linked(a, b) and @keeps_scale(before, a) and @keeps_scale(before, b)
}

spec fn Desk.keeps_scale(self, before: Desk, channel: Int) -> Bool {
  @keeps_range(before, channel) and @mix.strips[channel].base == before.mix.strips[channel].base
}

pub spec fn Desk.trusts_motors(self) -> Bool { @trust_motors }

// Whether no value has changed by more than a hand could do in a hundredth of the fader's travel.
pub spec fn Desk.is_at_most_nudged(self, before: Desk, fader: Int) -> Bool {
  if before.channel_on(fader) is some(held) {
    @mix.is_within(before.mix, held, (before.top + 99) / 100, before.top)
  } else {
    every channel: Int { @value(channel) == before.value(channel) }
  }
}

// Whether this is the nearest step to the value of the fader's channel, or the bottom if it has
// none.
pub spec fn Desk.is_right_position(self, fader: Int, position: Int) -> Bool {
  channel = @channel_on(fader) else return position == 0
  strip = @mix.strips.get(channel) else return false
  span = strip.high - strip.low
  2 * (position * span - (strip.value() - strip.low) * @top).abs() <= span
}

// Whether the fader is expected just where its motor would be sent, even if two steps are as near.
pub spec fn Desk.is_in_place(self, fader: Int) -> Bool {
  @faders.get(fader) is some(found) and found.expected == position_of(found.channel, @mix, @top)
}

// Whether this label has the number and the present name of the fader's channel.
pub spec fn Desk.is_right_label(self, fader: Int, label: Label) -> Bool {
  if label.fader != fader or label.channel != @channel_on(fader) { return false }
  channel = label.channel else return label.text == ""
  @mix.strips.get(channel) is some(strip) and label.text == strip.label
}

// Whether the desk's record has the fader free and last sent to this position, which is right.
pub spec fn Desk.is_driven_to(self, fader: Int, position: Int) -> Bool {
  @faders.get(fader) is some(found)
    and found.grip is :free(sent)
    and sent == position
    and @is_right_position(fader, position)
}

// Whether the desk's record has this as the fader's last label, which is right.
pub spec fn Desk.is_labeled(self, fader: Int, label: Label) -> Bool {
  @faders.get(fader) is some(found) and found.label == label and @is_right_label(fader, label)
}

// Whether the channel is at the matching end of its range, if this is an end of the travel.
pub spec fn Desk.matches_end(self, channel: Int, position: Int) -> Bool {
  @mix.strips.get(channel) is some(strip)
    and (position != 0 or strip.value() == strip.low)
    and (position != @top or strip.value() == strip.high)
}
