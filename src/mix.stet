// The channels and their values. Nothing here knows which fader shows which channel.

import ./problem { Problem }
import ./scale {
  Anchor, Level, Position, Shift, Value, interpolate, is_never_steep, is_never_steep_from_near,
}

// The caller's description of a channel. Channels are numbered from 0, in the order they were
// given.
pub data Channel {
  label: Text,
  low: Value,
  high: Value,
  value: Value,
  // A channel with members is a group's master. They are in the order that a spill shows them, and
  // may be groups themselves.
  members: List<Int> = [],
}

// A value for the caller to pass on to the sound or lighting engine.
pub data Change { channel: Int, value: Int }

// A channel as it is now. Moving it changes only its shift, which is the same for all the channels
// in its link. Their bases stay as they were, so a limit can't wear down their differences.
pub type Strip {
  pub readonly label: Text,
  pub readonly low: Value,
  pub readonly high: Value,
  pub readonly members: List<Int>,
  // Channels with the same number here move together. One that isn't linked has its own.
  pub readonly link: Int,
  // Its value at a shift of 0, where every channel in its link is within its range.
  pub readonly base: Value,
  pub readonly shift: Shift = 0,
  // A removed channel keeps its strip, so that its number stays taken, and so that a fader that's
  // holding it keeps its label.
  pub readonly is_removed: Bool = false,
} where low < high

// A channel as the caller described it. It's for the mix to say whether its members exist.
fn Strip.new(number: Int, channel: Channel, link: Int) -> Strip fails Problem {
  Channel { label, low, high, value, members } = channel
  if low >= high { fail :empty_range(number) }
  if not low <= value <= high { fail :value_out_of_range(number, value) }
  Strip { label, low, high, members, link, base: value }
}

// The value that it would have if it had no limits.
pub fn Strip.level(self) -> Level { @base + @shift }

pub fn Strip.value(self) -> Value {
  claim @low <= result <= @high

  @level().clamp(@low, @high)
}

// How far a channel has been pushed beyond a limit, which is negative below its range.
type Overshoot = Int where -(1 << 33) < it < 1 << 33

fn Strip.overshoot(self) -> Overshoot { @level() - @value() }

// The *slack* of some linked channels is the overshoot of the one that's nearest its range, so it's
// 0 unless they are all beyond a limit. Bringing them back by that much puts the nearest just at
// its limit, and changes no value. This returns the slack of this channel and others that have
// `slack`.
fn Strip.slack_with(self, slack: Overshoot) -> Overshoot {
  if @overshoot().abs() < slack.abs() { @overshoot() } else { slack }
}

// Where a fader has to be to show this channel's value.
pub fn Strip.position(self, top: Position) -> Position {
  // It's the nearest step to the value's place in the range.
  claim 2 * (result * (@high - @low) - (@value() - @low) * top).abs() <= @high - @low

  interpolate(0, top, @value() - @low, @high - @low)
}

// The anchor for a move that begins at `position`. A value that's shown at an end of the travel
// counts as that end of the range, or else the hand could never get it there.
pub fn Strip.anchor_at(self, position: Position, top: Position) -> Anchor {
  is_out_of_place = position != @position(top)
  if @overshoot() == 0 and not is_out_of_place {
    if position == 0 { return Anchor { position, level: @low } }
    if position == top { return Anchor { position, level: @high } }
  }

  Anchor { position, level: @level(), is_out_of_place }
}

// The anchor for the rest of a move that has brought this channel here. One that began out of place
// is re-anchored once it's at the limit that the hand is heading for, or the way back would be
// dead.
pub fn Strip.anchor_after(self, anchor: Anchor, position: Position, top: Position) -> Anchor {
  claim result == anchor or (result.position == position and result.level == @level())

  has_run_out = (position < anchor.position and @value() == @low)
    or (position > anchor.position and @value() == @high)

  if anchor.is_out_of_place and has_run_out { @anchor_at(position, top) } else { anchor }
}

// The level that a hand gives this channel by moving its fader from the anchor to `position`.
pub fn Strip.level_at(self, anchor: Anchor, position: Position, top: Position) -> Level {
  proved require position <= top and anchor.position <= top and top >= 1

  anchor.level_at(position, top, @low, @high)
}

pub type Mix { pub readonly strips: List<Strip>, next_link: Int }
  claim every strip in @strips { all_fit(strip.members, @strips.size) }
  claim every strip in @strips {
    every member in strip.members { not @strips[member].is_removed }
  }
  claim every n, a in @strips {
    every m, b in @strips { n == m or not a.is_removed or a.link != b.link }
  }
  claim every strip in @strips { strip.link < @next_link }
  claim every strip in @strips { strip.low <= strip.base <= strip.high }
  claim every a in @strips {
    every b in @strips { a.link != b.link or a.shift == b.shift }
  }

pub fn Mix.new(channels: [Channel]) -> Mix fails Problem {
  claim if succeeds { result.is_described_by(channels) }

  var strips = List<Strip>()
  for number, channel in channels {
    invariant every strip in strips { all_fit(strip.members, channels.size) }

    strip = Strip.new(number, channel, link: number)
    for member in strip.members {
      if not 0 <= member < channels.size { fail :no_such_channel(member) }
    }

    strips.push(strip)
  }

  Mix { strips, next_link: channels.size }
}

// Whether a channel exists: it has been given its number, and hasn't been removed.
pub fn Mix.has(self, channel: Int) -> Bool {
  @strips.get(channel) is some(strip) and not strip.is_removed
}

pub fn Mix.checked_channel(self, channel: Int) -> Int fails Problem {
  if not @has(channel) { fail :no_such_channel(channel) }
  channel
}

pub fn Mix.are_linked(self, a: Int, b: Int) -> Bool {
  proved require fits(a, @strips.size) and fits(b, @strips.size)

  @strips[a].link == @strips[b].link
}

// Whether these are all the channels of one link, and no others.
pub fn Mix.is_whole_link(self, channels: [Int]) -> Bool {
  claim if @has_all(channels) and channels.first() is some(first) {
    result == every n, strip in @strips { channels.has(n) == (strip.link == @strips[first].link) }
  }

  first = @strips.get(channels.first() else return false) else return false
  var is_named = List.filled(@strips.size, false)
  for at, channel in channels {
    invariant every n in 0..@strips.size { is_named[n] == channels[..at].has(n) }

    if not @has(channel) { return false }
    is_named[channel] = true
  }

  every n, strip in @strips { is_named[n] == (strip.link == first.link) }
}

// Links these channels, which changes no value. Each leaves the link that it was in, and keeps its
// differences from the channels that come with it.
pub fn Mix.link(edit self, channels: [Int]) fails Problem {
  claim @strips.size == old @strips.size
  claim succeeds == (old self).can_link(channels)
  claim if fails { identical(self, old self) }
  claim if succeeds { @is_link_on(channels, old self) }
  claim if succeeds and channels is [only] { @strips[only].shift == 0 }

  for channel in channels { _ = @checked_channel(channel) }
  joiners = @joiners(channels)

  // The bases are the levels less a shift, which has to bring them all within their ranges.
  upper = joiners.max_by(joiner => joiner.level - joiner.high) else return
  lower = joiners.min_by(joiner => joiner.level - joiner.low) else return
  (lowest_shift, highest_shift) = (upper.level - upper.high, lower.level - lower.low)
  if lowest_shift > highest_shift { fail :too_far_apart(upper.channel, lower.channel) }
  shift = 0.clamp(lowest_shift, highest_shift)

  for at, joiner in joiners {
    invariant every n, was in old @strips {
      now = @strips[n]
      if channels[..at].has(n) {
        now.level() == (old self).joining_level(channels, n)
          and identical(now, Strip { ..was, base: now.base, shift, link: @next_link })
      } else {
        identical(now, was)
      }
    }

    edit strip = @strips[joiner.channel]
    strip.base = joiner.level - shift
    strip.shift = shift
    strip.link = @next_link
  }

  @next_link += 1
}

// A channel that's about to be linked, and the level that it joins at.
data Joiner { channel: Int, low: Value, high: Value, level: Int }
  where low - (1 << 32) < level < high + (1 << 32)

// The channels that come from one link are brought back by their slack.
fn Mix.joiners(self, channels: [Int]) -> List<Joiner> {
  proved require all_fit(channels, @strips.size)

  claim result.size == channels.size
  claim every at, joiner in result {
    joiner.channel == channels[at]
      and joiner.low == @strips[joiner.channel].low
      and joiner.high == @strips[joiner.channel].high
      and joiner.level == @joining_level(channels, joiner.channel)
  }

  var slacks = Map<Int, Overshoot>()
  for at, channel in channels {
    invariant every n in channels[..at] {
      slacks.get(@strips[n].link) is some(slack) and slack.abs() <= @strips[n].overshoot().abs()
    }

    invariant every link, slack in slacks {
      any n in channels { @strips[n].link == link and @strips[n].overshoot() == slack }
    }

    strip = @strips[channel]
    edit slack = slacks.get_or_insert(strip.link, strip.overshoot())
    slack = strip.slack_with(slack)
  }

  channels.map(channel => {
    strip = @strips[channel]
    slack = slacks[strip.link]
    Joiner { channel, low: strip.low, high: strip.high, level: strip.level() - slack }
  })
}

// Takes a value that was changed elsewhere, and returns the changes to the channels linked with it.
pub fn Mix.set(edit self, channel: Int, value: Int) -> List<Change> fails Problem {
  strip = @strips[@checked_channel(channel)]
  if not strip.low <= value <= strip.high { fail :value_out_of_range(channel, value) }

  // A channel that's told the limit it's stopped at mustn't drag the others back.
  if value == strip.value() { return [] }
  @shift_link(strip.link, value - strip.base).filter(change => change.channel != channel)
}

// Takes a value for one channel alone, which stays in its link. Its partners keep their values and,
// if there's room, the differences that a limit is hiding.
pub fn Mix.trim(edit self, channel: Int, value: Int) fails Problem {
  claim @strips.size == old @strips.size
  claim succeeds
    == ((old self).has(channel)
      and (old @strips)[channel].low <= value <= (old @strips)[channel].high)

  claim if fails or (old @strips)[channel].value() == value {
    identical(self, old self)
  } else {
    @is_trim_on(channel, value, old self)
  }

  Strip { low, high, link, .. } = @strips[@checked_channel(channel)]
  if not low <= value <= high { fail :value_out_of_range(channel, value) }
  if value == @strips[channel].value() { return }

  // The partners are brought back by the link's slack. They come further if this channel hasn't the
  // room to go with them until the furthest is just at its limit, which is where the new bases are.
  Overshoots { nearest, furthest } = @partner_overshoots(channel)
  slack = @strips[channel].slack_with(nearest)
  way_back = slack.clamp(furthest - (value - low), furthest + (high - value))

  // If that would change a value, the link takes the differences that show instead.
  has_room = way_back.abs() <= nearest.abs()
  shift = if has_room { furthest - way_back } else { 0 }
  for n, edit strip in @strips {
    if strip.link != link { continue }
    kept_level = if has_room { strip.level() - way_back } else { strip.value() }
    strip.base = (if n == channel { value } else { kept_level }) - shift
    strip.shift = shift
  }
}

// How far some linked channels are beyond a limit. That of the nearest is their slack.
data Overshoots { nearest: Overshoot, furthest: Overshoot }

// Those of the other channels in this one's link, or its own if it's alone.
fn Mix.partner_overshoots(self, channel: Int) -> Overshoots {
  proved require fits(channel, @strips.size)

  claim if any n in 0..@strips.size { @are_partners(channel, n) } {
    @has_partner_at(channel, result.nearest) and @has_partner_at(channel, result.furthest)
  } else {
    result.nearest == @strips[channel].overshoot() and result.furthest == result.nearest
  }

  claim every n, strip in @strips {
    if @are_partners(channel, n) {
      result.nearest.abs() <= strip.overshoot().abs() <= result.furthest.abs()
    }
  }

  own = @strips[channel]
  var nearest: Overshoot? = none, furthest: Overshoot = 0
  for n, strip in @strips {
    invariant if nearest is some(slack) {
      @has_partner_at(channel, slack) and @has_partner_at(channel, furthest)
    } else {
      furthest == 0
    }

    invariant every m, seen in @strips[..n] {
      if @are_partners(channel, m) {
        nearest is some(slack) and slack.abs() <= seen.overshoot().abs() <= furthest.abs()
      }
    }

    if n == channel or strip.link != own.link { continue }
    nearest = strip.slack_with(nearest else strip.overshoot())
    if strip.overshoot().abs() > furthest.abs() { furthest = strip.overshoot() }
  }

  slack = nearest else return Overshoots { nearest: own.overshoot(), furthest: own.overshoot() }
  Overshoots { nearest: slack, furthest }
}

// Takes a value for every number, and returns the links in which any changed. Those have their
// differences set by the new values, and the others still remember what lies beyond a limit.
pub fn Mix.recall(edit self, values: [Int]) -> Set<Int> fails Problem {
  claim @strips.size == old @strips.size
  claim if succeeds {
    values.size == @strips.size
      and every n, strip in @strips { strip.is_removed or strip.value() == values[n] }
  }

  claim if succeeds {
    @is_scene_on(values, old self) and every n, was in old @strips {
      result.has(was.link) == (old self).is_changed_by(values, n)
    }
  }

  if values.size != @strips.size { fail :wrong_scene_size(@strips.size, values.size) }

  var changed = Set<Int>()
  for channel, strip in @strips {
    invariant every n, was in @strips[..channel] {
      was.is_removed
        or (was.low <= values[n] <= was.high
          and (was.value() == values[n] or changed.has(was.link)))
    }

    invariant every link in changed {
      any n, was in @strips {
        was.link == link and not was.is_removed and was.value() != values[n]
      }
    }

    if strip.is_removed { continue }
    value = values[channel]
    if not strip.low <= value <= strip.high { fail :value_out_of_range(channel, value) }
    if value != strip.value() { changed.add(strip.link) }
  }

  // A removed channel is alone in its link, so its unchecked value is never taken.
  prove every strip in @strips { not (strip.is_removed and changed.has(strip.link)) }
  prove every n, strip in @strips { changed.has(strip.link) == @is_changed_by(values, n) }
  for channel, edit strip in @strips {
    if changed.has(strip.link) {
      strip.base = values[channel]
      strip.shift = 0
    }
  }

  changed
}

pub fn Mix.rename(edit self, channel: Int, label: Str) fails Problem {
  @strips[@checked_channel(channel)].label = label
}

pub fn Mix.regroup(edit self, channel: Int, members: [Int]) fails Problem {
  group = @checked_channel(channel)
  for member in members { _ = @checked_channel(member) }
  @strips[group].members = members
}

// Gives a channel the next number, by which it may list itself as a member.
pub fn Mix.add(edit self, channel: Channel) fails Problem {
  number = @strips.size
  strip = Strip.new(number, channel, link: @next_link)
  for member in strip.members {
    if member != number { _ = @checked_channel(member) }
  }

  @strips.push(strip)
  @next_link += 1
}

// Takes away a channel that has already left its link.
pub fn Mix.remove(edit self, channel: Int) {
  proved require @has(channel)
  proved require every n, strip in @strips { n == channel or strip.link != @strips[channel].link }

  claim @strips.size == old @strips.size
  claim every n, was in old @strips {
    now = @strips[n]
    identical(now, Strip {
      ..was,
      members: now.members,
      is_removed: was.is_removed or n == channel,
    })
      and if n == channel {
        now.members.is_empty()
      } else {
        now.members == was.members.filter(member => member != channel)
      }
  }

  for edit strip in @strips { strip.members.retain(member => member != channel) }
  @strips[channel].members = []
  @strips[channel].is_removed = true
}

// Whether this level for a channel has all of its link beyond a limit, as it may once the channel
// that pushed them there has left.
pub fn Mix.is_stranded(self, channel: Int, level: Level) -> Bool {
  proved require fits(channel, @strips.size)

  (link, shift) = (@strips[channel].link, level - @strips[channel].base)
  @strips.all(strip => strip.link != link or not strip.low <= strip.base + shift <= strip.high)
}

// Begins a hand's move at `position`. The link is first brought back by its slack, so that some
// channel follows at once.
pub fn Mix.begin_move(edit self, channel: Int, position: Position, top: Position) -> Anchor {
  proved require fits(channel, @strips.size)

  claim result.position == position and not @is_stranded(channel, result.level)
  claim (old self).has_values_at(channel, @strips[channel].level())
  claim result == @strips[channel].anchor_at(position, top)
  claim @is_shift_of(old self, channel)

  own = @strips[channel]
  slack = own.slack_with(@partner_overshoots(channel).nearest)
  if slack != 0 { _ = @shift_link(own.link, own.shift - slack) }
  @strips[channel].anchor_at(position, top)
}

// Moves a channel, and those linked with it, with the hand that is on its fader.
pub fn Mix.follow(
  edit self,
  channel: Int,
  anchor: Anchor,
  position: Position,
  top: Position,
) -> List<Change> {
  proved require fits(channel, @strips.size)
  proved require position <= top and anchor.position <= top and top >= 1
  proved require not @is_stranded(channel, anchor.level)

  claim @is_shift_of(old self, channel) and @differs_by(result, old self)
  claim @strips[channel].level() == @strips[channel].level_at(anchor, position, top)
  claim @has_values_at(channel, @strips[channel].level())
  claim not @is_stranded(channel, anchor.level)
    and not @is_stranded(channel, @strips[channel].level())

  // If the move had got as far as `from`, the change is no more than the steps since then allow.
  claim every from: Position {
    if from <= top
        and (old @strips)[channel].level() == (old @strips)[channel].level_at(anchor, from, top) {
      @is_within(old self, channel, (position - from).abs(), top)
    }
  }

  // The same goes for its first report, even if it counts from an end of the range.
  claim if anchor == (old @strips)[channel].anchor_at(anchor.position, top)
      and position != anchor.position {
    @is_within(old self, channel, (position - anchor.position).abs(), top)
  }

  strip = @strips[channel]
  prove every from: Position {
    if from <= top {
      (strip.level_at(anchor, position, top) - strip.level_at(anchor, from, top)).abs() * top
        <= 2 * (strip.high - strip.low) * (position - from).abs() + top
    }
  } by {
    if from <= top {
      is_never_steep(anchor, position, from, top, strip.low, strip.high)
    }
  }

  prove if anchor == strip.anchor_at(anchor.position, top) and position != anchor.position {
    (strip.level_at(anchor, position, top) - strip.level()).abs() * top
      <= 2 * (strip.high - strip.low) * (position - anchor.position).abs() + top
  } by {
    is_never_steep_from_near(anchor, strip.level(), position, top, strip.low, strip.high)
  }

  @shift_link(strip.link, strip.level_at(anchor, position, top) - strip.base)
}

fn Mix.shift_link(edit self, link: Int, shift: Shift) -> List<Change> {
  claim @next_link == old @next_link and @strips.size == old @strips.size
  claim every n, was in old @strips {
    identical(@strips[n], if was.link == link { Strip { ..was, shift } } else { was })
  }

  claim @differs_by(result, old self)

  var changes = List<Change>()
  for channel, edit strip in @strips {
    if strip.link != link { continue }
    old_value = strip.value()
    strip.shift = shift
    if strip.value() != old_value { changes.push(Change { channel, value: strip.value() }) }
  }

  changes
}

// Whether a channel's number, if there is one, is that of one of `count` channels.
pub spec fn fits(channel: Int?, count: Int) -> Bool {
  if channel is some(number) { 0 <= number < count } else { true }
}

pub spec fn all_fit(channels: [Int], count: Int) -> Bool {
  every channel in channels { 0 <= channel < count }
}

pub spec fn Mix.has_all(self, channels: [Int]) -> Bool {
  every channel in channels { @has(channel) }
}

pub spec fn Mix.is_described_by(self, channels: [Channel]) -> Bool {
  @strips.size == channels.size and every n, channel in channels { @has_as_described(n, channel) }
}

// Whether a channel is as the caller described it, and isn't linked with another.
pub spec fn Mix.has_as_described(self, number: Int, channel: Channel) -> Bool {
  Channel { label, low, high, value, members } = channel
  @strips.get(number) is some(strip)
    and not strip.is_removed
    and strip.label == label
    and strip.members == members
    and strip.low == low
    and strip.high == high
    and strip.value() == value
    and every n, other in @strips { n == number or other.link != strip.link }
}

// Whether a description makes sense, and each member exists or is the channel that's being added.
pub spec fn Mix.can_add(self, channel: Channel) -> Bool {
  channel.low < channel.high
    and channel.low <= channel.value <= channel.high
    and every member in channel.members { @has(member) or member == @strips.size }
}

// Whether each channel in this one's link would have its present value if this one had this level.
pub spec fn Mix.has_values_at(self, channel: Int, level: Int) -> Bool {
  own = @strips.get(channel) else return false
  shift = level - own.base
  every strip in @strips {
    strip.link != own.link or strip.value() == max(strip.low, min(strip.base + shift, strip.high))
  }
}

// The slack of this channel and its partners in the list.
spec fn Mix.slack(self, channels: [Int], own: Strip) -> Int {
  claim result.abs() <= own.overshoot().abs()
  claim every n in channels {
    if @strips.get(n) is some(other) and other.link == own.link {
      result.abs() <= other.overshoot().abs()
    }
  }

  claim result == own.overshoot() or any n in channels {
    @strips.get(n) is some(other) and other.link == own.link and result == other.overshoot()
  }

  last = channels.last() else return own.overshoot()
  rest = @slack(channels[..channels.size - 1], own)
  other = @strips.get(last) else return rest
  if other.link == own.link and other.overshoot().abs() < rest.abs() {
    other.overshoot()
  } else {
    rest
  }
}

// The level that a channel has once it has been linked with these.
pub spec fn Mix.joining_level(self, channels: [Int], channel: Int) -> Int {
  // It gives the channel the value that it has now.
  claim if @strips.get(channel) is some(strip) {
    strip.value() == max(strip.low, min(result, strip.high))
  }

  // It's just that value, unless the channel is beyond a limit and comes with an old partner.
  claim if @strips.get(channel) is some(strip) and result != strip.value() {
    strip.overshoot() != 0 and any n in channels {
      n != channel and @strips.get(n) is some(other) and other.link == strip.link
    }
  }

  own = @strips.get(channel) else return 0
  own.level() - @slack(channels, own)
}

// Whether these channels exist, and no two would be further apart than their ranges allow.
pub spec fn Mix.can_link(self, channels: [Int]) -> Bool {
  @has_all(channels) and every a in channels {
    every b in channels {
      @joining_level(channels, a) - @joining_level(channels, b) <= @strips[a].high - @strips[b].low
    }
  }
}

// Whether these channels have joined a new link, and nothing else has changed.
pub spec fn Mix.is_link_on(self, channels: [Int], before: Mix) -> Bool {
  @strips.size == before.strips.size and every n, was in before.strips {
    now = @strips[n]
    if channels.has(n) {
      now.level() == before.joining_level(channels, n) and identical(now, Strip {
        ..was,
        base: now.base,
        shift: now.shift,
        link: before.next_link,
      })
    } else {
      identical(now, was)
    }
  }
}

// Whether a channel at this value could move with its partners for as far as a limit is hiding a
// difference between any two of them, or has that value already.
pub spec fn Mix.has_room_for(self, channel: Int, value: Int) -> Bool {
  own = @strips.get(channel) else return false
  own.value() == value or every n, a in @strips {
    every m, b in @strips {
      if @are_partners(channel, n)
          and @are_partners(channel, m)
          and a.overshoot().abs() > b.overshoot().abs() {
        own.low <= value - (a.overshoot() - b.overshoot()) <= own.high
      }
    }
  }
}

// Whether a channel is at this value and hides nothing, its partners have kept their values, and
// nothing else has changed. They keep their differences if there's room, or else hide nothing.
pub spec fn Mix.is_trim_on(self, channel: Int, value: Int, before: Mix) -> Bool {
  @strips.size == before.strips.size
    and (every n, was in before.strips {
      now = @strips[n]
      identical(now, Strip { ..was, base: now.base, shift: now.shift })
        and if n == channel {
          now.level() == value and now.value() == value
        } else if before.are_partners(channel, n) {
          now.value() == was.value()
        } else {
          identical(now, was)
        }
    })
    and if before.has_room_for(channel, value) {
      every n, a in before.strips {
        every m, b in before.strips {
          if before.are_partners(channel, n) and before.are_partners(channel, m) {
            @strips[n].base - @strips[m].base == a.base - b.base
          }
        }
      }
    } else {
      every n, now in @strips {
        if n == channel or before.are_partners(channel, n) { now.shift == 0 }
      }
    }
}

// Whether these are two different channels in one link.
pub spec fn Mix.are_partners(self, a: Int, b: Int) -> Bool {
  a != b
    and @strips.get(a) is some(one)
    and @strips.get(b) is some(other)
    and one.link == other.link
}

// Whether one of this channel's partners has this overshoot.
spec fn Mix.has_partner_at(self, channel: Int, overshoot: Int) -> Bool {
  any n, strip in @strips { @are_partners(channel, n) and strip.overshoot() == overshoot }
}

// Whether nothing has changed but the shift of this channel's link.
pub spec fn Mix.is_shift_of(self, before: Mix, channel: Int) -> Bool {
  own = @strips.get(channel) else return false
  @next_link == before.next_link
    and @strips.size == before.strips.size
    and every n, was in before.strips {
      identical(
        @strips[n],
        if was.link == own.link { Strip { ..was, shift: own.shift } } else { was },
      )
    }
}

// Whether there are the same channels, with the same labels and members.
pub spec fn Mix.has_descriptions_of(self, before: Mix) -> Bool {
  @strips.size == before.strips.size and every n, was in before.strips {
    now = @strips[n]
    now.is_removed == was.is_removed and now.label == was.label and now.members == was.members
  }
}

// Whether a channel has these members, and nothing else has changed.
pub spec fn Mix.is_regroup_on(self, channel: Int, members: [Int], before: Mix) -> Bool {
  @strips.size == before.strips.size and every n, was in before.strips {
    now = @strips[n]
    identical(now, Strip { ..was, members: now.members })
      and now.members == if n == channel { members } else { was.members }
  }
}

// Whether a channel has been unlinked and removed, and the others have only lost it as a member.
pub spec fn Mix.is_removal_on(self, channel: Int, before: Mix) -> Bool {
  @strips.size == before.strips.size and every n, was in before.strips {
    now = @strips[n]
    if n == channel {
      now.members.is_empty() and identical(now, Strip {
        ..was,
        members: now.members,
        link: now.link,
        base: was.value(),
        shift: 0,
        is_removed: true,
      })
    } else {
      now.members == was.members.filter(member => member != channel)
        and identical(now, Strip { ..was, members: now.members })
    }
  }
}

// Whether a scene changes the value of this channel, or of one that's linked with it.
pub spec fn Mix.is_changed_by(self, values: [Int], channel: Int) -> Bool {
  @strips.get(channel) is some(strip) and any n, value in values {
    @strips.get(n) is some(other)
      and not other.is_removed
      and other.link == strip.link
      and other.value() != value
  }
}

// Whether the links that a scene changes have taken its differences, and nothing else has changed.
pub spec fn Mix.is_scene_on(self, values: [Int], before: Mix) -> Bool {
  @strips.size == before.strips.size and every n, was in before.strips {
    now = @strips[n]
    if before.is_changed_by(values, n) {
      values.get(n) == now.base and identical(now, Strip { ..was, base: now.base, shift: 0 })
    } else {
      identical(now, was)
    }
  }
}

// Whether no value has changed by more than twice what these steps are worth on the held channel's
// plain scale, give or take one for rounding.
pub spec fn Mix.is_within(self, before: Mix, held: Int, steps: Int, top: Int) -> Bool {
  before.strips.get(held) is some(strip)
    and @strips.size == before.strips.size
    and every n, was in before.strips {
      (@strips[n].value() - was.value()).abs() * top <= 2 * (strip.high - strip.low) * steps + top
    }
}

// Whether the changes are exactly the values that are different now.
pub spec fn Mix.differs_by(self, changes: [Change], before: Mix) -> Bool {
  @strips.size == before.strips.size
    and (every change in changes {
      0 <= change.channel < @strips.size
        and change.value == @strips[change.channel].value()
        and change.value != before.strips[change.channel].value()
    })
    and every n, was in before.strips {
      was.value() == @strips[n].value()
        or changes.has(Change { channel: n, value: @strips[n].value() })
    }
}
