// A move is the travel of one hand on a held fader, counted from its anchor.
//
// A move *ends* on a release, or in `end_moves`. The hand then loses its lead, and has to begin a
// new move. One that runs out of range is *re-anchored* instead, and the hand keeps its lead.

part of fader

// What has just happened to the channels, which may end some moves.
pub type Cause =
  // Another hand is about to move this channel.
  | other_hand(channel: Int)
  // A set or a trim has changed this channel's value.
  | set(channel: Int)
  | trim(channel: Int)
  // A scene has changed a value in each of these links.
  | scene(links: Set<Int>)
  // These channels have been linked with each other and no others, as they may have been already.
  | link(channels: [Int], has_same_partners: Bool)
  // This channel has left its link, and is about to be removed.
  | removal(channel: Int)

// Ends each move that can't go on after what has happened.
pub fn end_moves(edit faders: [Fader], cause: Cause, mix: Mix, top: Position) {
  proved require cause.fits(mix)
  proved require every fader in faders { fader.has_valid_move(mix, top) }

  claim every n, was in old faders {
    identical(
      faders[n],
      if was.is_move_ended_by(cause, mix, top) { Fader { ..was, grip: :resting } } else { was },
    )
  }

  for edit fader in faders {
    if fader.is_move_ended_by(cause, mix, top) { fader.grip = :resting }
  }
}

fn Fader.is_move_ended_by(self, cause: Cause, mix: Mix, top: Position) -> Bool {
  proved require cause.fits(mix) and @has_valid_move(mix, top)

  if @grip is not :moving(_) { return false }
  held = @channel else return false
  match cause {
    :other_hand(channel) | :set(channel) => mix.are_linked(held, channel)
    :trim(channel) => mix.are_linked(held, channel) and not @can_carry_on(mix, top)
    :scene(links) => links.has(mix.strips[held].link) and not @can_carry_on(mix, top)
    :link(channels, has_same_partners) =>
      (not has_same_partners and channels.has(held)) or not @can_carry_on(mix, top)
    :removal(channel) => held == channel
  }
}

// A move can carry on through a change to its link if its channel is just where the hand put it,
// and it wouldn't have begun with the whole link beyond a limit.
fn Fader.can_carry_on(self, mix: Mix, top: Position) -> Bool {
  proved require @has_valid_move(mix, top)

  claim result == (@is_in_step(mix, top) and @has_follower(mix))

  :moving(anchor) = @grip else return true
  channel = @channel else return true
  strip = mix.strips[channel]
  strip.level() == strip.level_at(anchor, @expected, top)
    and not mix.is_stranded(channel, anchor.level)
}

// Two hands may hold the same channel, or linked ones. The first to move leads, since following
// both would double each move or make the values flicker between them. But one at an end of its
// travel can take the link no further, so it holds up no other.
pub fn Fader.blocks_other_hands(self, channel: Int, mix: Mix, top: Position) -> Bool {
  proved require fits(@channel, mix.strips.size) and fits(channel, mix.strips.size)

  @grip is :moving(_)
    and 0 < @expected < top
    and @channel is some(held)
    and mix.are_linked(held, channel)
}

// Takes the fader's channel and its link to where the hand is now, and re-anchors the move if it
// has run out of range.
pub fn Fader.follow_hand(
  edit self,
  channel: Int,
  anchor: Anchor,
  edit mix: Mix,
  top: Position,
) -> List<Change> {
  proved require @channel == channel and mix.has(channel)
  proved require not mix.is_stranded(channel, anchor.level)
  proved require @expected <= top and anchor.position <= top and top >= 1

  claim @is_in_step(mix, top) and @has_follower(mix)

  changes = mix.follow(channel, anchor, @expected, top)
  @grip = :moving(mix.strips[channel].anchor_after(anchor, @expected, top))
  changes
}

spec fn Cause.fits(self, mix: Mix) -> Bool {
  if self is :other_hand(channel) | :set(channel) | :trim(channel) {
    fits(channel, mix.strips.size)
  }
}

// Whether the move that's under way, if there is one, is of a channel that exists, and within the
// travel.
spec fn Fader.has_valid_move(self, mix: Mix, top: Position) -> Bool {
  :moving(anchor) = @grip else return true
  @channel is some(channel)
    and mix.has(channel)
    and @expected <= top
    and anchor.position <= top
    and top >= 1
}

// Whether the move that's under way, if there is one, accounts for its channel's present level.
pub spec fn Fader.is_in_step(self, mix: Mix, top: Position) -> Bool {
  :moving(anchor) = @grip else return true
  @has_valid_move(mix, top)
    and @channel is some(channel)
    and mix.strips.get(channel) is some(strip)
    and strip.level() == strip.level_at(anchor, @expected, top)
}

// Whether the move that's under way, if there is one, began with a channel in its link that wasn't
// beyond a limit.
pub spec fn Fader.has_follower(self, mix: Mix) -> Bool {
  :moving(anchor) = @grip else return true
  @channel is some(channel) and mix.strips.get(channel) is some(own) and any strip in mix.strips {
    strip.link == own.link and strip.low <= strip.base + anchor.level - own.base <= strip.high
  }
}

// Whether both faders are moving the same link.
pub spec fn Fader.competes_with(self, other: Fader, mix: Mix) -> Bool {
  @grip is :moving(_)
    and other.grip is :moving(_)
    and @channel is some(a)
    and mix.strips.get(a) is some(own)
    and other.channel is some(b)
    and mix.strips.get(b) is some(theirs)
    and own.link == theirs.link
}
