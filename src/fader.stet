// One physical fader: who is holding it, what it shows, and what it has been told.

import ./mix { Mix, fits }
import ./scale { Anchor, Position }

// A position for a fader's motor to go to.
pub data Motor { fader: Int, position: Int }

// What to display beside a fader. A fader with no channel has an empty text.
pub data Label { fader: Int, channel: Int?, text: Text }

pub type Grip =
  // Nobody is touching it. The target is the last one that was sent, or none if one is due.
  | free(target: Position?)
  // It has been touched, and hasn't reported since.
  | caught
  | resting
  | moving(Anchor)

pub data Fader {
  channel: Int?,
  // Where it's taken to be: at its last report or its last motor target, whichever came later.
  expected: Position,
  grip: Grip = :free(none),
  // The last label that was sent, or none if one is due.
  label: Label? = none,
}

pub fn Fader.is_held(self) -> Bool { @grip is not :free(_) }

// Whether moving this fader would move the channel, directly or through a link.
pub fn Fader.controls(self, channel: Int, mix: Mix) -> Bool {
  proved require fits(@channel, mix.strips.size) and fits(channel, mix.strips.size)

  @channel is some(own) and mix.are_linked(own, channel)
}

pub fn Fader.touch(edit self) {
  if not @is_held() { @grip = :caught }
}

// A motor command always follows a release, since some faders spring back to their last target.
pub fn Fader.release(edit self) {
  if @is_held() { @grip = :free(none) }
}

// Records a reported position, and returns where the fader was before it, if that's known. It isn't
// if the first report of a hold is far from what was expected, since the motor may have done that.
pub fn Fader.report(edit self, position: Position, top: Position, trust_motors: Bool) -> Position? {
  from = replace(edit @expected, position)
  if @grip is not :caught { return from }
  @grip = :resting
  if trust_motors or (position - from).abs() <= top.ceil_div(100) { from } else { none }
}

// Has the hand's next move start afresh, after something else has changed the channel's value.
pub fn Fader.drop_anchor(edit self) {
  if @grip is :moving(_) { @grip = :resting }
}

// Has a move start afresh after a change to its link, unless it can carry on as it was. It can if
// its channel is just where the hand put it, and it wouldn't have begun with the whole link beyond
// a limit.
pub fn Fader.review_move(edit self, mix: Mix, top: Position) {
  proved require fits(@channel, mix.strips.size) and @expected <= top and top >= 1
  proved require if @grip is :moving(anchor) {
    anchor.position <= top and @channel is some(channel) and mix.has(channel)
  }

  claim identical(
    self,
    if (old self).is_in_step(mix, top) and (old self).has_follower(mix) {
      old self
    } else {
      Fader { ..old self, grip: :resting }
    },
  )

  :moving(anchor) = @grip else return
  channel = @channel else return
  strip = mix.strips[channel]
  if strip.level() != strip.level_at(anchor, @expected, top)
      or mix.is_stranded(channel, anchor.level) {
    @drop_anchor()
  }
}

// Has the label and, unless the fader is held, the motor command sent again.
pub fn Fader.forget_what_was_sent(edit self) {
  @label = none
  if not @is_held() { @grip = :free(none) }
}

// Gives the fader a channel, unless someone is holding it.
pub fn Fader.assign(edit self, channel: Int?) {
  if @is_held() or @channel == channel { return }
  @channel = channel
  @grip = :free(none)
}

// Returns the position that the motor has to be sent to, if any.
pub fn Fader.drive(edit self, mix: Mix, top: Position) -> Position? {
  proved require fits(@channel, mix.strips.size)

  :free(sent) = @grip else return none
  target = position_of(@channel, mix, top)
  if sent == target { return none }
  @grip = :free(target)
  @expected = target
  target
}

// Returns the label that has to be sent, if any.
pub fn Fader.relabel(edit self, number: Int, mix: Mix) -> Label? {
  proved require fits(@channel, mix.strips.size)

  text: Str = if @channel is some(channel) { mix.strips[channel].label } else { "" }
  if @label is some(sent) and sent.channel == @channel and sent.text == text { return none }
  @label = Label { fader: number, channel: @channel, text }
  @label
}

// Ends the move that's under way on this channel or in its link, if there is one.
pub fn end_moves(edit faders: [Fader], channel: Int, mix: Mix) {
  proved require fits(channel, mix.strips.size)
  proved require every fader in faders { fits(fader.channel, mix.strips.size) }

  claim every n, was in old faders {
    is_ended = was.grip is :moving(_) and was.controls(channel, mix)
    identical(faders[n], if is_ended { Fader { ..was, grip: :resting } } else { was })
  }

  for edit fader in faders {
    if fader.controls(channel, mix) { fader.drop_anchor() }
  }
}

// A fader with no channel is parked at the bottom.
pub fn position_of(channel: Int?, mix: Mix, top: Position) -> Position {
  proved require fits(channel, mix.strips.size)

  if channel is some(number) { mix.strips[number].position(top) } else { 0 }
}

// Whether the move that's under way, if there is one, accounts for its channel's present level.
pub spec fn Fader.is_in_step(self, mix: Mix, top: Position) -> Bool {
  :moving(anchor) = @grip else return true
  @channel is some(channel)
    and mix.strips.get(channel) is some(strip)
    and not strip.is_removed
    and @expected <= top
    and anchor.position <= top
    and top >= 1
    and strip.level() == strip.level_at(anchor, @expected, top)
}

// Whether the move that's under way, if there is one, began with a channel in its link that wasn't
// beyond a limit.
pub spec fn Fader.has_follower(self, mix: Mix) -> Bool {
  :moving(anchor) = @grip else return true
  @channel is some(channel) and mix.strips.get(channel) is some(own) and any strip in mix.strips {
    strip.link == own.link and strip.low <= strip.base + anchor.level - own.base <= strip.high
  }
}

// Whether both faders are moving the same link.
pub spec fn Fader.competes_with(self, other: Fader, mix: Mix) -> Bool {
  @grip is :moving(_)
    and other.grip is :moving(_)
    and @channel is some(a)
    and mix.strips.get(a) is some(own)
    and other.channel is some(b)
    and mix.strips.get(b) is some(theirs)
    and own.link == theirs.link
}
