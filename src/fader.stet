// One physical fader: who is holding it, what it shows, and what it has been told.

part move

import ./mix { Change, Mix, fits }
import ./scale { Anchor, Position }

// A position for a fader's motor to go to.
pub data Motor { fader: Int, position: Int }

// What to display beside a fader. A fader with no channel has an empty text.
pub data Label { fader: Int, channel: Int?, text: Text }

pub type Grip =
  // Nobody is touching it. The target is the last one that was sent, or none if one is due.
  | free(target: Position?)
  // It has been touched, and hasn't reported since.
  | caught
  // It has reported, but has no move under way.
  | resting
  // It has a move under way, which counts from this anchor. See move.stet.
  | moving(Anchor)

pub data Fader {
  channel: Int?,
  // Where it's taken to be: at its last report or its last motor target, whichever came later.
  expected: Position,
  grip: Grip = :free(none),
  // The last label that was sent, or none if one is due.
  label: Label? = none,
}

pub fn Fader.is_held(self) -> Bool { @grip is not :free(_) }

pub fn Fader.touch(edit self) {
  if not @is_held() { @grip = :caught }
}

// A motor command always follows a release, since some faders spring back to their last target.
pub fn Fader.release(edit self) {
  if @is_held() { @grip = :free(none) }
}

// Records a reported position, and returns where the fader was before it, if that's known. It isn't
// if the first report of a hold is far from what was expected, since the motor may have done that.
pub fn Fader.report(edit self, position: Position, top: Position, trust_motors: Bool) -> Position? {
  from = replace(edit @expected, position)
  if @grip is not :caught { return from }
  @grip = :resting
  if trust_motors or (position - from).abs() <= top.ceil_div(100) { from } else { none }
}

// Has the label and, unless the fader is held, the motor command sent again.
pub fn Fader.forget_what_was_sent(edit self) {
  @label = none
  if not @is_held() { @grip = :free(none) }
}

// Gives the fader a channel, unless someone is holding it.
pub fn Fader.assign(edit self, channel: Int?) {
  if @is_held() or @channel == channel { return }
  @channel = channel
  @grip = :free(none)
}

// Returns the position that the motor has to be sent to, if any.
pub fn Fader.drive(edit self, mix: Mix, top: Position) -> Position? {
  proved require fits(@channel, mix.strips.size)

  :free(sent) = @grip else return none
  target = position_of(@channel, mix, top)
  if sent == target { return none }
  @grip = :free(target)
  @expected = target
  target
}

// Returns the label that has to be sent, if any.
pub fn Fader.relabel(edit self, number: Int, mix: Mix) -> Label? {
  proved require fits(@channel, mix.strips.size)

  text: Str = if @channel is some(channel) { mix.strips[channel].label } else { "" }
  if @label is some(sent) and sent.channel == @channel and sent.text == text { return none }
  @label = Label { fader: number, channel: @channel, text }
  @label
}

// A fader with no channel is parked at the bottom.
pub fn position_of(channel: Int?, mix: Mix, top: Position) -> Position {
  proved require fits(channel, mix.strips.size)

  if channel is some(number) { mix.strips[number].position(top) } else { 0 }
}
