// The terms of the claims on motors and labels.

part of faders

// Whether this is the nearest step to the value of the fader's channel, or the bottom if it has
// none.
pub spec fn Desk.is_right_position(self, fader: Int, position: Int) -> Bool {
  channel = @channel_on(fader) else return position == 0
  strip = @mix.strips.get(channel) else return false
  span = strip.high - strip.low
  2 * (position * span - (strip.value() - strip.low) * @top).abs() <= span
}

// Whether this label has the number and the present name of the fader's channel.
pub spec fn Desk.is_right_label(self, fader: Int, label: Label) -> Bool {
  if label.fader != fader or label.channel != @channel_on(fader) { return false }
  channel = label.channel else return label.text == ""
  @mix.strips.get(channel) is some(strip) and label.text == strip.label
}

// Whether the desk's record has the fader free and last sent to this position, which is right.
pub spec fn Desk.is_driven_to(self, fader: Int, position: Int) -> Bool {
  @faders.get(fader) is some(found)
    and found.grip is :free(sent)
    and sent == position
    and @is_right_position(fader, position)
}

// Whether the desk's record has this as the fader's last label, which is right.
pub spec fn Desk.is_labeled(self, fader: Int, label: Label) -> Bool {
  @faders.get(fader) is some(found) and found.label == label and @is_right_label(fader, label)
}

// Whether each free fader's motor is sent, unless it had already been sent to the right position
// for the same channel, and this isn't a refresh.
spec fn Desk.sends_due_motors(self, before: Desk, event: Event, update: Update) -> Bool {
  every fader, was in before.faders {
    @is_held(fader)
      or update.motors.any(motor => motor.fader == fader)
      or (event is not :refresh
        and @channel_on(fader) == was.channel
        and was.grip is :free(some(sent))
        and @is_driven_to(fader, sent))
  }
}

// The same for each fader's label, whether or not it's held.
spec fn Desk.sends_due_labels(self, before: Desk, event: Event, update: Update) -> Bool {
  every fader, was in before.faders {
    update.labels.any(label => label.fader == fader)
      or (event is not :refresh and was.label is some(sent) and @is_labeled(fader, sent))
  }
}
