// The terms of the claims on motors and labels.

part of faders

// Whether this is the nearest step to the value of the fader's channel, or the bottom if it has
// none.
pub spec fn Desk.is_right_position(self, fader: Int, position: Int) -> Bool {
  channel = @channel_on(fader) else return position == 0
  strip = @mix.strips.get(channel) else return false
  span = strip.high - strip.low
  2 * (position * span - (strip.value() - strip.low) * @top).abs() <= span
}

// Whether this label has the number and the present name of the fader's channel.
pub spec fn Desk.is_right_label(self, fader: Int, label: Label) -> Bool {
  if label.fader != fader or label.channel != @channel_on(fader) { return false }
  channel = label.channel else return label.text == ""
  @mix.strips.get(channel) is some(strip) and label.text == strip.label
}

// Whether the desk's record has the fader free and last sent to this position, which is right.
pub spec fn Desk.is_driven_to(self, fader: Int, position: Int) -> Bool {
  @faders.get(fader) is some(found)
    and found.grip is :free(sent)
    and sent == position
    and @is_right_position(fader, position)
}

// Whether the desk's record has this as the fader's last label, which is right.
pub spec fn Desk.is_labeled(self, fader: Int, label: Label) -> Bool {
  @faders.get(fader) is some(found) and found.label == label and @is_right_label(fader, label)
}
