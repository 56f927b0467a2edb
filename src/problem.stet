// Why a description or an event was refused.

pub type Problem =
  | no_such_fader(fader: Int)
  | no_such_channel(channel: Int)
  | no_such_page(page: Int)
  | not_a_group(channel: Int)
  | empty_range(channel: Int)
  | value_out_of_range(channel: Int, value: Int)
  | position_out_of_range(fader: Int, position: Int)
  | wrong_scene_size(expected: Int, given: Int)
  // After the link that was asked for, `upper` would be over its range whenever `lower` wasn't
  // under its own.
  | too_far_apart(upper: Int, lower: Int)

pub Problem is Shown {
  fn text(self) -> Text {
    match self {
      :no_such_fader(fader) => "there is no fader {fader}"
      :no_such_channel(channel) => "there is no channel {channel}"
      :no_such_page(page) => "there is no page {page}"
      :not_a_group(channel) => "channel {channel} has no members to open"
      :empty_range(channel) => "channel {channel}'s low limit isn't below its high limit"
      :value_out_of_range(channel, value) => "{value} is outside the range of channel {channel}"
      :position_out_of_range(fader, position) => "{position} is outside the travel of fader {fader}"
      :wrong_scene_size(expected, given) => "a scene needs {expected} values, but has {given}"
      :too_far_apart(upper, lower) =>
        "channel {upper} would be too far above channel {lower} for both to be in range"
    }
  }
}
