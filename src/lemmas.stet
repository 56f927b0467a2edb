// The last steps of two laws in proved.stet, which can't see a desk's fields.

part of faders

pub proof fn in_place_move_reaches_ends(
  before: Desk,
  now: Desk,
  fader: Int,
  channel: Int,
  start: Int,
  last: Int,
) {
  require before.channel_on(fader) == channel and now.is_alone(channel)
  require before.expects(fader, start) and before.is_in_place(fader)
  require now.is_moving_from(before, fader) and now.expects(fader, last)
  require now.keeps_pair(before, channel, channel) and now.has_surface_of(before)

  claim now.matches_end(channel, last)

  strip = now.mix.strips[channel]
  if now.faders[fader].grip is :moving(anchor) {
    // It's alone, so it's the channel that was ready to follow.
    prove strip.low <= anchor.level <= strip.high
    scale.reaches_both_ends(anchor, now.top, strip.low, strip.high)
  }
}

pub proof fn return_restores_value(
  before: Desk,
  now: Desk,
  fader: Int,
  held: Int,
  partner: Int,
  start: Int,
) {
  require before.channel_on(fader) == held and before.are_linked(held, partner)
  require before.expects(fader, start) and now.expects(fader, start)
  require now.is_moving_from(before, fader) and now.keeps_pair(before, held, partner)
  require now.has_surface_of(before)

  claim if before.gap_to_end(fader) == 0 {
    now.value(partner) == before.value(partner)
  } else {
    now.matches_end(held, start)
  }

  // A channel is where its hand last put it, and that's now the anchor.
  prove now.faders[fader].grip is :moving(anchor) and now.mix.strips[held].level() == anchor.level
}
