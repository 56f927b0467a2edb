// Plays long random sessions on random desks, and expects exactly the answers of the plain model.

import faders { Channel, Desk, Event, Surface }
import random { Rng }
import ./model { Model }

// Some ranges are finer than the faders and some are coarser. Groups may hold groups, themselves
// included, and may list a member twice.
fn random_channels(edit rng: Rng) -> List<Channel> {
  count = 1 + rng.below(7)
  List.filled_by(count, n => {
    (low, span) = (rng.below(41) - 30, 1 + rng.below([3, 20, 1000][rng.below(3)]))
    members = List.filled_by(rng.below(5), _ => rng.below(count))
    Channel { label: "Ch {n}", low, high: low + span, value: low + rng.below(span + 1), members }
  })
}

// A number in the range, which is often one of its ends, and now and then just outside it.
fn random_number(edit rng: Rng, low: Int, high: Int) -> Int {
  match rng.below(40) {
    0 => low - 1
    1 => high + 1
    2..=5 => low
    6..=9 => high
    else => low + rng.below(high - low + 1)
  }
}

// Hands are the commonest. Many reports are near where the fader is expected, and many values are
// echoes, since those are treated differently.
fn random_event(edit rng: Rng, model: Model, surface: Surface, channels: [Channel]) -> Event {
  fader = random_number(edit rng, 0, surface.faders - 1)
  channel = random_number(edit rng, 0, channels.size - 1)
  expected = model.slots.get(fader)?.expected else 0
  var scene = model.values()
  if channels.get(channel) is some(described) and rng.below(4) > 0 {
    scene[channel] = random_number(edit rng, described.low, described.high)
  }

  match rng.below(42) {
    0..=3 => :touch(fader)
    4..=5 => :release(fader)
    6..=12 => :move(fader, expected + rng.below(9) - 4)
    13..=19 => :move(fader, random_number(edit rng, 0, surface.top))
    20..=21 => :set(channel, scene.get(channel) else 0)
    22 => :recall(scene)
    23 => :recall(channels.map(each => random_number(edit rng, each.low, each.high)))
    24 => if rng.below(2) == 0 { :recall(scene[1..]) } else { :recall(scene + [0]) }
    25 => :rename(channel, "Name {rng.below(2)}")
    26..=27 => :next_page
    28 => :previous_page
    29 => :go_to_page(random_number(edit rng, 0, model.page_count() - 1))
    30 => :pin(fader, channel)
    31 => :unpin(fader)
    32..=33 => :spill(channel)
    34 => :close_spill
    35..=36 =>
      :link(List.filled_by(rng.below(4), _ => random_number(edit rng, 0, channels.size - 1)))
    37..=38 => :unlink(channel)
    39..=40 => :trim(channel, scene.get(channel) else 0)
    else => :refresh
  }
}

fn check_queries(desk: Desk, model: Model) {
  values = model.values()
  for a, value in values {
    if model.has(a) {
      expect desk.value(a) == value and desk.members(a) == model.members(a)
    } else {
      expect desk.value(a) is none and desk.members(a) is none
    }

    for b in 0..values.size {
      expect desk.are_linked(a, b) == (model.has(a) and model.has(b) and model.are_linked(a, b))
    }
  }

  for fader, slot in model.slots {
    expect (desk.channel_on(fader), desk.is_held(fader), desk.pinned_to(fader))
      == (slot.channel, slot.is_held, slot.pin)
  }

  expect desk.next_channel() == values.size
  expect (desk.open_group(), desk.page(), desk.page_count())
    == (model.open_group(), model.page(), model.page_count())
}

// Links are pushed against their limits and drawn on again far more often than by `random_event`.
fn linking_event(edit rng: Rng, model: Model, surface: Surface, channels: [Channel]) -> Event {
  channel = rng.below(channels.size)
  match rng.below(4) {
    0 => :link(List.filled_by(2 + rng.below(5), _ => rng.below(channels.size)))
    1 => :set(channel, random_number(edit rng, channels[channel].low, channels[channel].high))
    else => random_event(edit rng, model, surface, channels)
  }
}

// Channels are trimmed in links that are pushed against their limits, and lose and gain partners.
fn trimming_event(edit rng: Rng, model: Model, surface: Surface, channels: [Channel]) -> Event {
  if rng.below(4) > 0 { return linking_event(edit rng, model, surface, channels) }
  channel = rng.below(channels.size)
  :trim(channel, random_number(edit rng, channels[channel].low, channels[channel].high))
}

// Any number may name a channel that has been removed, but most don't.
fn random_channel(edit rng: Rng, model: Model, count: Int) -> Int {
  present = List.filled_by(count, n => n).filter(n => model.has(n))
  if rng.below(12) > 0 and rng.choice(present) is some(channel) { return channel }
  random_number(edit rng, 0, count - 1)
}

// Groups are changed while they're open, and often only a little, so that there's a place to keep.
// Channels are removed while they're held, linked and pinned.
fn changing_event(edit rng: Rng, model: Model, surface: Surface, channels: [Channel]) -> Event {
  channel = random_channel(edit rng, model, channels.size)
  group = if rng.below(2) == 0 { model.open_group() else channel } else { channel }
  var members = if 0 <= group < channels.size { model.members(group) } else { [] }
  if rng.below(8) == 0 { members.clear() }
  if rng.below(4) == 0 { rng.shuffle(edit members) }
  members.retain(_ => rng.below(5) > 0)
  for _ in 0..rng.below(4) {
    members.insert(rng.below(members.size + 1), random_channel(edit rng, model, channels.size))
  }

  match rng.below(32) {
    0..=3 => :regroup(group, members)
    4..=7 => :next_page
    8..=9 => :spill(channel)
    10 => :pin(rng.below(surface.faders), channel)
    11..=12 => :unpin(rng.below(surface.faders))
    13..=14 | 19 if model.channel_count() < 10 => {
      (high, value) = (random_number(edit rng, 1, 50), random_number(edit rng, 0, 20))
      if rng.below(2) == 0 { members.push(channels.size + rng.below(8) / 7) }
      before: Int? = if rng.below(3) == 0 { none } else { channel }
      :add(Channel { label: "Guest", low: 0, high, value, members }, before)
    }
    15 => :remove(channel)
    16 => :remove(model.slots[rng.below(surface.faders)].channel else channel)
    17..=18 => :link([channel, random_channel(edit rng, model, channels.size)])
    else => random_event(edit rng, model, surface, channels)
  }
}

// Channels are pinned where they are, often on the last page, and unpinned after the list has
// changed.
fn pinning_event(edit rng: Rng, model: Model, surface: Surface, channels: [Channel]) -> Event {
  fader = rng.below(surface.faders)
  match rng.below(10) {
    0 => :go_to_page(model.page_count() - 1)
    1..=2 => :pin(fader, model.slots[fader].channel else 0)
    3..=4 => :unpin(fader)
    5 => :release(fader)
    else => changing_event(edit rng, model, surface, channels)
  }
}

fn check_sessions(
  seed: u64,
  trust_motors: Bool,
  next_event: fn(edit Rng, Model, Surface, [Channel]) -> Event,
) {
  var rng = random.new(seed)
  for _ in 0..5 {
    top = [1, 12, 100, 101, 255][rng.below(5)]
    surface = Surface { faders: 1 + rng.below(4), top, trust_motors }
    var channels = random_channels(edit rng)
    var desk = Desk.new(surface, channels), model = Model.new(surface, channels)
    for step in 0..300 {
      check_queries(desk, model)
      event = next_event(edit rng, model, surface, channels)
      update: faders.Update? = desk.handle(event) catch _ { none }

      // The step and the event are here to be shown by a failure.
      expect (step, event, update) == (step, event, model.handle(event))
      if update is not none and event is :add(channel, _) { channels.push(channel) }
    }
  }
}

test "the desk gives exactly the plain model's answers" (seed: u64, trust_motors: Bool) {
  check_sessions(seed, trust_motors, random_event)
}

test "so it does when channels are linked again and again" (seed: u64, trust_motors: Bool) {
  check_sessions(seed, trust_motors, linking_event)
}

test "so it does when linked channels are trimmed again and again" (seed: u64, trust_motors: Bool) {
  check_sessions(seed, trust_motors, trimming_event)
}

test "so it does when the channels and groups keep changing" (seed: u64, trust_motors: Bool) {
  check_sessions(seed, trust_motors, changing_event)
}

test "so it does when channels are pinned and unpinned meanwhile" (seed: u64, trust_motors: Bool) {
  check_sessions(seed, trust_motors, pinning_event)
}
