// Plays generated sessions, with several hands at once, against a rig that stands for the hardware
// and the engine. The rig knows only what it sent and what the updates told it. Its motors take
// time, and may travel without reporting, so a hand can catch a fader part of the way.

import faders { Channel, Desk, Event, Label, Surface, Update }
import random
import ./helpers { check_slides, play, shown }

const fader_count = 3
const top = 12

// Some ranges are finer than the faders and some are coarser. 4 and 5 are groups.
const channels: List<Channel> = [
  Channel { label: "A", low: 0, high: 12, value: 6 },
  Channel { label: "B", low: 0, high: 12, value: 9 },
  Channel { label: "C", low: -20, high: 20, value: 1 },
  Channel { label: "D", low: 0, high: 3, value: 0 },
  Channel { label: "E", low: 0, high: 12, value: 12, members: [3, 1, 0, 2] },
  Channel { label: "F", low: 0, high: 12, value: 2, members: [4, 5] },
]

type FaderNumber = Int where 0 <= it <= 2
type ChannelNumber = Int where 0 <= it <= 5
type Amount = Int where -1 <= it <= 13
type Nudge = Int where -2 <= it <= 2

type Step =
  | touch(FaderNumber)
  | release(FaderNumber)
  | move(FaderNumber, Amount)
  | push(FaderNumber, Amount)
  // The motors of the free faders go up to this many steps toward their targets.
  | travel(steps: Amount, is_reported: Bool)
  // A hand takes a fader where it really is, and moves it a little.
  | nudge(FaderNumber, Nudge)
  | set(ChannelNumber, Amount)
  | trim(ChannelNumber, Amount)
  | recall(Amount, Amount)
  | rename(ChannelNumber, Bool)
  | next_page
  | previous_page
  | go_to_page(FaderNumber)
  | pin(FaderNumber, ChannelNumber)
  | unpin(FaderNumber)
  | spill(ChannelNumber)
  | close_spill
  | link(ChannelNumber, ChannelNumber, ChannelNumber)
  | unlink(ChannelNumber)
  | refresh

fn Rig.events_of(edit self, step: Step) -> List<Event> {
  match step {
    :touch(fader) => [:touch(fader)]
    :release(fader) => [:release(fader)]
    :move(fader, position) => [:move(fader, position)]
    :push(fader, position) => [:touch(fader), :move(fader, position)]
    :travel(steps, is_reported) => {
      reports = @run_motors(steps)
      if is_reported { reports } else { [] }
    }
    :nudge(fader, steps) => [:touch(fader), :move(fader, @sliders[fader].position + steps)]
    :set(channel, value) => [:set(channel, value)]
    :trim(channel, value) => [:trim(channel, value)]
    :recall(a, b) => [:recall([a, b, a - b, 1, 12, b])]
    :rename(channel, is_blank) => [:rename(channel, if is_blank { "" } else { "New" })]
    :next_page => [:next_page]
    :previous_page => [:previous_page]
    :go_to_page(page) => [:go_to_page(page)]
    :pin(fader, channel) => [:pin(fader, channel)]
    :unpin(fader) => [:unpin(fader)]
    :spill(group) => [:spill(group)]
    :close_spill => [:close_spill]
    :link(a, b, c) => [:link([a, b, c])]
    :unlink(channel) => [:unlink(channel)]
    :refresh => [:refresh]
  }
}

data Slider {
  is_held: Bool = false,
  is_just_caught: Bool = false,
  // Where it really is.
  position: Int = 0,
  // Its last report or motor target, whichever came later. That's all that the desk can know.
  expected: Int = 0,
  target: Int = 0,
  label: Label? = none,
}

fn Slider.is_traveling(self) -> Bool { not @is_held and @position != @target }

// The origins of linked channels have the differences that they have to keep.
data Output { name: Text, value: Int, link: Int, origin: Int }

data Rig { sliders: List<Slider>, outputs: List<Output>, last_link: Int = channels.size }

// Moves the free faders toward their targets, and returns what they would report.
fn Rig.run_motors(edit self, steps: Int) -> List<Event> {
  var reports = List<Event>()
  for fader, edit slider in @sliders {
    if not slider.is_traveling() or steps <= 0 { continue }
    slider.position += (slider.target - slider.position).clamp(-steps, steps)
    reports.push(:move(fader, slider.position))
  }

  reports
}

// Does what the hardware and the engine did before the desk heard of it.
fn Rig.note(edit self, event: Event) {
  match event {
    :touch(fader) => {
      if not @sliders[fader].is_held { @sliders[fader].is_just_caught = true }
      @sliders[fader].is_held = true
    }
    :release(fader) => @sliders[fader].is_held = false
    :move(fader, position) => {
      @sliders[fader].position = position
      @sliders[fader].expected = position
      @sliders[fader].is_just_caught = false
    }
    :set(channel, value) => @outputs[channel].value = value
    :trim(channel, value) => @trim(channel, value)
    :rename(channel, name) => @outputs[channel].name = name
    :link(linked) => @link(linked)
    :unlink(channel) => @link([channel])
    :recall(values) => {
      before = copy @outputs
      for n, edit output in @outputs {
        output.value = values[n]
        for other, was in before {
          if was.link == output.link and was.value != values[other] { output.origin = values[n] }
        }
      }
    }
    else => {}
  }
}

fn Rig.link(edit self, linked: [Int]) {
  @last_link += 1
  link = @last_link
  before = copy @outputs
  for n in linked {
    partners = linked.filter(m => before[m].link == before[n].link)
    distance = distance_of(before, partners) else panic("a difference was lost")
    @outputs[n] = Output { ..before[n], link, origin: before[n].origin + distance }
  }
}

// Only this channel gets a new origin, so its partners have to keep their differences. If
// their values then can't be accounted for, the link takes the differences that show.
fn Rig.trim(edit self, channel: Int, value: Int) {
  if @outputs[channel].value == value { return }
  linked = @linked_with(channel)
  var distance = distance_of(@outputs, linked) else panic("a difference was lost")

  // It has to be able to come into range along with each of them.
  own = channels[channel]
  for n in linked.filter(n => n != channel) {
    origin = @outputs[n].origin
    distance = distance.clamp(
      channels[n].low - origin - (own.high - value),
      channels[n].high - origin + (value - own.low),
    )
  }

  @outputs[channel] = Output { ..@outputs[channel], value, origin: value - distance }
  if distance_of(@outputs, linked) is none {
    for n in linked { @outputs[n].origin = @outputs[n].value }
  }
}

fn Rig.linked_with(self, channel: Int) -> List<Int> {
  List.filled_by(channels.size, n => n).filter(n => @outputs[n].link == @outputs[channel].link)
}

// The one distance, if there is one, that takes each of these channels from its origin to its value
// or its limit, without taking them all beyond a limit.
fn distance_of(outputs: [Output], linked: [Int]) -> Int? {
  distances = linked.map(n => outputs[n].value - outputs[n].origin)
  distances.first_where(distance => {
    every n in linked {
      outputs[n].value == max(channels[n].low, min(channels[n].high, outputs[n].origin + distance))
    }
  })
}

// The channel that an event may move, along with its link.
fn Rig.moved_by(self, event: Event) -> Int? {
  match event {
    :move(fader, _) if @sliders[fader].is_held => (try @sliders[fader].label).channel
    :set(channel, _) => channel
    else => none
  }
}

fn Rig.carry_out(edit self, event: Event, update: Update) {
  for change in update.changes {
    moved = @moved_by(event) else panic("{event} changed a value")
    expect @outputs[change.channel].link == @outputs[moved].link
    expect @outputs[change.channel].value != change.value
    @outputs[change.channel].value = change.value
  }

  for motor in update.motors {
    edit slider = @sliders[motor.fader]
    expect not slider.is_held
    slider.target = motor.position
    slider.expected = motor.position
  }

  for label in update.labels {
    edit slider = @sliders[label.fader]
    if slider.is_held and slider.label is some(was) { expect was.channel == label.channel }
    slider.label = label
  }
}

fn Rig.check_values(self, desk: Desk) {
  for n, output in @outputs {
    expect desk.value(n) == output.value
    expect channels[n].low <= output.value <= channels[n].high
    expect distance_of(@outputs, @linked_with(n)) is not none
  }
}

fn Rig.check_sliders(self, desk: Desk, untouched: Desk) {
  for fader, slider in @sliders {
    channel = desk.channel_on(fader)
    text: Str = if channel is some(n) { @outputs[n].name } else { "" }
    expect slider.label == Label { fader, channel, text }
    if slider.is_held { continue }

    expect channel == untouched.channel_on(fader)
    if channel is some(n) {
      span = channels[n].high - channels[n].low
      expect 2 * (slider.target * span - (@outputs[n].value - channels[n].low) * top).abs() <= span
    } else {
      expect slider.target == 0
    }
  }
}

// Once every hand has let go, no fader has dead travel, and each takes a channel that isn't linked
// smoothly to both its ends.
fn Rig.check_reach(self, original: Desk) {
  var desk = copy original, rig = copy self
  for fader in 0..fader_count {
    rig.note(:release(fader))
    rig.carry_out(:release(fader), desk.handle(:release(fader)))
  }

  rig.carry_out(:refresh, desk.handle(:refresh))
  for fader, slider in rig.sliders {
    n = desk.channel_on(fader) else continue
    check_response(desk, fader, slider.target, channels[n], @outputs[n].value)
    if @outputs.count(output => output.link == @outputs[n].link) > 1 { continue }
    check_slides(desk, fader, slider.target, top, channels[n].low, channels[n].high)
  }
}

// However a hand's channel came to be at a limit, and wherever its fader is, moving away from that
// limit changes a value once the other hands have let go.
fn Rig.check_way_back(self, original: Desk) {
  for fader, slider in @sliders {
    n = original.channel_on(fader) else continue
    if not slider.is_held or channels[n].low < @outputs[n].value < channels[n].high { continue }

    var desk = copy original
    for other in 0..fader_count {
      if other != fader { _ = desk.handle(:release(other)) }
    }

    check_response(desk, fader, slider.expected, channels[n], @outputs[n].value)
  }
}

// A fader changes some value as soon as it has gone a whole value's worth of steps from `start`,
// unless its channel is already at that end.
fn check_response(original: Desk, fader: Int, start: Int, channel: Channel, value: Int) {
  steps = top.ceil_div(channel.high - channel.low)
  for (position, limit) in [(start - steps, channel.low), (start + steps, channel.high)] {
    if value == limit or not 0 <= position <= top { continue }
    var desk = copy original
    expect play(edit desk, [:touch(fader), :move(fader, start), :move(fader, position)]).changes
      != []
  }
}

// A report changes just what it would if every other hand that's at an end of its travel had let
// go.
fn Rig.check_nobody_blocks(self, original: Desk, event: Event) {
  :move(fader, position) = event else return
  if not 0 <= position <= top { return }

  var desk = copy original, without = copy original
  for other, slider in @sliders {
    if other != fader and slider.expected is 0 | sessions.top {
      _ = without.handle(:release(other))
    }
  }

  expect desk.handle(event).changes == without.handle(event).changes
}

// A value never moves against the hand.
fn check_direction(before: Rig, after: Rig, event: Event) {
  :move(fader, position) = event else return
  direction = (position - before.sliders[fader].expected).sign()
  for n, output in after.outputs {
    moved = (output.value - before.outputs[n].value).sign()
    expect moved == 0 or moved == direction
  }
}

// No value moves more than twice as fast as the held channel would on the plain scale, give or take
// one for rounding.
fn check_steepness(before: Rig, after: Rig, event: Event) {
  :move(fader, position) = event else return
  held = before.moved_by(event) else return
  span = channels[held].high - channels[held].low
  steps = (position - before.sliders[fader].expected).abs()
  for n, output in after.outputs {
    expect (output.value - before.outputs[n].value).abs() <= 2 * span * steps / top + 1
  }
}

// A fader that's caught away from where it was expected changes nothing. A hundredth of this travel
// rounds up to one step.
fn check_catch(before: Rig, event: Event, update: Update) {
  :move(fader, position) = event else return
  slider = before.sliders[fader]
  if slider.is_just_caught and (position - slider.expected).abs() > 1 {
    expect update.changes == []
  }
}

// Whatever the desk expected, a value changes by no more than the hand's real movement is worth, or
// a hundredth of the travel if that's more.
fn check_real_movement(before: Rig, after: Rig, event: Event) {
  :move(fader, position) = event else return
  held = before.moved_by(event) else return
  span = channels[held].high - channels[held].low
  steps = max((position - before.sliders[fader].position).abs(), 1)
  for n, output in after.outputs {
    expect (output.value - before.outputs[n].value).abs() <= 2 * span * steps / top + 1
  }
}

// Pages from the start to the end of the open row, and expects each unpinned channel once, in
// order.
fn check_pages(original: Desk) {
  var desk = copy original, seen = List<Int>()
  pins = List.filled_by(fader_count, fader => desk.pinned_to(fader))
  for _ in 0..=desk.page() { _ = desk.handle(:previous_page) }
  for page in 0..desk.page_count() {
    expect desk.page() == page
    for fader, pin in pins {
      if pin is not none {
        expect desk.channel_on(fader) == pin
      } else if desk.channel_on(fader) is some(channel) {
        seen.push(channel)
      }
    }

    _ = desk.handle(:next_page)
  }

  row: List<Int> = if desk.open_group() is some(n) {
    channels[n].members
  } else {
    [0, 1, 2, 3, 4, 5]
  }

  if pins.has(none) { expect seen == row.filter(channel => not pins.has(channel)) }
}

// Returns how many times a hand caught a fader that was on its way to its target.
fn run_session(steps: [Step], trust_motors: Bool) -> Int {
  var desk = Desk.new(Surface { faders: fader_count, top, trust_motors }, channels)
  var untouched = copy desk
  var rig = Rig {
    sliders: List.filled(fader_count, Slider {}),
    outputs: List.filled_by(channels.size, n => {
      Output {
        name: channels[n].label,
        value: channels[n].value,
        link: n,
        origin: channels[n].value,
      }
    }),
  }

  rig.carry_out(:refresh, desk.handle(:refresh))
  var catches = 0
  for step in steps {
    for event in rig.events_of(step) {
      if event is :touch(fader) and rig.sliders[fader].is_traveling() { catches += 1 }
      check_event(edit desk, edit untouched, edit rig, event, trust_motors)
    }
  }

  catches
}

// `untouched` is a desk that hears of everything but the touches and the links. Its values aren't
// the same, so it might refuse a link.
fn check_event(
  edit desk: Desk,
  edit untouched: Desk,
  edit rig: Rig,
  event: Event,
  trust_motors: Bool,
) {
  rig.check_nobody_blocks(desk, event)
  before = copy rig
  was_shown = shown(desk, fader_count)
  update = desk.handle(event) catch _ {
    expect shown(desk, fader_count) == was_shown
    rig.check_values(desk)
    return
  }

  if event is not :touch(_) | :link(_) { _ = untouched.handle(event) }
  rig.note(event)
  rig.carry_out(event, update)
  rig.check_values(desk)
  rig.check_sliders(desk, untouched)
  rig.check_reach(desk)
  rig.check_way_back(desk)
  check_direction(before, rig, event)
  check_steepness(before, rig, event)
  if not trust_motors {
    check_catch(before, event, update)
    check_real_movement(before, rig, event)
  }

  check_pages(untouched)
}

test "the rules hold through any session" (steps: List<Step>, trust_motors: Bool) {
  _ = run_session(steps, trust_motors)
}

test "the rules hold through any session that begins with links" (
  steps: List<Step>,
  trust_motors: Bool,
) {
  start: List<Step> = [:link(0, 1, 2), :link(3, 4, 4), :push(1, 9), :move(1, 12)]
  _ = run_session(start + steps, trust_motors)
}

// Channel 2 pushes its two partners some way, perhaps beyond their limits, and then leaves them.
test "the rules hold through any session that begins with a link losing a channel" (
  steps: List<Step>,
  value: Amount,
  trust_motors: Bool,
) {
  start: List<Step> = [:link(0, 1, 2), :set(2, value), :unlink(2)]
  _ = run_session(start + steps, trust_motors)
}

// Two links are pushed some way, perhaps beyond their limits, and a third draws on them.
test "the rules hold through any session that begins with linking again" (
  steps: List<Step>,
  values: [Amount; 3],
  named: [ChannelNumber; 3],
  trust_motors: Bool,
) {
  pushes: List<Step> = [:link(0, 1, 2), :link(3, 4, 5), :set(0, values[0]), :set(5, values[1])]
  again: List<Step> = [:link(named[0], named[1], named[2]), :set(named[0], values[2])]
  _ = run_session(pushes + again + steps, trust_motors)
}

// A link is pushed some way, perhaps beyond its limits, and then trimmed.
test "the rules hold through any session that begins with a trim" (
  steps: List<Step>,
  values: [Amount; 2],
  trimmed: ChannelNumber,
  trust_motors: Bool,
) {
  start: List<Step> = [:link(0, 1, 2), :set(2, values[0]), :trim(trimmed % 3, values[1])]
  _ = run_session(start + steps, trust_motors)
}

// The channel is changed under a hand, which leaves its fader out of place.
test "the rules hold through any session that begins with a cue under a hand" (
  steps: List<Step>,
  positions: [Amount; 3],
  value: Amount,
  is_linked: Bool,
  trust_motors: Bool,
) {
  link = if is_linked { Step.link(0, 1, 2) } else { Step.unlink(0) }
  start: List<Step> = [link, :push(0, 6), :move(0, positions[0]), :set(0, value)]
  moves: List<Step> = [:move(0, positions[1]), :move(0, positions[2])]
  _ = run_session(start + moves + steps, trust_motors)
}

// The new page sends fader 0 from 6 to the bottom.
test "the rules hold wherever a fader is caught on its way to a new page" {
  travel = Step.travel(each(0..=5), each(false, true))
  others = each(Step.refresh, :nudge(1, 1), :travel(1, true))
  start: List<Step> = [:travel(top, true), :next_page, travel, :touch(0), others]
  expect run_session(start + [:nudge(0, each(-1..=2)), :nudge(0, 1)], false) >= 1
}

// Generated lists are short, and some states take many steps to reach.
test "the rules hold through a long session" (steps: [Step; 32], seed: u64, trust_motors: Bool) {
  var rng = random.new(seed)
  _ = run_session(List.filled_by(150, _ => steps[rng.below(32)]), trust_motors)
}
