// Maps a small bank of motorized faders onto many channels.
//
// Describe the channels to `Desk.new`, pass each event to `Desk.handle`, and carry out the `Update`
// that it returns. The package uses no clock and no hardware. Faders, channels and pages are
// numbered from 0.

pub module

// A crash would stop a show, so every index and sum is proved safe.
must only panic explicitly

part src/lemmas

// The terms that the claims are written in, by topic. They are never compiled.
part src/terms/hands, src/terms/moves, src/terms/values, src/terms/trims, src/terms/links
part src/terms/channels, src/terms/pages, src/terms/motors, src/terms/refusals

import ./src/fader as physical { Fader, end_moves, position_of }
import ./src/layout { Layout, removal_keeps_views_right }
import ./src/mix as mixing { Mix, all_fit, fits }
import ./src/problem
import ./src/scale

pub type Value = scale.Value
pub type Position = scale.Position
pub type Channel = mixing.Channel
pub type Change = mixing.Change
pub type Motor = physical.Motor
pub type Label = physical.Label
pub type Problem = problem.Problem

// The hardware.
pub data Surface {
  faders: Size,
  // The position that a fader reports at the top of its travel.
  top: Position,
  // Whether the first report after a touch is the hand's move however far off it is, which suits
  // sliders on a screen. If not, one that's more than a hundredth of the travel from where the
  // fader was expected only says where it is, so catching a fader can't make a value leap.
  trust_motors: Bool = false,
} where faders >= 1, top >= 1

pub type Event =
  | touch(fader: Int)
  | release(fader: Int)
  // A position that the hardware reported. Pass in all of them, including the motors' own.
  | move(fader: Int, position: Int)
  // A value that was changed elsewhere. It isn't reported back, but linked channels follow it.
  | set(channel: Int, value: Int)
  // The same for that channel alone. It stays in its link, and moves with the others from its new
  // value. If what a limit is hiding leaves no room for that, the link takes the differences that
  // show.
  | trim(channel: Int, value: Int)
  // A whole scene from elsewhere, with a value for each number that has ever been given. Those for
  // removed channels are ignored. Linked channels take the scene's differences.
  | recall(values: List<Int>)
  | rename(channel: Int, label: Text)
  // The page buttons do nothing at either end.
  | next_page
  | previous_page
  | go_to_page(page: Int)
  // Keeps a channel on a fader, whatever the page.
  | pin(fader: Int, channel: Int)
  | unpin(fader: Int)
  // Shows a group's members on the faders that aren't pinned.
  | spill(group: Int)
  // Goes back to what was shown before the last spill, if one is open.
  | close_spill
  // Has these channels move together, keeping the differences that they have now. Each leaves the
  // link that it was in, but those that come from one link keep what a limit is hiding of theirs.
  // It's refused if they could then never all be within their ranges.
  | link(channels: List<Int>)
  | unlink(channel: Int)
  // Gives a channel a new list of members. With none, it's a plain channel.
  | regroup(channel: Int, members: List<Int>)
  // Adds a channel with the number that `next_channel` gives. In the pages it goes just before the
  // channel that's named, or else last. Its value isn't reported back.
  | add(channel: Channel, before: Int?)
  // Takes a channel away for good, and the others keep their numbers. A fader that's holding it
  // keeps it until the release, but changes nothing.
  | remove(channel: Int)
  // Asks for every label and every free fader's position, as when the hardware is plugged in.
  | refresh

// What the caller has to do after an event. Each list is in order of channel or fader.
pub data Update { changes: List<Change> = [], motors: List<Motor> = [], labels: List<Label> = [] }

pub type Desk { top: Position, trust_motors: Bool, mix: Mix, layout: Layout, faders: List<Fader> }
  claim @layout.channel_count == @mix.strips.size and @layout.pins.size == @faders.size
  // The pages have every channel that exists, an open group has its members, and no view or pin has
  // a channel that was removed.
  claim @layout.is_of(@mix)
  claim every fader in @faders { fits(fader.channel, @mix.strips.size) }
  claim @top >= 1 and every fader in @faders { fader.expected <= @top }
  // A channel is where the hand that's moving it last put it, and a link has one such hand at most.
  claim every fader in @faders { fader.is_in_step(@mix, @top) }
  claim every a, one in @faders {
    every b, other in @faders { a == b or not one.competes_with(other, @mix) }
  }
  // No move has dead travel, since it begins where some channel in its link is ready to follow.
  claim every fader in @faders { fader.has_follower(@mix) }
  claim every number, fader in @faders {
    if fader.label is some(label) { label.fader == number }
  }

// Makes a desk that shows its first page. Its first update has every label and motor position.
pub fn Desk.new(surface: Surface, channels: [Channel]) -> Desk fails Problem {
  claim succeeds == every channel in channels {
    channel.low < channel.high
      and channel.low <= channel.value <= channel.high
      and all_fit(channel.members, channels.size)
  }

  // The desk is the one that the caller described.
  claim if succeeds {
    result.top == surface.top
      and result.trust_motors == surface.trust_motors
      and result.faders.size == surface.faders
      and result.mix.is_described_by(channels)
  }

  // Nothing is held, pinned or open. Each fader is expected at its channel's value.
  claim if succeeds {
    result.open_group() is none and every number, fader in result.faders {
      fader.grip == :free(none)
        and fader.label is none
        and result.pinned_to(number) is none
        and result.is_right_position(number, fader.expected)
    }
  }

  // The pages are in the order of the channels' numbers.
  claim if succeeds {
    every n, channel in result.layout.order() { channel == n }
  }

  // It shows the first page.
  claim if succeeds {
    result.layout.start() == 0 and every number, fader in result.faders {
      fader.channel == result.layout.channel_for(number, 0)
    }
  }

  mix = Mix.new(channels)
  layout = Layout.new(surface.faders, channels.size)
  faders = layout.plan().map(channel => {
    Fader { channel, expected: position_of(channel, mix, surface.top) }
  })

  Desk { top: surface.top, trust_motors: surface.trust_motors, mix, layout, faders }
}

pub fn Desk.value(self, channel: Int) -> Value? {
  if @mix.has(channel) { @mix.strips[channel].value() } else { none }
}

// A channel's members, in the order that a spill shows them. A plain channel has an empty list.
pub fn Desk.members(self, channel: Int) -> List<Int>? {
  if @mix.has(channel) { @mix.strips[channel].members } else { none }
}

// The number that the next added channel will get. It's also how many values a scene needs.
pub fn Desk.next_channel(self) -> Int { @mix.strips.size }

pub fn Desk.are_linked(self, a: Int, b: Int) -> Bool {
  @value(a) is not none and @value(b) is not none and @mix.are_linked(a, b)
}

// The channel that a fader controls now. It's none for an empty fader, or one that doesn't exist.
// A held fader may still have a channel that has been removed.
pub fn Desk.channel_on(self, fader: Int) -> Int? { (try @faders.get(fader)).channel }

pub fn Desk.is_held(self, fader: Int) -> Bool {
  @faders.get(fader) is some(found) and found.is_held()
}

pub fn Desk.pinned_to(self, fader: Int) -> Int? { try @layout.pins.get(fader) }

// The group whose members are being shown, if any.
pub fn Desk.open_group(self) -> Int? { @layout.open_group() }

pub fn Desk.page(self) -> Int { @layout.page() }

pub fn Desk.page_count(self) -> Int { @layout.page_count() }

// Applies an event, and returns what has to be sent because of it.
//
// Its claims are under the same headings as in README.md's "What's proved".
pub fn Desk.handle(edit self, event: Event) -> Update fails Problem {
  // ## Hands

  // A fader is held from its touch to its release. It keeps its channel, and its motor is left
  // alone.
  claim if succeeds { @has_holds_after(old self, event) }
  claim @keeps_held_channels(old self)
  claim if succeeds { result.motors.all(motor => not @is_held(motor.fader)) }

  // A fader is expected at its last report or its last motor target, whichever came later.
  claim if succeeds { @expects_targets(result) }
  claim if succeeds { @expects_last_reports(old self, event, result) }

  // A new hold waits for its first report. Unless motors are trusted, that report changes nothing
  // if it's far off.
  claim if succeeds and event is :touch(fader) and not (old self).is_held(fader) {
    @faders[fader].grip is :caught
  }

  claim if succeeds
      and event is :move(fader, position)
      and (old self).is_surprised(fader, position) {
    result.changes.is_empty()
  }

  // ## Moves

  // A held fader's report carries on its move, or begins one, or else changes nothing. A move that
  // began out of place is re-anchored where it runs out of range.
  claim if succeeds and event is :move(fader, position) and (old self).is_held(fader) {
    @follows_report(old self, fader, position)
  }

  // Going back to a move's anchor gives its channel the level that the move counts from.
  claim if succeeds and event is :move(fader, position) {
    @returns_to_anchor(old self, fader, position)
  }

  // A small movement never makes a large change.
  claim if succeeds and event is :move(fader, position) {
    @is_in_proportion(old self, fader, position)
  }

  // Nothing but its own reports and its release affects a hold, except that a move ends when
  // something happens to its link, or when it's at an end and another hand takes the lead.
  claim if succeeds { @keeps_other_grips(old self, event) }

  // ## Values

  // Only a hand or a change made elsewhere alters a value. Pages, pins, spills and motors never do.
  claim if not (old self).may_change_values(event) {
    @keeps_values(old self, event) and if succeeds { result.changes.is_empty() }
  }

  // A hand or a set reaches only its channel and those linked with it.
  claim if succeeds { (old self).reaches_only_link(event, result) }

  // A channel takes the value that the caller supplies.
  claim if succeeds and event is :set(channel, value) | :trim(channel, value) {
    @value(channel) == value
  }

  claim if succeeds and event is :recall(values) { @shows_scene(values) }

  // The changes are exactly the values that the caller didn't supply and that are now different.
  claim if succeeds { @reports_only_changes(old self, event, result) }
  claim if succeeds { @reports_every_change(old self, event, result) }

  // ## Trims

  // A trim changes no other value, and reports nothing.
  claim if event is :trim(named, _) {
    @keeps_other_values(old self, named) and if succeeds { result.changes.is_empty() }
  }

  // One to the value that the channel has changes nothing, even what a limit is hiding.
  claim if event is :trim(channel, value) and (old self).value(channel) == value {
    succeeds and identical(@mix, old @mix)
  }

  // After any other, the channel's differences count from its new value.
  claim if succeeds and event is :trim(channel, value) and (old self).value(channel) != value {
    @level(channel) == value
  }

  // ## Links

  // Links and their differences don't change unless the event says so.
  claim sets_differences(event) or @has_links_of(old self)

  // The channels that a link or an unlink names are then linked with each other and with no others.
  // One that's removed is linked with none. The rest stay linked as they were.
  claim if succeeds { @has_partners_after(old self, event) }

  // Channels that stay linked with each other keep their exact difference, whatever the event,
  // unless it gives their link the differences that show, or is a trim that changes one of the two.
  claim @keeps_differences(old self, event)

  // A link keeps what a limit is hiding. An unlink forgets it, and so does a scene that changes a
  // value in the link, or a trim that has no room.
  claim if succeeds { @has_bases_after(old self, event) }

  // ## Channels and groups

  // The caller's description never changes, apart from the labels and members that they change.
  claim @has_surface_of(old self)
  claim @keeps_ranges(old self)
  claim if succeeds { @has_members_after(old self, event) }
  claim if succeeds { @has_names_after(old self, event) }

  // Only an add uses up a number, and its channel is as the caller described it.
  claim @next_channel() == (old self).next_channel() + Int(succeeds and event is :add(_, _))
  claim if succeeds and event is :add(channel, _) {
    @mix.has_as_described((old self).next_channel(), channel)
  }

  // It goes just before the one that's named, or else last. The rest keep their order.
  claim if succeeds { @has_order_after(old self, event) }

  // A channel exists until it's removed, and never again.
  claim if succeeds { @has_channels_after(old self, event) }

  // A group closes if it's removed or left with no members, and the others stay open, in order.
  // The faders keep their place in each view.
  claim if succeeds and event is :regroup(_, _) | :add(_, _) | :remove(_) {
    @layout.keeps_groups(old @layout, @mix) and @layout.keeps_places(old @layout)
  }

  // Giving a group the members that it already has changes nothing.
  claim if event is :regroup(group, members) and (old self).members(group) == members {
    succeeds and @mix.strips == old @mix.strips and @layout.has_identical_views(old @layout)
  }

  // ## Pages, pins and spills

  // A fader that nobody holds takes the channel that the layout gives it, and so never has one that
  // was removed.
  claim if succeeds { @follows_layout() }
  claim if succeeds { @shows_no_removed_channel() }

  // Only a pin or an unpin of that fader changes a pin, or the removal of its channel.
  claim if succeeds { @has_pins_after(old self, event) }

  // While the channels and groups stay the same, only a spill or its closing changes which groups
  // are open, and only a page button turns a page, or an unpin that goes back to its channel's
  // place.
  claim if succeeds { @has_views_after(old self, event) }
  claim if succeeds { @has_page_after(old self, event) }

  // ## Motors and labels

  // Whatever is sent is right, and is recorded.
  claim if succeeds {
    result.motors.all(motor => @is_driven_to(motor.fader, motor.position))
  }

  claim if succeeds { result.labels.all(label => @is_labeled(label.fader, label)) }

  // A free fader's motor command and any fader's label are left out only if the record already had
  // them right, and this isn't a refresh. A release or a change of channel always sends the motor.
  claim if succeeds { @sends_due_motors(old self, event, result) }
  claim if succeeds { @sends_due_labels(old self, event, result) }

  // ## Refusals

  // An event is refused only for a good reason, and then nothing has changed.
  claim succeeds == (old self).accepts(event)
  claim if fails { identical(self, old self) }
  claim if event is :link(channels) and (old self).hides_nothing(channels) { succeeds }

  var changes = List<Change>()
  match event {
    :touch(fader) => @faders[@checked_fader(fader)].touch()
    :release(fader) => @faders[@checked_fader(fader)].release()
    :move(fader, position) => changes = @move(@checked_fader(fader), position)
    :set(channel, value) => changes = @set(channel, value)
    :trim(channel, value) => @trim(channel, value)
    :recall(values) => @recall(values)
    :rename(channel, label) => @mix.rename(channel, label)
    :next_page => @layout.next_page()
    :previous_page => @layout.previous_page()
    :go_to_page(page) => @layout.go_to_page(page)
    :pin(fader, channel) => @layout.pin(@checked_fader(fader), @mix.checked_channel(channel))
    :unpin(fader) => @layout.unpin(@checked_fader(fader))
    :spill(group) => @layout.spill(group, @mix.strips[@mix.checked_channel(group)].members)
    :close_spill => @layout.close_spill()
    :link(channels) => @link(channels)
    :unlink(channel) => {
      @link([channel])
      prove @has_moves_of(old self, event)
    }
    :regroup(channel, members) => @regroup(channel, members)
    :add(channel, before) => @add(channel, before)
    :remove(channel) => @remove(channel)
    :refresh => @refresh()
  }

  @update_surface(changes)
}

fn Desk.checked_fader(self, fader: Int) -> Int fails Problem {
  if not 0 <= fader < @faders.size { fail :no_such_fader(fader) }
  fader
}

fn Desk.move(edit self, number: Int, position: Int) -> List<Change> fails Problem {
  require 0 <= number < @faders.size

  claim succeeds == (0 <= position <= @top)
  claim if fails { identical(self, old self) }
  claim @has_holds_of(old self) and @has_links_of(old self)
  claim @mix.has_descriptions_of(old @mix)
  claim if succeeds { @mix.differs_by(result, old @mix) }
  claim if succeeds and (old self).is_surprised(number, position) { result.is_empty() }
  claim if succeeds and (old self).is_held(number) { @follows_report(old self, number, position) }
  claim if succeeds {
    identical(@faders[number], Fader {
      ..(old @faders)[number],
      expected: position,
      grip: @faders[number].grip,
    }) and (@is_held(number) or @faders[number].grip == (old @faders)[number].grip)
  }

  claim if succeeds { @returns_to_anchor(old self, number, position) }

  claim if succeeds {
    every n, was in old @faders {
      n == number
        or identical(
          @faders[n],
          if (old self).takes_lead(:move(number, position), n) {
            Fader { ..was, grip: :resting }
          } else {
            was
          },
        )
    }
  }

  claim if succeeds {
    every change in result {
      @is_held(number) and @channel_on(number) is some(held) and @are_linked(held, change.channel)
    }
  }

  claim if succeeds { @is_in_proportion(old self, number, position) }

  if not 0 <= position <= @top { fail :position_out_of_range(number, position) }

  from = @faders[number].report(position, @top, @trust_motors) else return []
  channel = @faders[number].channel else return []
  if position == from or not @mix.has(channel) { return [] }
  match @faders[number].grip {
    :free(_) => []  // It was the motor that moved it.
    :moving(anchor) => @faders[number].follow_hand(channel, anchor, edit @mix, @top)
    :caught | :resting if @faders.any(other => other.blocks_other_hands(channel, @mix, @top)) => []
    :caught | :resting => @begin_move(number, channel, from)
  }
}

// Gives a hand the lead, and follows it from `from` to where its fader has just reported.
fn Desk.begin_move(edit self, number: Int, channel: Int, from: Position) -> List<Change> {
  proved require 0 <= number < @faders.size and @faders[number].grip is :caught | :resting
  proved require @faders[number].channel == channel and @mix.has(channel)
  proved require from <= @top and from != @faders[number].expected

  claim if not (old self).is_in_place_at(number, from) and @has_run_out(number, from) {
    @is_moving_from_here(number)
  } else {
    @is_anchored_at(old self, number, from)
  }

  end_moves(edit @faders, :other_hand(channel), @mix, @top)
  anchor = @mix.begin_move(channel, from, @top)
  @faders[number].follow_hand(channel, anchor, edit @mix, @top)
}

fn Desk.set(edit self, channel: Int, value: Int) -> List<Change> fails Problem {
  claim succeeds == (old self).allows(channel, value)
  claim if fails { identical(self, old self) }
  claim if succeeds { @has_moves_of(old self, :set(channel, value)) }
  claim @has_holds_of(old self) and @has_links_of(old self)
  claim @mix.has_descriptions_of(old @mix)
  claim if succeeds { @value(channel) == value }
  claim if succeeds {
    every change in result {
      change.channel != channel
        and @are_linked(channel, change.channel)
        and @value(change.channel) == change.value
        and (old self).value(change.channel) != change.value
    }
  }

  claim if succeeds {
    every n in 0..@mix.strips.size {
      n == channel or @value(n) == (old self).value(n) or result.any(change => change.channel == n)
    }
  }

  if @value(channel) == value { return [] }
  changes = @mix.set(channel, value)
  end_moves(edit @faders, :set(channel), @mix, @top)
  changes
}

fn Desk.trim(edit self, channel: Int, value: Int) fails Problem {
  claim succeeds == (old self).accepts(:trim(channel, value))
  claim if fails { identical(self, old self) }
  claim if succeeds { @has_moves_of(old self, :trim(channel, value)) }
  claim @has_holds_of(old self)
  claim if (old self).value(channel) == value {
    identical(@mix, old @mix)
  } else if succeeds {
    @mix.is_trim_on(channel, value, old @mix)
  }

  if @value(channel) == value { return }
  @mix.trim(channel, value)
  end_moves(edit @faders, :trim(channel), @mix, @top)
}

fn Desk.recall(edit self, values: [Int]) fails Problem {
  claim succeeds == (old self).allows_scene(values)
  claim if fails { identical(self, old self) }
  claim if succeeds { @has_moves_of(old self, :recall(values)) }
  claim @has_holds_of(old self)
  claim if succeeds { @mix.is_scene_on(values, old @mix) }
  claim if succeeds { @shows_scene(values) }

  links = @mix.recall(values)
  end_moves(edit @faders, :scene(links), @mix, @top)
}

fn Desk.link(edit self, channels: [Int]) fails Problem {
  claim succeeds == (old @mix).can_link(channels)
  claim if fails { identical(self, old self) }
  claim if succeeds { @has_moves_of(old self, :link(channels)) }
  claim if succeeds { @mix.is_link_on(channels, old @mix) }
  claim if succeeds and channels is [only] { @mix.strips[only].shift == 0 }
  claim @has_holds_of(old self) and @mix.strips.size == old @mix.strips.size
  claim every channel, was in old @mix.strips {
    now = @mix.strips[channel]
    now.value() == was.value() and now.low == was.low and now.high == was.high
  }

  has_same_partners = @mix.is_whole_link(channels)
  @mix.link(channels)
  end_moves(edit @faders, :link(channels, has_same_partners), @mix, @top)
}

fn Desk.regroup(edit self, channel: Int, members: [Int]) fails Problem {
  claim succeeds == ((old self).has_channel(channel) and (old @mix).has_all(members))
  claim if fails { identical(self, old self) }
  claim if succeeds { @mix.is_regroup_on(channel, members, old @mix) }
  claim if succeeds {
    @layout.keeps_groups(old @layout, @mix) and @layout.keeps_places(old @layout)
  }

  claim @layout.order() == (old @layout).order()
  claim if (old self).members(channel) == members { @layout.has_identical_views(old @layout) }

  @mix.regroup(channel, members)
  @layout.regroup(channel, members)
}

fn Desk.add(edit self, channel: Channel, before: Int?) fails Problem {
  claim succeeds == (old self).accepts(:add(channel, before))
  claim if fails { identical(self, old self) }
  claim if succeeds {
    @mix.strips.size == old @mix.strips.size + 1
      and @mix.has_as_described(old @mix.strips.size, channel)
      and every n, was in old @mix.strips { identical(@mix.strips[n], was) }
  }

  claim if succeeds { @layout.is_add_on(old @mix.strips.size, before, old @layout) }
  claim if succeeds {
    @layout.keeps_groups(old @layout, @mix) and @layout.keeps_places(old @layout)
  }

  if before is some(named) { _ = @mix.checked_channel(named) }
  @mix.add(channel)
  @layout.add(before)
}

fn Desk.remove(edit self, channel: Int) fails Problem {
  claim succeeds == (old self).has_channel(channel)
  claim if fails { identical(self, old self) }
  claim if succeeds { @has_moves_of(old self, :remove(channel)) }
  claim @has_holds_of(old self)
  claim if succeeds { @mix.is_removal_on(channel, old @mix) }
  claim if succeeds { @layout.has_unpinned_channel(channel, old @layout) }
  claim if succeeds {
    @layout.keeps_groups(old @layout, @mix) and @layout.keeps_places(old @layout)
  }

  claim if succeeds {
    @layout.order() == (old @layout).order().filter(other => other != channel)
  }

  @link([channel])
  end_moves(edit @faders, :removal(channel), @mix, @top)
  @mix.remove(channel)
  @layout.remove(channel)
  proof removal_keeps_views_right(old @layout, @layout, old @mix, @mix, channel)
}

fn Desk.refresh(edit self) {
  claim @has_holds_of(old self)
  claim every number, was in old @faders {
    grip = if was.is_held() { was.grip } else { :free(none) }
    identical(@faders[number], Fader { ..was, grip, label: none })
  }

  for edit fader in @faders { fader.forget_what_was_sent() }
}

// Brings every fader up to date. All motor commands and labels come from here.
fn Desk.update_surface(edit self, take changes: List<Change>) -> Update {
  claim result.changes == changes

  // Nothing here takes hold of a fader, lets one go, or takes a channel from a hand.
  claim @faders.size == old @faders.size
  claim every number, was in old @faders {
    @faders[number].is_held() == was.is_held()
      and (not was.is_held()
        or (@faders[number].channel == was.channel and @faders[number].grip == was.grip))
  }

  claim every motor in result.motors { @expects(motor.fader, motor.position) }
  claim every number, was in old @faders {
    @faders[number].expected == was.expected or result.motors.any(motor => motor.fader == number)
  }

  // A fader that nobody holds takes the channel that the layout gives it.
  claim every number, fader in @faders {
    fader.is_held() or fader.channel == @layout.plan()[number]
  }

  claim every fader in @faders {
    if not fader.is_held() and fader.channel is some(channel) { @has_channel(channel) }
  }

  // A motor is sent only to its channel's position, and always is if it was last sent elsewhere.
  claim every motor in result.motors {
    0 <= motor.fader < @faders.size
      and @faders[motor.fader].grip is :free(sent)
      and sent == motor.position
  }

  claim every number, fader in @faders {
    fader.is_held()
      or (fader.grip == :free(position_of(fader.channel, @mix, @top))
        and ((fader.grip == (old @faders)[number].grip
            and fader.channel == (old @faders)[number].channel)
          or result.motors.any(motor => motor.fader == number)))
  }

  // The same goes for labels, whether or not the fader is held.
  claim every label in result.labels {
    0 <= label.fader < @faders.size and @faders[label.fader].label == label
  }

  claim every number, fader in @faders {
    fader.label is some(label)
      and label.channel == fader.channel
      and label.text
        == (if fader.channel is some(channel) { @mix.strips[channel].label[..] } else { "" })
      and (fader.label == (old @faders)[number].label or result.labels.has(label))
  }

  plan = @layout.plan()
  var update = Update { changes }
  for number, edit fader in @faders {
    invariant every motor in update.motors {
      0 <= motor.fader < number
        and @faders[motor.fader].grip is :free(sent)
        and sent == motor.position
        and @faders[motor.fader].expected == motor.position
    }

    invariant every label in update.labels {
      0 <= label.fader < number and @faders[label.fader].label == label
    }

    fader.assign(plan[number])
    if fader.drive(@mix, @top) is some(position) {
      update.motors.push(Motor { fader: number, position })
    }

    if fader.relabel(number, @mix) is some(label) { update.labels.push(label) }
  }

  update
}
