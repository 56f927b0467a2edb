// A plain desk, written from README.md and NOTES.md, that says exactly what each event has to do.
// It shares no code with the package, and has to stay that way.

import faders { Change, Channel, Event, Label, Motor, Surface, Update }

// A channel as it is now. `wanted` is where it would be if it had no limits.
data Track { label: Text, low: Int, high: Int, members: List<Int>, wanted: Int, link: Int }

fn Track.value(self) -> Int { max(@low, min(@high, @wanted)) }

// Whether it wouldn't be beyond a limit if it were moved this far.
fn Track.is_in_range(self, distance: Int) -> Bool { @low <= @wanted + distance <= @high }

// Where a move began, what its channel wanted then, and whether its motor would have been sent
// there.
data Start { position: Int, wanted: Int, is_in_place: Bool }

pub data Slot {
  channel: Int? = none,
  pin: Int? = none,
  is_held: Bool = false,
  has_reported: Bool = false,
  start: Start? = none,
  expected: Int = 0,
  sent_target: Int? = none,
  sent_label: Label? = none,
}

// The faders have been paged past the first `passed` channels of the row, whether pinned or not.
data Row { group: Int?, channels: List<Int>, passed: Int = 0, stays: List<Stay> = [] }

// A channel that was pinned where it was, with its page as far as that channel, and the rest of the
// row.
data Stay { fader: Int, page: List<Int>, rest: List<Int>, is_after_change: Bool = false }

pub type Model {
  surface: Surface,
  tracks: List<Track>,
  pub readonly slots: List<Slot>,
  // The open rows, with the innermost last.
  rows: List<Row>,
}

pub fn Model.new(surface: Surface, channels: [Channel]) -> Model {
  var model = Model {
    surface,
    tracks: List.filled_by(channels.size, n => {
      Channel { label, low, high, value, members } = channels[n]
      Track { label, low, high, members, wanted: value, link: n }
    }),
    slots: List.filled(surface.faders, Slot {}),
    rows: [Row { group: none, channels: List.filled_by(channels.size, n => n) }],
  }

  for fader, channel in model.plan() {
    model.slots[fader] = Slot { channel, expected: model.position_of(channel) }
  }

  model
}

pub fn Model.values(self) -> List<Int> { @tracks.map(track => track.value()) }

// A channel exists for as long as it's in the outermost row.
pub fn Model.has(self, channel: Int) -> Bool { @rows[0].channels.has(channel) }

pub fn Model.channel_count(self) -> Int { @rows[0].channels.size }

pub fn Model.members(self, channel: Int) -> List<Int> { @tracks[channel].members }

pub fn Model.are_linked(self, a: Int, b: Int) -> Bool { @tracks[a].link == @tracks[b].link }

pub fn Model.open_group(self) -> Int? { @row().group }

pub fn Model.page(self) -> Int {
  if @width() == 0 { 0 } else { @skipped() / @width() }
}

pub fn Model.page_count(self) -> Int {
  if @width() == 0 { 1 } else { max(@places().chunks(@width()).count(), 1) }
}

// Returns none if the event has to be refused.
pub fn Model.handle(edit self, event: Event) -> Update? {
  if not @accepts(event) { return none }
  before = @values()
  match event {
    :touch(fader) => @slots[fader].is_held = true
    :release(fader) => if @slots[fader].is_held {
      @slots[fader] = Slot {
        ..@slots[fader],
        is_held: false,
        has_reported: false,
        start: none,
        sent_target: none,
      }
    }
    :move(fader, position) => @move(fader, position)
    :set(channel, value) => if value != before[channel] {
      @move_link(channel, value)
      @end_moves_in_link(channel)
    }
    :trim(channel, value) => if value != before[channel] { @trim(channel, value) }
    :recall(values) => @recall(values)
    :rename(channel, label) => @tracks[channel].label = label
    :next_page => if @page() + 1 < @page_count() { @go_to(@page() + 1) }
    :previous_page => if @width() > 0 and @skipped() > 0 {
      @go_to(if @skipped() % @width() == 0 { @page() - 1 } else { @page() })
    }
    :go_to_page(page) => @go_to(page)
    :pin(fader, channel) => if @slots[fader].pin != channel { @pin(fader, channel) }
    :unpin(fader) => if @slots[fader].pin is not none { @unpin(fader) }
    :spill(group) => @spill(group)
    :close_spill => if @rows.size > 1 { _ = @rows.pop() }
    :link(channels) => @link(channels)
    :unlink(channel) => @link([channel])
    :regroup(channel, members) => {
      was = copy self
      @tracks[channel].members = members
      @update_rows(was, was.rows[0].channels)
    }
    :add(channel, named) => @add(channel, named)
    :remove(channel) => @remove(channel)
    :refresh => for edit slot in @slots { (slot.sent_target, slot.sent_label) = (none, none) }
  }

  var update = @show()
  for channel, value in @values().first_items(before.size) {
    is_supplied =
      event is :recall(_) or (event is :set(named, _) | :trim(named, _) and named == channel)
    if value != before[channel] and not is_supplied {
      update.changes.push(Change { channel, value })
    }
  }

  update
}

fn Model.accepts(self, event: Event) -> Bool {
  match event {
    :touch(fader) | :release(fader) | :unpin(fader) => 0 <= fader < @slots.size
    :move(fader, position) => 0 <= fader < @slots.size and 0 <= position <= @surface.top
    :set(channel, value) | :trim(channel, value) => @allows(channel, value)
    :recall(values) => values.size == @tracks.size
      and every n, value in values { @allows(n, value) or not @has(n) }
    :rename(channel, _) | :unlink(channel) | :remove(channel) => @has(channel)
    :go_to_page(page) => 0 <= page < @page_count()
    :pin(fader, channel) => 0 <= fader < @slots.size and @has(channel)
    :spill(group) => @has(group) and @members(group).size > 0
    :link(channels) => channels.all(channel => @has(channel))
      and can_all_be_in_range(channels.map(channel => @joining(channels, channel)))
    :regroup(channel, members) => (members + [channel]).all(n => @has(n))
    :add(channel, named) => channel.low < channel.high
      and channel.low <= channel.value <= channel.high
      and channel.members.all(n => @has(n) or n == @tracks.size)
      and (named is none or @rows[0].channels.any(n => n == named))
    :next_page | :previous_page | :close_spill | :refresh => true
  }
}

fn Model.allows(self, channel: Int, value: Int) -> Bool {
  @has(channel) and @tracks[channel].low <= value <= @tracks[channel].high
}

fn Model.move(edit self, fader: Int, position: Int) {
  top = @surface.top
  slot = copy @slots[fader]
  @slots[fader].expected = position
  if not slot.is_held { return }

  @slots[fader].has_reported = true
  channel = slot.channel else return
  if not @has(channel) { return }
  steps = (position - slot.expected).abs()
  if steps == 0 { return }
  if not slot.has_reported and not @surface.trust_motors and (steps - 1) * 100 >= top { return }

  if slot.start is none {
    leader = @slots.first_where(other => other.start is not none and @holds_link_of(other, channel))
    if leader is some(other) and other.expected != 0 and other.expected != top { return }
    @end_moves_in_link(channel)
    @slots[fader].start = @begin(channel, slot.expected)
  }

  // The travel that's left covers the range that's left, at no more than twice the plain steepness.
  start = @slots[fader].start else panic("no move")
  Track { low, high, .. } = @tracks[channel]
  distance = (position - start.position).abs()
  limit = nearest(2 * (high - low) * distance, top)
  var change = 0
  if position > start.position {
    room = max(high - start.wanted, 0)
    change = min(nearest(room * distance, top - start.position), limit)
  } else if position < start.position {
    room = max(start.wanted - low, 0)
    change = -min(room - nearest(room * position, start.position), limit)
  }

  @move_link(channel, start.wanted + change)

  limit_ahead = if position < start.position { low } else { high }
  if not start.is_in_place and distance > 0 and @tracks[channel].value() == limit_ahead {
    @slots[fader].start = @begin(channel, position)
  }
}

fn Model.begin(edit self, channel: Int, position: Int) -> Start {
  @bring_back(channel)

  // A fader that's in place at an end begins from that end of the range, unless that's passed.
  track = @tracks[channel]
  is_in_place = position == @position_of(channel)
  var wanted = track.wanted
  if is_in_place and position == 0 { wanted = min(wanted, track.low) }
  if is_in_place and position == @surface.top { wanted = max(wanted, track.high) }
  Start { position, wanted, is_in_place }
}

// Rounds a fraction to the nearest whole number, and an exact half to the even one.
fn nearest(numerator: Int, denominator: Int) -> Int {
  (whole, twice_rest) = (numerator / denominator, 2 * (numerator % denominator))
  if twice_rest > denominator or (twice_rest == denominator and whole % 2 == 1) {
    whole + 1
  } else {
    whole
  }
}

fn Model.holds_link_of(self, slot: Slot, channel: Int) -> Bool {
  slot.channel is some(held) and @are_linked(held, channel)
}

// How far beyond its limit the nearest channel in the link would be, if this one wanted this much.
fn Model.slack(self, channel: Int, wanted: Int) -> Int {
  own = @tracks[channel]
  excesses = @tracks.filter(track => track.link == own.link).map(track => {
    moved = Track { ..track, wanted: track.wanted + wanted - own.wanted }
    moved.wanted - moved.value()
  })

  excesses.min_by(excess => excess.abs()) else panic("no channel")
}

// Has a link that's all beyond a limit come back until its nearest channel is just at it.
fn Model.bring_back(edit self, channel: Int) {
  @move_link(channel, @tracks[channel].wanted - @slack(channel, @tracks[channel].wanted))
}

fn Model.move_link(edit self, channel: Int, wanted: Int) {
  (link, distance) = (@tracks[channel].link, wanted - @tracks[channel].wanted)
  for edit track in @tracks {
    if track.link == link { track.wanted += distance }
  }
}

fn Model.end_moves_in_link(edit self, channel: Int) {
  for fader in 0..@slots.size {
    if @holds_link_of(@slots[fader], channel) { @slots[fader].start = none }
  }
}

// Ends each move whose channel has another value, or is another distance beyond a limit,
// and each that would now have begun with its whole link beyond one.
fn Model.end_upset_moves(edit self, was: Model) {
  for fader in 0..@slots.size {
    channel = @slots[fader].channel else continue
    start = @slots[fader].start else continue
    if @tracks[channel].wanted != was.tracks[channel].wanted or @slack(channel, start.wanted) != 0 {
      @slots[fader].start = none
    }
  }
}

fn Model.trim(edit self, channel: Int, value: Int) {
  was = copy self
  @bring_back(channel)
  if @trimmed(channel, value) is some(tracks) {
    @tracks = tracks
  } else {
    var scene = @values()
    scene[channel] = value
    @recall(scene)
  }

  @end_upset_moves(was)
}

// The channels after a trim. Its partners are brought back a step at a time, until the link could
// all be in range. It's none if that would change one of their values.
fn Model.trimmed(self, channel: Int, value: Int) -> List<Track>? {
  partners =
    List.filled_by(@tracks.size, n => n).filter(n => n != channel and @are_linked(n, channel))
  var tracks = copy @tracks
  tracks[channel].wanted = value
  while not can_all_be_in_range(([channel] + partners).map(n => tracks[n])) {
    step = (tracks[partners[0]].value() - tracks[partners[0]].wanted).sign()
    if step == 0 { return none }
    for n in partners {
      tracks[n].wanted += step
      if tracks[n].value() != @tracks[n].value() { return none }
    }
  }

  tracks
}

fn Model.recall(edit self, values: [Int]) {
  was = copy self
  for channel, old_value in was.values() {
    if old_value == values[channel] or not @has(channel) { continue }
    for n, value in values {
      if @are_linked(n, channel) { @tracks[n].wanted = value }
    }
  }

  @end_upset_moves(was)
}

// A channel as it joins a link. It and the old partners that are named too are brought back a step
// at a time, until one of them isn't beyond a limit.
fn Model.joining(self, channels: [Int], channel: Int) -> Track {
  own = @tracks[channel]
  partners = channels.filter(n => @are_linked(n, channel)).map(n => @tracks[n])
  var distance = 0
  while not partners.any(partner => partner.is_in_range(distance)) {
    distance += (own.value() - own.wanted).sign()
  }

  Track { ..own, wanted: own.wanted + distance }
}

// Tries each value of the first channel.
fn can_all_be_in_range(tracks: [Track]) -> Bool {
  first = tracks.first() else return true
  any value in first.low..=first.high {
    tracks.all(track => track.is_in_range(value - first.wanted))
  }
}

fn Model.link(edit self, channels: [Int]) {
  (was, link) = (copy self, @unused_link())
  joined = channels.map(n => Track { ..@joining(channels, n), link })
  for at, n in channels { @tracks[n] = joined[at] }

  for channel in channels {
    if any n in 0..@tracks.size { @are_linked(n, channel) != was.are_linked(n, channel) } {
      @end_moves_in_link(channel)
    }
  }

  @end_upset_moves(was)
}

fn Model.unused_link(self) -> Int { 1 + (@tracks.map(track => track.link).max() else 0) }

fn Model.add(edit self, channel: Channel, before: Int?) {
  (was, number) = (copy self, @tracks.size)
  Channel { label, low, high, value, members } = channel
  @tracks.push(Track { label, low, high, members, wanted: value, link: @unused_link() })

  var all_channels = List<Int>()
  for n in was.rows[0].channels {
    if n == before { all_channels.push(number) }
    all_channels.push(n)
  }

  if before is none { all_channels.push(number) }
  @update_rows(was, all_channels)
}

fn Model.remove(edit self, channel: Int) {
  was = copy self
  @link([channel])
  @end_moves_in_link(channel)
  for n, edit track in @tracks {
    track.members = track.members.filter(member => member != channel and n != channel)
  }

  for edit slot in @slots {
    if slot.pin == channel { slot.pin = none }
  }

  @update_rows(was, was.rows[0].channels.filter(n => n != channel))
}

fn Model.row(self) -> Row { @rows.last() else panic("no row") }

fn Model.width(self) -> Int { @slots.count(slot => slot.pin is none) }

// Where the channels that aren't pinned are in the open row.
fn Model.places(self) -> List<Int> {
  channels = @row().channels
  List.filled_by(channels.size, n => n).filter(n => @slots.all(slot => slot.pin != channels[n]))
}

// How many of those come before the faders. A page is never left empty while there's one to show.
fn Model.skipped(self) -> Int {
  if @places().size <= @width() { return 0 }
  @places().find_where(place => place >= @row().passed) else (@places().size - @width())
}

fn Model.go_to(edit self, page: Int) {
  earlier = copy @places().first_items(page * @width())
  @rows[@rows.size - 1].passed = (earlier.last() else -1) + 1
  @rows[@rows.size - 1].stays = []
}

// Where the channel that's paged onto this fader is in the open row.
fn Model.place_on(self, fader: Int) -> Int? {
  if @slots[fader].pin is not none { return none }
  @places().get(@skipped() + @slots[..fader].count(slot => slot.pin is none))
}

fn Model.pin(edit self, fader: Int, channel: Int) {
  for edit row in @rows { row.stays.retain(stay => stay.fader != fader) }
  channels = @row().channels
  if @place_on(fader) is some(place) and channels[place] == channel {
    stay = Stay {
      fader,
      page: channels[@places()[@skipped()]..=place],
      rest: channels[place + 1..],
    }

    @rows[@rows.size - 1].stays.push(stay)
  }

  @slots[fader].pin = channel
}

fn Model.unpin(edit self, fader: Int) {
  @slots[fader].pin = none
  for depth, row in copy @rows {
    stay = row.stays.first_where(stay => stay.fader == fader) else continue
    @rows[depth].stays.retain(other => other.fader != fader)
    if not stay.is_after_change { continue }

    // It stays as it is if that will do, and otherwise tries each place in turn.
    tries = [row.passed] + List.filled_by(row.channels.size, n => n)
    @rows[depth].passed =
      tries.first_where(passed => @showing(Row { ..row, passed }).has_back(stay)) else row.passed
  }
}

// Whether a fader has the listing that was pinned on it, after the channels that it came after.
fn Model.has_back(self, stay: Stay) -> Bool {
  place = @place_on(stay.fader) else return false
  channels = @row().channels
  channels[..=place].last_items(stay.page.size) == stay.page
    and channels[place + 1..].count(n => n == channels[place])
      == stay.rest.count(n => n == channels[place])
}

fn Model.spill(edit self, group: Int) {
  if @rows.any(row => row.group == group) {
    while @row().group != group { _ = @rows.pop() }
  } else {
    while not @row().channels.has(group) { _ = @rows.pop() }
    @rows.push(Row { group, channels: @tracks[group].members })
  }
}

// Gives each open row the channels that it now has to have, and closes the groups that have none.
fn Model.update_rows(edit self, was: Model, all_channels: [Int]) {
  var rows = List<Row>()
  for row in was.rows {
    channels: List<Int> = if row.group is some(n) { @tracks[n].members } else { all_channels }
    if row.group is not none and channels.is_empty() { continue }
    if channels == row.channels {
      rows.push(row)
    } else {
      now = @showing(Row { group: row.group, channels })
      var stays = row.stays.map(stay => Stay { ..stay, is_after_change: true })
      if was.showing(row).skipped() == 0 { stays.clear() }
      rows.push(Row { ..now.row(), passed: now.kept_place(was.showing(row)), stays })
    }
  }

  @rows = rows
}

// This desk, as it would be with just this row open.
fn Model.showing(self, row: Row) -> Model { Model { ..self, rows: [row] } }

// How many channels of the open row have to be passed, for it to begin where it did.
fn Model.kept_place(self, was: Model) -> Int {
  if was.skipped() == 0 { return 0 }
  (old_listings, listings) = (listings_of(was.row()), listings_of(@row()))
  kept = was.places()[was.skipped()..].filter_map(place => listings.find(old_listings[place]))
  var place = kept.first() else {
    earlier = if @width() == 0 { @places().size } else { (@page_count() - 1) * @width() }
    return (@places().first_items(earlier).last() else -1) + 1
  }

  // It goes back over the pinned channels, as far as the first that hadn't been passed.
  unpassed = old_listings[was.row().passed..].filter_map(listing => listings.find(listing))
  while place > (unpassed.first() else place) and not @places().has(place - 1) { place -= 1 }
  place
}

// Each channel of a row, and how many times it has come before.
fn listings_of(row: Row) -> List<(Int, Int)> {
  List.filled_by(row.channels.size, n => {
    (row.channels[n], row.channels[..n].count(channel => channel == row.channels[n]))
  })
}

fn Model.plan(self) -> List<Int?> {
  var waiting = @places()[@skipped()..].map(place => @row().channels[place]).reversed()
  var plan = List<Int?>()
  for slot in @slots {
    plan.push(if slot.pin is none { waiting.pop() } else { slot.pin })
  }

  plan
}

fn Model.position_of(self, channel: Int?) -> Int {
  track = @tracks[channel else return 0]
  nearest((track.value() - track.low) * @surface.top, track.high - track.low)
}

// Brings the faders up to date, and returns the motor commands and labels that it takes.
fn Model.show(edit self) -> Update {
  var update = Update {}
  for fader, planned in @plan() {
    var slot = copy @slots[fader]
    target = @position_of(planned)
    if not slot.is_held and (slot.channel != planned or slot.sent_target != target) {
      slot = Slot { ..slot, channel: planned, sent_target: target, expected: target }
      update.motors.push(Motor { fader, position: target })
    }

    text: Str = if slot.channel is some(channel) { @tracks[channel].label } else { "" }
    label = Label { fader, channel: slot.channel, text }
    if slot.sent_label != label { update.labels.push(label) }
    @slots[fader] = Slot { ..slot, sent_label: label }
  }

  update
}
