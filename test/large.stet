// Runs a usual desk and a very large one through each kind of work, and prints how long it took.

import faders { Channel, Desk, Event, Surface }

data WrongValue { channel: Int }
data LostPlace { channel: Int }

fn time(edit desk: Desk, name: Str, count: Int, event: fn(Int) -> Event) {
  began = Clock.monotonic()
  for n in 0..count { _ = desk.handle(event(n)) }
  Console.print("  {name}: {count} events in {Clock.monotonic() - began}")
}

fn run(fader_count: Size, channel_count: Size, count: Int) {
  Console.print("{fader_count} faders, {channel_count} channels")
  everything = List.filled_by(channel_count, n => n)
  var channels = everything.map(n => Channel { label: "Lamp {n}", low: 0, high: 65535, value: n })
  channels[0].members = everything

  var desk = Desk.new(Surface { faders: fader_count, top: 1023 }, channels)
  time(edit desk, "motor report", count, n => :move(0, n % 1024))
  time(edit desk, "page", count, n => :go_to_page(n % 10))
  time(edit desk, "spill", count, n => if n % 2 == 0 { :spill(0) } else { :close_spill })
  time(edit desk, "pin", count, n => :pin(n % fader_count, n % fader_count))
  time(edit desk, "scene", count, _ => :recall(everything))
  time(edit desk, "link all", count, _ => :link(everything))
  _ = desk.handle(:set(0, 65535))
  time(edit desk, "link all at a limit", count, _ => :link(everything))

  // On the large desk, this leaves nearly half of the link beyond its limit.
  _ = desk.handle(:set(0, 30_000))
  time(edit desk, "trim", count, n => :trim(0, if n % 2 == 0 { 40_000 } else { 30_000 }))
  _ = desk.handle(:set(0, 0))
  _ = desk.handle(:touch(0))
  _ = desk.handle(:move(0, 0))
  time(edit desk, "move all", count, n => :move(0, if n % 2 == 0 { 1023 } else { 0 }))

  // The move is still under way, and each of these has to see whether it can carry on.
  time(edit desk, "trim in a move", count, n => :trim(1, if n % 2 == 0 { 2 } else { 1 }))
  time(edit desk, "link all in a move", count, _ => :link(everything))
  for channel in everything {
    if desk.value(channel) != channel { fail WrongValue { channel } }
  }

  // Both views are away from their start, so each has a place to keep. The two lists of members
  // share nothing, which is the longest search for it.
  for fader in 0..fader_count { _ = desk.handle(:unpin(fader)) }
  _ = desk.handle(:go_to_page(10))
  _ = desk.handle(:spill(0))
  _ = desk.handle(:next_page)
  half = channel_count / 2
  changes = min(count, half)
  time(edit desk, "regroup", changes, n => {
    :regroup(0, if n % 2 == 0 { everything[..half] } else { everything[half..] })
  })

  guest = Channel { label: "Guest", low: 0, high: 1, value: 0 }
  time(edit desk, "add", changes, _ => :add(guest, before: 1))
  time(edit desk, "remove", changes, n => :remove(channel_count - 1 - n))
  for channel in everything {
    expected: Int? = if channel < channel_count - changes { channel } else { none }
    if desk.value(channel) != expected { fail WrongValue { channel } }
  }

  // The last page is pinned where it is, and has to be there after a change at the start.
  _ = desk.handle(:release(0))
  _ = desk.handle(:close_spill)
  _ = desk.handle(:go_to_page(desk.page_count() - 1))
  page = List.filled_by(fader_count, fader => desk.channel_on(fader)).filter_map(shown => shown)
  time(edit desk, "pin in place", page.size, fader => :pin(fader, page[fader]))
  time(edit desk, "add under pins", changes, _ => :add(guest, before: 1))
  time(edit desk, "unpin", page.size, fader => :unpin(fader))
  for fader, channel in page {
    if desk.channel_on(fader) != channel { fail LostPlace { channel } }
  }
}

fn main() {
  run(8, 100, 10_000)
  run(64, 65_536, 100)
}
