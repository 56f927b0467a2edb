import faders { Desk, Event, Update }
import random
import ./helpers { change, desk_with, motor, numbered, play, shown }

test "a pinned channel stays, and the others are paged around it" {
  var desk = desk_with(3, numbered(6))
  _ = desk.handle(:pin(fader: 1, channel: 3))
  expect shown(desk, 3) == "0 3 1" and desk.page_count() == 3 and desk.pinned_to(1) == 3
  _ = desk.handle(:next_page)
  expect shown(desk, 3) == "2 3 4"
  _ = desk.handle(:next_page)
  expect shown(desk, 3) == "5 3 -"
}

test "pinning a channel where it is moves nothing, and nor does unpinning it" {
  var desk = desk_with(8, numbered(100))
  page = each(0..12)
  fader = each(0..8)
  _ = desk.handle(:go_to_page(page))
  expect desk.handle(:pin(fader, page * 8 + fader)) == Update {}
  expect desk.handle(:unpin(fader)) == Update {}
}

// Pins each fader's channel where it is, on a copy of the desk, and then unpins it.
fn check_pins_in_place(original: Desk, fader_count: Int) {
  paged = List.filled_by(fader_count, fader => fader).filter(fader => {
    original.pinned_to(fader) is none and original.channel_on(fader) is not none
  })

  for fader in paged {
    var desk = copy original
    update = desk.handle(:pin(fader, desk.channel_on(fader) else panic("no channel")))

    // Pinning a page's only channel would leave it empty.
    expect update == Update {} or paged.size == 1
    _ = desk.handle(:unpin(fader))
    expect shown(desk, fader_count) == shown(original, fader_count)
  }
}

test "that holds after any pages, pins and spills" (seed: u64) {
  var rng = random.new(seed)
  (fader_count, channel_count) = (1 + rng.below(5), 1 + rng.below(14))
  var channels = numbered(channel_count)
  for edit channel in channels {
    for _ in 0..=rng.below(8) { channel.members.push_unique(rng.below(channel_count)) }
  }

  var desk = desk_with(fader_count, channels)
  for _ in 0..200 {
    event: Event = match rng.below(9) {
      0..=1 => :next_page
      2 => :previous_page
      3 => :pin(rng.below(fader_count), rng.below(channel_count))
      4..=6 => :unpin(rng.below(fader_count))
      7 => :spill(rng.below(channel_count))
      else => :close_spill
    }

    _ = desk.handle(event)
    check_pins_in_place(desk, fader_count)
  }
}

test "pinning a channel that was held through a page change makes room for the one that it hid" {
  var desk = desk_with(4, numbered(12))
  _ = play(edit desk, [:touch(0), :next_page])
  expect shown(desk, 4) == "0 5 6 7"
  _ = desk.handle(:pin(fader: 0, channel: 0))
  expect shown(desk, 4) == "0 4 5 6"
}

test "pinning a member that's listed twice takes both from the pages" {
  var channels = numbered(4)
  channels[3].members = [0, 1, 0, 2]
  var desk = desk_with(4, channels)
  _ = play(edit desk, [:spill(3), :pin(fader: 0, channel: 0)])
  expect shown(desk, 4) == "0 1 2 -"
}

test "faders that are between two pages have the earlier one's number" {
  var desk = desk_with(4, numbered(12))
  _ = play(edit desk, [:pin(fader: 3, channel: 11), :next_page, :unpin(3)])
  expect shown(desk, 4) == "3 4 5 6" and desk.page() == 0
  _ = desk.handle(:previous_page)
  expect shown(desk, 4) == "0 1 2 3" and desk.page() == 0
}

test "no channel is skipped when a pin leaves the faders between two pages" {
  var desk = desk_with(4, numbered(12))
  _ = play(edit desk, [:next_page, :pin(fader: 0, channel: 4)])
  expect shown(desk, 4) == "4 5 6 7"

  (event, expected) =
    each((faders.Event.next_page, "4 7 8 9"), (faders.Event.previous_page, "4 3 5 6"))
  _ = desk.handle(event)
  expect shown(desk, 4) == expected
}

test "pinning the last page's only channel doesn't leave an empty page" {
  var desk = desk_with(3, numbered(4))
  _ = play(edit desk, [:next_page, :pin(fader: 0, channel: 3)])
  expect shown(desk, 3) == "3 1 2"
}

test "with every fader pinned there is one page" {
  var desk = desk_with(1, numbered(4))
  _ = play(edit desk, [:go_to_page(2), :pin(fader: 0, channel: 0)])
  expect desk.handle(:next_page) == Update {} and desk.handle(:previous_page) == Update {}
  expect desk.page() == 0 and desk.page_count() == 1
}

test "a pin waits for the hand on its fader" {
  var desk = desk_with(1, numbered(4))
  expect play(edit desk, [:touch(0), :pin(fader: 0, channel: 3)]) == Update {}
  expect desk.handle(:release(0)).motors == [motor(0, 3)]
}

test "a channel that's held on one fader and pinned to another is on both" {
  var desk = desk_with(2, numbered(4))
  _ = play(edit desk, [:touch(0), :move(0, 0), :pin(fader: 1, channel: 0)])
  expect desk.handle(:move(0, 40)) == Update { changes: [change(0, 40)], motors: [motor(1, 40)] }
}

test "a pin needs a real fader and a real channel" {
  var desk = desk_with(2, numbered(4))
  expect desk.handle(:pin(fader: 2, channel: 0)) fails :no_such_fader(2)
  expect desk.handle(:pin(fader: 0, channel: 4)) fails :no_such_channel(4)
  expect desk.handle(:unpin(2)) fails :no_such_fader(2)
}
