import faders { Update }
import ./helpers { change, desk_with, motor, numbered, play, shown }

test "a pinned channel stays, and the others are paged around it" {
  var desk = desk_with(3, numbered(6))
  _ = desk.handle(:pin(fader: 1, channel: 3))
  expect shown(desk, 3) == "0 3 1" and desk.page_count() == 3 and desk.pinned_to(1) == 3
  _ = desk.handle(:next_page)
  expect shown(desk, 3) == "2 3 4"
  _ = desk.handle(:next_page)
  expect shown(desk, 3) == "5 3 -"
}

test "pinning a channel where it is moves nothing, and nor does unpinning it" {
  var desk = desk_with(8, numbered(100))
  page = each(0..12)
  fader = each(0..8)
  _ = desk.handle(:go_to_page(page))
  expect desk.handle(:pin(fader, page * 8 + fader)) == Update {}
  expect desk.handle(:unpin(fader)) == Update {}
}

test "no channel is skipped when a pin leaves the faders between two pages" {
  var desk = desk_with(4, numbered(12))
  _ = play(edit desk, [:next_page, :pin(fader: 0, channel: 4)])
  expect shown(desk, 4) == "4 5 6 7"

  (event, expected) =
    each((faders.Event.next_page, "4 7 8 9"), (faders.Event.previous_page, "4 3 5 6"))
  _ = desk.handle(event)
  expect shown(desk, 4) == expected
}

test "unpinning the first channel puts it back on the first page" {
  var desk = desk_with(2, numbered(4))
  _ = play(edit desk, [:pin(fader: 1, channel: 0), :next_page, :previous_page, :unpin(1)])
  expect shown(desk, 2) == "0 1"
}

test "pinning the last page's only channel doesn't leave an empty page" {
  var desk = desk_with(3, numbered(4))
  _ = play(edit desk, [:next_page, :pin(fader: 0, channel: 3)])
  expect shown(desk, 3) == "3 1 2"
}

test "with every fader pinned there is one page" {
  var desk = desk_with(1, numbered(4))
  _ = play(edit desk, [:go_to_page(2), :pin(fader: 0, channel: 0)])
  expect desk.handle(:next_page) == Update {} and desk.handle(:previous_page) == Update {}
  expect desk.page() == 0 and desk.page_count() == 1
}

test "a pin waits for the hand on its fader" {
  var desk = desk_with(1, numbered(4))
  expect play(edit desk, [:touch(0), :pin(fader: 0, channel: 3)]) == Update {}
  expect desk.handle(:release(0)).motors == [motor(0, 3)]
}

test "a channel that's held on one fader and pinned to another is on both" {
  var desk = desk_with(2, numbered(4))
  _ = play(edit desk, [:touch(0), :move(0, 0), :pin(fader: 1, channel: 0)])
  expect desk.handle(:move(0, 40)) == Update { changes: [change(0, 40)], motors: [motor(1, 40)] }
}

test "of two hands on one channel, the first to move leads, and the other takes over smoothly" {
  var desk = desk_with(2, numbered(1))
  _ = play(edit desk, [:pin(0, 0), :pin(1, 0), :touch(0), :touch(1)])
  _ = play(edit desk, [:move(0, 0), :move(1, 0), :move(1, 60)])
  expect desk.handle(:move(0, 20)) == Update {}
  _ = desk.handle(:release(1))
  expect desk.handle(:move(0, 22)) == Update { changes: [change(0, 61)], motors: [motor(1, 61)] }
}

test "a pin needs a real fader and a real channel" {
  var desk = desk_with(2, numbered(4))
  expect desk.handle(:pin(fader: 2, channel: 0)) fails :no_such_fader(2)
  expect desk.handle(:pin(fader: 0, channel: 4)) fails :no_such_channel(4)
  expect desk.handle(:unpin(2)) fails :no_such_fader(2)
}

test "channels that all fit once a second pin of one is gone are all shown" {
  var desk = desk_with(4, numbered(4))
  _ = play(edit desk, [:pin(0, 0), :pin(1, 0), :next_page, :unpin(1)])
  expect (shown(desk, 4), desk.page(), desk.page_count()) == ("0 1 2 3", 0, 1)
}
