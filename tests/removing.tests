import faders { Channel, Desk, Event, Label, Update }
import ./helpers { by_fives, change, desk_with, motor, percent, play, shown }

test "the faders keep their place, or go on to the next channel that's still there" {
  var desk = desk_with(4, by_fives(10))
  expect play(edit desk, [:next_page, :remove(1)]) == Update {}
  _ = desk.handle(:remove(4))
  expect shown(desk, 4) == "5 6 7 8"
}

test "if there's none, they show the last page" {
  var desk = desk_with(4, by_fives(10))
  _ = play(edit desk, [:go_to_page(2), :remove(8)])
  expect shown(desk, 4) == "9 - - -"
  _ = desk.handle(:remove(9))
  expect shown(desk, 4) == "4 5 6 7"
}

test "a held fader keeps a removed channel, changes nothing, and holds up no other hand" {
  var desk = desk_with(4, [percent("A", 70), percent("B", 30), percent("C", 50)])
  _ = play(edit desk, [:link([0, 1, 2]), :touch(2), :move(2, 51), :move(2, 90)])
  expect desk.value(0) == 100 and desk.value(1) == 70 and desk.value(2) == 90
  expect desk.handle(:remove(2)) == Update {}
  expect desk.channel_on(2) == 2 and desk.value(2) is none
  expect desk.handle(:move(2, 60)) == Update {}
  expect desk.handle(:refresh).labels[2] == Label { fader: 2, channel: 2, text: "C" }

  _ = play(edit desk, [:touch(1), :move(1, 69), :move(1, 30)])
  expect desk.value(0) == 70 and desk.value(1) == 30
  expect desk.handle(:release(2))
    == Update { motors: [motor(2, 0)], labels: [Label { fader: 2, channel: none, text: "" }] }
}

test "a move carries on when a partner is removed, unless the rest were beyond a limit" {
  var desk = desk_with(3, [percent("A", 50), percent("B", 90), percent("C", 10)])
  _ = play(edit desk, [:link([0, 1, 2]), :touch(0), :move(0, 51), :move(0, 70), :remove(2)])
  expect desk.handle(:move(0, 50)).changes == [change(0, 50), change(1, 90)]

  // B's move begins with it beyond its limit, and only A following.
  _ = play(edit desk, [:move(0, 100), :release(0), :touch(1), :move(1, 99), :remove(0)])
  expect desk.handle(:move(1, 98)).changes == [change(1, 99)]
}

test "a group that loses its last member closes" {
  var channels = by_fives(6)
  (channels[5].members, channels[4].members) = ([4, 0], [1, 2])
  var desk = desk_with(4, channels)
  _ = play(edit desk, [:spill(5), :spill(4), :remove(1), :remove(2)])
  expect shown(desk, 4) == "4 0 - -" and desk.open_group() == 5 and desk.members(4) == []
}

test "a removed group closes, back to a view that has kept its place" {
  var channels = by_fives(10)
  channels[9].members = [0, 1]
  var desk = desk_with(4, channels)
  _ = play(edit desk, [:next_page, :spill(9)])
  expect desk.handle(:remove(2)) == Update {} and desk.handle(:remove(4)) == Update {}
  _ = desk.handle(:remove(9))
  expect shown(desk, 4) == "5 6 7 8" and desk.open_group() is none
}

// Six channels, of which the last was pinned and has been removed.
fn without_last() -> Desk {
  var desk = desk_with(4, by_fives(6))
  _ = play(edit desk, [:pin(fader: 0, channel: 5), :remove(5)])
  desk
}

test "a removed channel is unpinned, and can't be named" {
  var desk = without_last()
  expect shown(desk, 4) == "0 1 2 3" and desk.pinned_to(0) is none
  expect desk.value(5) is none and desk.members(5) is none and not desk.are_linked(5, 5)

  guest = percent("Guest", 60)
  events: List<Event> = [
    :set(5, 30),
    :pin(0, 5),
    :link([0, 5]),
    :unlink(5),
    :remove(5),
    :rename(5, "Back"),
    :spill(5),
    :regroup(5, []),
    :regroup(0, [5]),
    :add(guest, before: 5),
    :add(Channel { ..guest, members: [5] }, none),
  ]

  for event in events { expect desk.handle(event) fails :no_such_channel(5) }
  expect desk.next_channel() == 6
}

test "its number isn't given again, and a scene has a value for it that's ignored" {
  var desk = without_last()
  expect desk.handle(:add(percent("Guest", 101), none)) fails :value_out_of_range(6, 101)
  _ = desk.handle(:add(percent("Guest", 60), none))
  expect desk.value(6) == 60
  expect desk.handle(:recall([5, 10, 15, 20, 25, 61])) fails :wrong_scene_size(7, 6)

  ignored = each(999, 0, Int.min_value(), Int.max_value())
  update = play(edit desk, [:recall([5, 10, 15, 20, 25, ignored, 61]), :next_page])
  expect shown(desk, 4) == "4 6 - -"
  expect update.motors == [motor(0, 25), motor(1, 61), motor(2, 0), motor(3, 0)]
}

test "every channel can be removed" {
  var desk = desk_with(2, by_fives(3))
  _ = play(edit desk, [:next_page, :remove(2), :remove(0), :remove(1)])
  expect (shown(desk, 2), desk.page(), desk.page_count()) == ("- -", 0, 1)
}
