import faders { Desk, Surface, Update }
import ./helpers { change, desk_with, motor, numbered, play, shown }

// 7 and 8 are groups, and 9 is a group that holds 7.
fn band() -> Desk {
  var channels = numbered(10)
  channels[7].members = [4, 0, 2, 1]
  channels[8].members = [5]
  channels[9].members = [7, 6]
  desk_with(3, channels)
}

test "a spill shows a group's members in order, and closing it goes back to the same page" {
  var desk = band()
  update = play(edit desk, [:go_to_page(2), :spill(7)])
  expect update.changes == [] and update.motors == [motor(0, 4), motor(1, 0), motor(2, 2)]
  expect desk.open_group() == 7 and desk.page_count() == 2
  _ = desk.handle(:next_page)
  expect shown(desk, 3) == "1 - -"
  _ = desk.handle(:close_spill)
  expect shown(desk, 3) == "6 7 8" and desk.open_group() is none
  expect desk.handle(:close_spill) == Update {}
}

test "a group inside another closes back to it" {
  var desk = band()
  _ = play(edit desk, [:spill(9), :spill(7), :close_spill])
  expect shown(desk, 3) == "7 6 -"
}

test "an unrelated group replaces those that are open" {
  var desk = band()
  _ = play(edit desk, [:spill(9), :spill(7), :spill(8)])
  expect shown(desk, 3) == "5 - -"
  _ = desk.handle(:close_spill)
  expect shown(desk, 3) == "0 1 2"
}

test "a group opens inside the innermost open group that holds it" {
  var channels = numbered(5)
  channels[0].members = [1, 3]
  channels[1].members = [2, 3]
  channels[2].members = [4]
  channels[3].members = [4]
  var desk = desk_with(2, channels)
  _ = play(edit desk, [:spill(0), :spill(1), :spill(2), :spill(3)])
  for group in [3, 1, 0] {
    expect desk.open_group() == group
    _ = desk.handle(:close_spill)
  }

  expect desk.open_group() is none
}

test "groups that hold each other are each opened only once" {
  var channels = numbered(2)
  channels[0].members = [0, 1]
  channels[1].members = [0]
  var desk = desk_with(2, channels)
  _ = play(edit desk, [:spill(0), :spill(0), :spill(1), :spill(0), :close_spill])
  expect desk.open_group() is none
}

test "pinned and held faders stay through a spill" {
  var desk = band()
  _ = play(edit desk, [:pin(fader: 2, channel: 7), :touch(1), :spill(7)])
  expect shown(desk, 3) == "4 1 7"
  _ = desk.handle(:release(1))
  expect shown(desk, 3) == "4 0 7"
}

test "a group's master has its own value" {
  var desk = band()
  _ = play(edit desk, [:pin(fader: 2, channel: 7), :spill(7), :touch(2), :move(2, 7)])
  update = desk.handle(:move(2, 50))
  expect update == Update { changes: [change(7, 50)] }
}

test "only a group can be spilled, and its members have to exist" {
  var desk = band()
  expect desk.handle(:spill(0)) fails :not_a_group(0)
  expect desk.handle(:spill(10)) fails :no_such_channel(10)

  var channels = numbered(2)
  channels[0].members = [2]
  expect Desk.new(Surface { faders: 1, top: 100 }, channels) fails :no_such_channel(2)
}

test "a group that fits once its master is unpinned is shown whole" {
  var channels = numbered(5)
  channels[4].members = [0, 1, 2, 3]
  var desk = desk_with(4, channels)
  _ = play(edit desk, [:pin(fader: 3, channel: 4), :spill(4), :next_page])
  expect shown(desk, 4) == "3 - - 4" and desk.page_count() == 2
  _ = desk.handle(:unpin(3))
  expect (shown(desk, 4), desk.page(), desk.page_count()) == ("0 1 2 3", 0, 1)
}

test "so is one that came to fit while another group was open inside it" {
  var channels = numbered(5)
  channels[4].members = [0, 1, 2, 3]
  channels[3].members = [0]
  var desk = desk_with(4, channels)
  _ = play(edit desk, [:pin(3, 4), :spill(4), :next_page, :spill(3), :unpin(3), :close_spill])
  expect (shown(desk, 4), desk.page(), desk.page_count()) == ("0 1 2 3", 0, 1)
}
