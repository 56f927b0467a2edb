import faders { Label, Update }
import ./helpers { change, desk_with, motor, numbered, percent, play, shown }

test "a new page moves the motors and changes the labels, but no value" {
  var desk = desk_with(2, numbered(3))
  expect desk.handle(:next_page) == Update {
    motors: [motor(0, 2), motor(1, 0)],
    labels: [
      Label { fader: 0, channel: 2, text: "Ch 2" },
      Label { fader: 1, channel: none, text: "" },
    ],
  }

  expect desk.handle(:move(0, 1)) == Update {}
  expect [0, 1, 2].all(channel => desk.value(channel) == channel)
}

test "the page buttons stop at each end" {
  var desk = desk_with(8, numbered(100))
  expect desk.page_count() == 13 and desk.handle(:previous_page) == Update {}
  _ = desk.handle(:go_to_page(12))
  expect shown(desk, 8) == "96 97 98 99 - - - -" and desk.handle(:next_page) == Update {}
  _ = desk.handle(:previous_page)
  expect desk.page() == 11 and desk.channel_on(0) == 88
  expect desk.handle(:go_to_page(13)) fails :no_such_page(13)
  expect desk.handle(:go_to_page(-1)) fails :no_such_page(-1)
}

test "there is no empty page after a full one" {
  expect desk_with(4, numbered(8)).page_count() == 2
  expect desk_with(4, []).page_count() == 1
}

test "a held fader keeps its channel, and catches up when it's released" {
  var desk = desk_with(2, numbered(6))
  update = play(edit desk, [:touch(0), :move(0, 0), :next_page, :next_page])
  expect shown(desk, 2) == "0 5"
  expect update.motors == [motor(1, 5)] and update.labels.size == 1
  expect desk.handle(:move(0, 70)).changes == [change(0, 70)]

  expect desk.handle(:release(0))
    == Update { motors: [motor(0, 4)], labels: [Label { fader: 0, channel: 4, text: "Ch 4" }] }
}

test "a report that trails a release doesn't reach the fader's new channel" {
  var desk = desk_with(1, numbered(2))
  _ = play(edit desk, [:touch(0), :move(0, 0)])
  update = play(edit desk, [:next_page, :move(0, 70), :release(0), :move(0, 71)])
  expect update == Update {} and desk.value(0) == 70 and desk.value(1) == 1
}

test "a fader that was knocked out of place is driven again for its next channel" {
  var desk = desk_with(1, [percent("Left", 50), percent("Right", 50)])
  expect play(edit desk, [:move(0, 10), :next_page]).motors == [motor(0, 50)]
}

test "a change to a channel on another page is shown when its page is" {
  var desk = desk_with(1, numbered(2))
  expect desk.handle(:set(1, 77)) == Update {}
  expect desk.handle(:next_page).motors == [motor(0, 77)]
}
