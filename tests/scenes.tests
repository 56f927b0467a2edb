import faders { Update }
import ./helpers { change, desk_with, motor, numbered, play }

test "a scene drives the free faders, and isn't reported back" {
  var desk = desk_with(2, numbered(3))
  update = play(edit desk, [:touch(0), :move(0, 0), :move(0, 50), :recall([10, 20, 30])])
  expect update == Update { motors: [motor(1, 20)] } and desk.value(2) == 30
  expect desk.handle(:move(0, 55)).changes == [change(0, 19)]
}

test "a scene gives linked channels new differences" {
  var desk = desk_with(2, numbered(2))
  _ = play(edit desk, [:link([0, 1]), :recall([40, 10])])
  expect desk.handle(:set(0, 45)).changes == [change(1, 15)]
}

test "a link that a scene leaves alone still recovers from a limit" {
  var desk = desk_with(2, numbered(3))
  _ = play(edit desk, [:link([0, 2]), :set(0, 100), :recall([100, 50, 100])])
  expect desk.handle(:set(0, 10)).changes == [change(2, 12)]
}

test "a bad scene changes nothing" {
  var desk = desk_with(2, numbered(2))
  expect desk.handle(:recall([5])) fails :wrong_scene_size(2, 1)
  expect desk.handle(:recall([5, 101])) fails :value_out_of_range(1, 101)
  expect desk.value(0) == 0
}
