fn dimmer(value: Value) -> Channel { Channel { label: "Dimmer", low: 0, high: 255, value } }

test "a description that makes no sense is refused" {
  expect Mix.new([dimmer(0), Channel { ..dimmer(0), high: 0 }]) fails :empty_range(1)
  expect Mix.new([dimmer(256)]) fails :value_out_of_range(0, 256)
  expect Mix.new([dimmer(-1)]) fails :value_out_of_range(0, -1)
}

test "a value is set only within its channel's range" {
  var mix = Mix.new([dimmer(0)])
  expect mix.set(0, 255) == []
  expect mix.set(0, 256) fails :value_out_of_range(0, 256)
  expect mix.set(1, 0) fails :no_such_channel(1)
  expect mix.strips[0].value() == 255 and mix.strips[0].position(1023) == 1023
}

test "a hand's move is reported only if it changes the value" {
  var mix = Mix.new([dimmer(0)])
  anchor = Anchor { position: 0, level: 0 }
  expect mix.follow(0, anchor, 1, 1023) == []
  expect mix.follow(0, anchor, 4, 1023) == [Change { channel: 0, value: 1 }]
}
