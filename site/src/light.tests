const ramp = Glass { curve: [10, 20, 30, 40, 50, 60, 70, 80] }

test "daylight through clear glass stirs the three senses equally" {
  expect light_through(daylight, clear_glass) == Light { red: 4800, green: 4800, blue: 4800 }
}

test "each band is multiplied by itself, and then they're added" {
  // Blue gives 1 × 20 of (0, 1, 4), and orange gives 3 × 70 of (3, 1, 0).
  lamp = Lamp { levels: [0, 1, 0, 0, 0, 0, 3, 0] }
  expect light_through(lamp, ramp) == Light { red: 630, green: 230, blue: 80 }
}

test "a dimmer copy of a lamp is the same mix" {
  lamp = Lamp { levels: [0, 2, 0, 0, 0, 0, 4, 0] }
  expect lamp.is_same_mix(Lamp { levels: [0, 1, 0, 0, 0, 0, 2, 0] })
  expect not lamp.is_same_mix(Lamp { levels: [0, 1, 0, 0, 0, 0, 3, 0] })
  expect not lamp.is_same_mix(darkness) and not darkness.is_same_mix(lamp)
}
