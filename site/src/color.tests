import ./light { Band, darkness, daylight }

test "gray glass casts gray by day, and nothing casts anything in the dark" {
  expect floor_color(daylight, clear_glass) == Color { red: 255, green: 255, blue: 255 }
  expect floor_color(daylight, Glass { curve: [40; 8] })
    == Color { red: 102, green: 102, blue: 102 }
  expect floor_color(darkness, clear_glass) == Color {}
}

test "a red lamp casts pure red through dark glass" {
  // The brightness is 20% of 255, and red alone has to supply it: 51 / 0.299 is 171.
  expect floor_color(Lamp.of([:red]), Glass { curve: [20; 8] }) == Color { red: 171 }
}

test "a patch's brightness is the share of the lamp that gets through" (lamp: Lamp, glass: Glass) {
  if lamp == darkness { return }
  var given = 0, passed = 0
  for band in Band.all {
    amount = lamp.level(band) * (299 * band.redness + 587 * band.greenness + 114 * band.blueness)
    given += amount * 100
    passed += amount * glass.passes(band)
  }

  expect (floor_color(lamp, glass).brightness() - 255 * passed / given).abs() <= 1
}

test "a lamp glows in the color of its bands" {
  expect glow_color(Lamp.of([:yellow])) == Color { red: 255, green: 255 }
  expect glow_color(daylight) == Color { red: 255, green: 255, blue: 255 }
  expect glow_color(darkness) == Color {}
}
