import ./light { Band, darkness, daylight }

test "gray glass casts gray by day, and nothing casts anything in the dark" {
  expect floor_color(daylight, clear_glass) == Color { red: 255, green: 255, blue: 255 }
  expect floor_color(daylight, Glass { curve: [40; 8] })
    == Color { red: 102, green: 102, blue: 102 }
  expect floor_color(darkness, clear_glass) == Color {}
}

test "a red lamp casts pure red through dark glass" {
  // The brightness is 20% of 255, and red alone has to supply it: 51 / 0.299 is 171.
  expect floor_color(Lamp.of([:red]), Glass { curve: [20; 8] }) == Color { red: 171 }
}

test "a pale tint is pushed 2.4 times as far from gray" {
  // The light is (2400, 1920, 1920) of 4800, so its gray is 109.6, and it's off by 17.9 and -7.6.
  expect floor_color(daylight, Glass { curve: [40, 40, 40, 40, 40, 40, 40, 70] })
    == Color { red: 153, green: 91, blue: 91 }
}

test "a red lamp casts pink through pale glass, since red alone can't be that bright" {
  // The brightness is 229.5. Full red supplies 76.2 of it, and the rest is 0.701 of 219.
  expect floor_color(Lamp.of([:red]), Glass { curve: [90; 8] })
    == Color { red: 255, green: 219, blue: 219 }
}

test "green looks the brightest of the screen's colors, and blue the darkest" {
  colors = [Color { red: 255 }, Color { green: 255 }, Color { blue: 255 }]
  expect colors.map(color => color.brightness()) == [76, 149, 29]
}

test "a patch's brightness is the share of the lamp that gets through" (lamp: Lamp, glass: Glass) {
  if lamp == darkness { return }
  var given = 0, passed = 0
  for band in Band.all {
    amount = lamp.level(band) * (299 * band.redness + 587 * band.greenness + 114 * band.blueness)
    given += amount * 100
    passed += amount * glass.passes(band)
  }

  expect (floor_color(lamp, glass).brightness() - 255 * passed / given).abs() <= 1
}

test "a lamp glows in the color of its bands" {
  expect glow_color(Lamp.of([:yellow])) == Color { red: 255, green: 255 }
  expect glow_color(daylight) == Color { red: 255, green: 255, blue: 255 }
  expect glow_color(darkness) == Color {}
}
