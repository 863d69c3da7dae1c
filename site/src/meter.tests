import ./light { darkness, daylight }

test "the meter goes up a step for each 21 of 255, and reads nothing in the dark" {
  // 8% is 20.4 of 255, 9% is 22.95, 98% is 249.9 and 99% is 252.45.
  readings = [0, 8, 9, 98, 99].map(share => meter_reading(daylight, Glass { curve: [share; 8] }))
  expect readings == [0, 0, 1, 11, 12]
  expect meter_reading(darkness, clear_glass) == 0
}
