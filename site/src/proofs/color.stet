// Lemmas about colors, for the proofs in color, glass and meter.
part of color

// A color gives away nothing about a glass but the light that came through it.
pub proof fn same_light_looks_the_same(lamp: Lamp, one: Glass, other: Glass) {
  require light_through(lamp, one) == light_through(lamp, other)
  claim floor_color(lamp, one) == floor_color(lamp, other)
}

// A patch's brightness is that share too, though it's rounded twice.
pub proof fn brightness_is_the_share(lamp: Lamp, glass: Glass) {
  spec given = luma_through(lamp, clear_glass)
  spec brightness = floor_color(lamp, glass).brightness()
  claim if given == 0 {
    brightness == 0
  } else {
    is_near(brightness, 255 * luma_through(lamp, glass), given)
  }

  rounds_twice(floor_color(lamp, glass), luma_through(lamp, glass), given)
}

// So two gaps that are equal in the light differ by no more than 3 on the screen.
pub proof fn equal_gaps_look_alike(lamp: Lamp, p: Glass, q: Glass, r: Glass, s: Glass) {
  require luma_through(lamp, p) - luma_through(lamp, q)
    == luma_through(lamp, r) - luma_through(lamp, s)
  claim (
    brightness_of(lamp, p)
      - brightness_of(lamp, q)
      - (brightness_of(lamp, r) - brightness_of(lamp, s))
  ).abs() <= 3

  brightness_is_the_share(lamp, p)
  brightness_is_the_share(lamp, q)
  brightness_is_the_share(lamp, r)
  brightness_is_the_share(lamp, s)
  near_gaps(
    [p, q, r, s].map(glass => brightness_of(lamp, glass)),
    [p, q, r, s].map(glass => 255 * luma_through(lamp, glass)),
    luma_through(lamp, clear_glass),
  )
}

proof fn near_gaps(wholes: [Int], tops: [Int], bottom: Int) {
  require wholes.size == 4 and tops.size == 4 and tops[0] - tops[1] == tops[2] - tops[3]
  claim if bottom > 0 and every i in 0..4 { is_near(wholes[i], tops[i], bottom) } {
    (wholes[0] - wholes[1] - (wholes[2] - wholes[3])).abs() <= 3
  }
}

// Whether a number is at most a half above top / bottom, and less than one and a half below it.
pub spec fn is_near(whole: Int, top: Int, bottom: Int) -> Bool {
  (2 * whole - 1) * bottom <= 2 * top < (2 * whole + 3) * bottom
}

proof fn rounds_twice(color: Color, passed: Int, given: Int) {
  claim if given > 0 and shows_share(color, passed, given) {
    is_near(color.brightness(), 255 * passed, given)
  }
}

proof fn at_most_is_transitive(least: Fraction, middle: Fraction, top: Amount, bottom: Amount) {
  require least.top * middle.bottom <= middle.top * least.bottom
  require middle.top * bottom <= top * middle.bottom
  claim least.top * bottom <= top * least.bottom
}
