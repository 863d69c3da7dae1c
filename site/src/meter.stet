// The light meter. It reads the light itself and not the color on the screen, whose rounding could
// rank two close workshops one way in one ring, and the other way in the next.
import ./color {
  brightness_is_the_share, brightness_of, floor_color, is_near, luma_through, strength,
}
import ./glass { Hue, Recipe, shifts_luma_alike }
import ./light { Glass, Lamp, clear_glass, light_through }

// The meter is coarse on purpose, so that only a good lamp moves it far. But rounding can add
// nearly 2 to a gap on the screen, so a step of more than 22 could miss a clear gap of 24.
const brightness_per_step = 21

pub type Reading = Int where 0 <= it <= 12

// The share of the lamp that gets through, out of 255, in whole steps.
pub spec fn reading_of(lamp: Lamp, glass: Glass) -> Int {
  opaque

  given = luma_through(lamp, clear_glass)
  if given == 0 { 0 } else { 255 * luma_through(lamp, glass) / (21 * given) }
}

pub fn meter_reading(lamp: Lamp, glass: Glass) -> Reading {
  claim never panics
  claim terminates
  claim result == reading_of(lamp, glass)

  white = strength(light_through(lamp, clear_glass))
  if white == 0 { return 0 }
  255 * strength(light_through(lamp, glass)) / (brightness_per_step * white)
}

// The number on a patch agrees with the color that it's written on, apart from rounding.
pub proof fn reads_the_brightness(lamp: Lamp, glass: Glass) {
  spec reading = reading_of(lamp, glass)
  claim 21 * reading - 1 <= brightness_of(lamp, glass) <= 21 * (reading + 1)

  brightness_is_the_share(lamp, glass)
  near_in_steps(
    brightness_of(lamp, glass),
    255 * luma_through(lamp, glass),
    luma_through(lamp, clear_glass),
  )
}

proof fn near_in_steps(whole: Int, top: Int, bottom: Int) {
  claim if bottom > 0 and top >= 0 and is_near(whole, top, bottom) {
    21 * (top / (21 * bottom)) - 1 <= whole <= 21 * (top / (21 * bottom) + 1)
  }
}

// Nobody has to rely on their eyes, since the meter shows every clear difference.
pub proof fn shows_every_clear_gap(lamp: Lamp, one: Glass, other: Glass) {
  require floor_color(lamp, one).clearly_outshines(floor_color(lamp, other))
  claim reading_of(lamp, one) > reading_of(lamp, other)

  // One step spans at most 22 of brightness, so it can't hold both.
  reads_the_brightness(lamp, one)
  reads_the_brightness(lamp, other)
}

// Under any lamp, two workshops' readings are as far apart in one color as in another, to within a
// step. They may tie, but they never swap places.
pub proof fn ranks_every_hue_alike(lamp: Lamp, one: Recipe, other: Recipe, a: Hue, b: Hue) {
  spec gap_in_a = reading_of(lamp, one.glass(a)) - reading_of(lamp, other.glass(a))
  spec gap_in_b = reading_of(lamp, one.glass(b)) - reading_of(lamp, other.glass(b))
  claim if gap_in_a < 0 { gap_in_b <= 0 }
  claim (gap_in_a - gap_in_b).abs() <= 1

  shifts_luma_alike(lamp, one, other, a, b)
  equal_gaps_in_steps(
    255 * luma_through(lamp, one.glass(a)),
    255 * luma_through(lamp, other.glass(a)),
    255 * luma_through(lamp, one.glass(b)),
    255 * luma_through(lamp, other.glass(b)),
    21 * luma_through(lamp, clear_glass),
  )
}

proof fn equal_gaps_in_steps(p: Size, q: Size, r: Size, s: Size, step: Size) {
  require p - q == r - s
  claim if step > 0 { (p / step - q / step - (r / step - s / step)).abs() <= 1 }
}
