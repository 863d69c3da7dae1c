// Light, as eight bands of the spectrum. A lamp gives so much of each band, a glass passes a share
// of each, and the eye adds up what's left into just three amounts. That's why two different
// glasses can look the same.
import json { Json }

part proofs/light

pub const band_count = 8
pub const full_level = 4

// The numbers say how strongly a band stirs the eye's three senses. Each column adds up to 12, so
// an even mix of the bands is white. The swatch is only for labels and charts.
pub table Band | label: Str | redness: Int | greenness: Int | blueness: Int | swatch: Literal {
  violet       | "Violet"   | 2            | 0              | 4             | "#a564ff"
  blue         | "Blue"     | 0            | 1              | 4             | "#4468ff"
  azure        | "Azure"    | 0            | 2              | 3             | "#1eb2ff"
  green        | "Green"    | 0            | 3              | 1             | "#14d673"
  lime         | "Lime"     | 1            | 3              | 0             | "#8ee622"
  yellow       | "Yellow"   | 2            | 2              | 0             | "#f7e02c"
  orange       | "Orange"   | 3            | 1              | 0             | "#ff8c1f"
  red          | "Red"      | 4            | 0              | 0             | "#ff3d36"
}

pub type Level = Int where 0 <= it <= full_level
pub type Percent = Int where 0 <= it <= 100

pub data Lamp is Json { levels: [Level; band_count] }

pub const daylight = Lamp { levels: [full_level; band_count] }
pub const darkness = Lamp { levels: [0; band_count] }

pub fn Lamp.level(self, band: Band) -> Level { @levels[Int(band)] }

// A lamp that has these bands fully raised, and no others.
pub fn Lamp.of(bands: [Band]) -> Lamp {
  var lamp = darkness
  for band in bands { lamp.levels[Int(band)] = full_level }
  lamp
}

// Whether two lamps mix the bands in the same proportions. The eye adjusts to a lamp's strength, so
// such lamps show the same thing.
pub fn Lamp.is_same_mix(self, other: Lamp) -> Bool {
  claim result == are_in_proportion(self, other)
  claim if other == daylight { result == (is_even(self) and self != darkness) }

  (mine, theirs) = (@levels.sum(), other.levels.sum())
  proof shares_give_proportions(self, other)
  if mine == 0 or theirs == 0 { return mine == theirs }
  Band.all.all(band => @level(band) * theirs == other.level(band) * mine)
}

pub spec fn are_in_proportion(one: Lamp, other: Lamp) -> Bool {
  (one == darkness) == (other == darkness) and every a: Band {
    every b: Band {
      one.level(a) * other.level(b) == one.level(b) * other.level(a)
    }
  }
}

// An even lamp is darkness, or daylight of some strength.
pub spec fn is_even(lamp: Lamp) -> Bool {
  every band: Band { lamp.level(band) == lamp.level(:violet) }
}

// A glass is its transmission curve.
pub data Glass { curve: [Percent; band_count] }

pub const clear_glass = Glass { curve: [100; band_count] }

pub fn Glass.passes(self, band: Band) -> Percent { @curve[Int(band)] }

// How much the eye's three senses are stirred. Daylight through clear glass does so the most.
pub type Stir = Int where 0 <= it <= 4800
pub data Light { red: Stir = 0, green: Stir = 0, blue: Stir = 0 }

pub fn light_through(lamp: Lamp, glass: Glass) -> Light {
  claim never panics
  claim terminates
  claim result.red == Band.all.sum(band => lamp.level(band) * glass.passes(band) * band.redness)
  claim result.green == Band.all.sum(band => lamp.level(band) * glass.passes(band) * band.greenness)
  claim result.blue == Band.all.sum(band => lamp.level(band) * glass.passes(band) * band.blueness)

  var light = Light {}
  for band in Band.all {
    passed = lamp.level(band) * glass.passes(band)
    light.red += passed * band.redness
    light.green += passed * band.greenness
    light.blue += passed * band.blueness
  }

  light
}

// A lamp gives nothing away about the bands that it leaves dark.
pub proof fn only_lit_bands_matter(lamp: Lamp, one: Glass, other: Glass) {
  require every band: Band {
    lamp.level(band) == 0 or one.passes(band) == other.passes(band)
  }

  claim light_through(lamp, one) == light_through(lamp, other)
}
