// The glass that the workshops make. Each has a recipe, which moves light from some bands to others
// in a way that daylight can't show, and it uses that recipe for every color.
import ./color {
  Color, brightness_of, equal_gaps_look_alike, floor_color, luma_through, same_light_looks_the_same,
}
import ./light { Band, Glass, Lamp, band_count, daylight, light_through }

// A step in a recipe changes a band's transmission by this many points of percent.
const step_size = 12

pub type Step = Int where -2 <= it <= 2

// This leaves room for two steps either way.
type Base = Int where 24 <= it <= 76

// The colors in a window, with the curves of their original glass.
pub table Hue | label: Str | base: [Base; band_count] {
  ruby        | "Ruby"     | [32, 24, 24, 24, 24, 26, 62, 76]
  gold        | "Gold"     | [24, 24, 24, 52, 76, 76, 76, 76]
  emerald     | "Emerald"  | [24, 26, 54, 76, 70, 36, 24, 24]
  cobalt      | "Cobalt"   | [56, 76, 68, 32, 24, 24, 24, 24]
  amethyst    | "Amethyst" | [76, 62, 28, 24, 24, 26, 46, 60]
}

pub type Recipe { pub readonly steps: [Step; band_count] }
  claim cancels_out(@steps)

pub const original_recipe = Recipe { steps: [0; band_count] }

// Every recipe that a restorer could use.
pub const restorers_recipes = find_recipes()

// Whether the steps add up to nothing, for each of the eye's senses.
fn cancels_out(steps: [Step; band_count]) -> Bool {
  Band.all.sum(band => steps[Int(band)] * band.blueness) == 0
    and Band.all.sum(band => steps[Int(band)] * band.greenness) == 0
    and Band.all.sum(band => steps[Int(band)] * band.redness) == 0
}

// This counts through all the ways to choose steps, as the digits of a number in base 5.
fn find_recipes() -> List<Recipe> {
  var recipes = List<Recipe>()
  for number in 0..(5).pow(band_count) {
    var steps = original_recipe.steps, rest = number
    for at in 0..band_count {
      steps[at] = rest.floor_mod(5) - 2
      rest /= 5
    }

    if cancels_out(steps) and steps != original_recipe.steps { recipes.push(Recipe { steps }) }
  }

  recipes
}

pub fn Recipe.step(self, band: Band) -> Step { @steps[Int(band)] }

// The bands of which this glass holds back the most, compared with the original.
pub fn Recipe.weakest_bands(self) -> List<Band> {
  Band.all.filter(band => @step(band) < 0 and @step(band) == @steps.min())
}

// The bands of which it passes the most extra.
pub fn Recipe.strongest_bands(self) -> List<Band> {
  Band.all.filter(band => @step(band) > 0 and @step(band) == @steps.max())
}

// All that a page of the ledger says of a recipe.
pub data LedgerPage { weakest: List<Band>, strongest: List<Band> }

pub fn Recipe.page(self) -> LedgerPage {
  LedgerPage { weakest: @weakest_bands(), strongest: @strongest_bands() }
}

pub fn Recipe.glass(self, hue: Hue) -> Glass {
  claim never panics
  claim terminates
  claim every band: Band {
    result.passes(band) == hue.base[Int(band)] + step_size * @step(band)
  }

  var glass = Glass { curve: [0; band_count] }
  for at in 0..band_count { glass.curve[at] = hue.base[at] + step_size * @steps[at] }
  glass
}

pub fn Hue.by_day(self) -> Color { floor_color(daylight, original_recipe.glass(self)) }

// Every restorer's match is perfect, down to the last digit of the color.
pub proof fn alike_by_day(one: Recipe, other: Recipe, hue: Hue) {
  claim floor_color(daylight, one.glass(hue)) == floor_color(daylight, other.glass(hue))

  prove light_through(daylight, one.glass(hue)) == light_through(daylight, other.glass(hue))

  same_light_looks_the_same(daylight, one.glass(hue), other.glass(hue))
}

// Under any lamp, a recipe adds the same light to every color. That's what lets a player tell that
// a ruby pane and a cobalt pane came from one workshop.
pub proof fn shifts_every_hue_alike(lamp: Lamp, one: Recipe, other: Recipe, a: Hue, b: Hue) {
  spec (one_a, other_a) = (light_through(lamp, one.glass(a)), light_through(lamp, other.glass(a)))
  spec (one_b, other_b) = (light_through(lamp, one.glass(b)), light_through(lamp, other.glass(b)))
  claim one_a.red - other_a.red == one_b.red - other_b.red
  claim one_a.green - other_a.green == one_b.green - other_b.green
  claim one_a.blue - other_a.blue == one_b.blue - other_b.blue
}

pub proof fn shifts_luma_alike(lamp: Lamp, one: Recipe, other: Recipe, a: Hue, b: Hue) {
  claim luma_through(lamp, one.glass(a)) - luma_through(lamp, other.glass(a))
    == luma_through(lamp, one.glass(b)) - luma_through(lamp, other.glass(b))

  shifts_every_hue_alike(lamp, one, other, a, b)
}

// On the screen, that holds as nearly as rounding allows. A gap of 3 in 255 is never reversed in
// another color, and a larger one never closes.
pub proof fn dims_every_hue_alike(lamp: Lamp, one: Recipe, other: Recipe, a: Hue, b: Hue) {
  spec gap_in_a = brightness_of(lamp, one.glass(a)) - brightness_of(lamp, other.glass(a))
  spec gap_in_b = brightness_of(lamp, one.glass(b)) - brightness_of(lamp, other.glass(b))
  claim (gap_in_a - gap_in_b).abs() <= 3

  shifts_luma_alike(lamp, one, other, a, b)
  equal_gaps_look_alike(lamp, one.glass(a), other.glass(a), one.glass(b), other.glass(b))
}
