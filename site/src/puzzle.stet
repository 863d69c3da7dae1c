// A repaired window, and what the player is given to examine it with. A Puzzle can only be made
// here, and only if it's fair.
import ./color { Color, brightness_of, floor_color }
import ./glass { Hue, Recipe, original_recipe, restorers_recipes }
import ./lantern { Lantern }
import ./light { Glass, Lamp, are_in_proportion, darkness, daylight, is_even }
import ./matching { leave_one_match, only_the_truth_fits }
import ./meter { Reading, meter_reading, reading_of, shows_every_clear_gap }

pub const most_workshops = 5

// A workshop is a position in a puzzle's list of recipes.
pub type Workshop = Int where 0 <= it < most_workshops

pub data Pane { hue: Hue, workshop: Workshop }

pub type Puzzle {
  pub readonly recipes: List<Recipe>,
  pub readonly panes: List<Pane>,
  pub readonly lantern: Lantern,
  pub readonly lamp_limit: Int,
  // These lamps are enough to solve it. The player sees them after the verdict.
  pub readonly key_lamps: List<Lamp>,
}
  // Each pane names one workshop, and that's one of this window's.
  claim @recipes.size <= most_workshops
  claim every pane in @panes { pane.workshop < @recipes.size }
  // The forecast takes this much for granted.
  claim suit_the_ledger(@recipes)
  // Each color has glass from every workshop, so that its shades can be matched to another's.
  claim every pane in @panes {
    every workshop in 0..@recipes.size {
      any other in @panes { other.hue == pane.hue and other.workshop == workshop }
    }
  }
  // The player can build all of the key lamps, and one of them separates any two workshops.
  claim @key_lamps.size <= @lamp_limit
  claim every lamp in @key_lamps { @lantern.can_make(lamp) }
  claim are_new_mixes(@key_lamps)
  claim every i in 0..@recipes.size {
    every j in 0..@recipes.size {
      i == j or any lamp in @key_lamps { separates(lamp, @recipes[i], @recipes[j]) }
    }
  }
  // Their readings leave just one way to match the groups of one ring to those of another.
  claim only_the_truth_fits(@key_lamps, @recipes)

// Returns none unless these make a fair puzzle.
pub fn Puzzle.if_fair(
  take recipes: List<Recipe>,
  take panes: List<Pane>,
  lantern: Lantern,
  lamp_limit: Int,
  take key_lamps: List<Lamp>,
) -> Puzzle? {
  claim if result is some(it) {
    it.recipes == recipes
      and it.panes == panes
      and it.lantern == lantern
      and it.lamp_limit == lamp_limit
      and it.key_lamps == key_lamps
  }

  if recipes.size > most_workshops { return none }
  if has_an_odd_recipe(recipes) { return none }
  if panes.any(pane => pane.workshop >= recipes.size) { return none }
  if not panes.all(pane => has_every_workshop(panes, pane.hue, recipes.size)) { return none }
  if key_lamps.size > lamp_limit or not key_lamps.all(lamp => lantern.can_make(lamp)) {
    return none
  }

  if has_a_wasted_lamp(key_lamps) { return none }
  if not separate_all(key_lamps, recipes) { return none }
  if not leave_one_match(key_lamps, recipes) { return none }
  Puzzle { recipes, panes, lantern, lamp_limit, key_lamps }
}

// The first glaziers come first, and each restorer has a page that's like no other.
pub spec fn suit_the_ledger(recipes: [Recipe]) -> Bool {
  opaque

  every workshop, recipe in recipes {
    (if workshop == 0 { recipe == original_recipe } else { restorers_recipes.has(recipe) })
      and every earlier in recipes[..workshop] { earlier.page() != recipe.page() }
  }
}

fn has_an_odd_recipe(recipes: [Recipe]) -> Bool {
  claim result == not suit_the_ledger(recipes)

  for workshop, recipe in recipes {
    is_usual = if workshop == 0 { recipe == original_recipe } else { restorers_recipes.has(recipe) }
    if not is_usual or recipes[..workshop].any(it => it.page() == recipe.page()) { return true }
  }

  false
}

fn has_every_workshop(panes: [Pane], hue: Hue, workshop_count: Size) -> Bool {
  for workshop in 0..workshop_count {
    if not panes.any(pane => pane.hue == hue and pane.workshop == workshop) { return false }
  }

  true
}

// None of these is darkness, daylight or the same mix as an earlier one.
spec fn are_new_mixes(lamps: [Lamp]) -> Bool {
  every i, lamp in lamps {
    not is_even(lamp) and every earlier in lamps[..i] { not are_in_proportion(earlier, lamp) }
  }
}

fn has_a_wasted_lamp(lamps: [Lamp]) -> Bool {
  claim result == not are_new_mixes(lamps)

  for i, lamp in lamps {
    if lamp == darkness or lamp.is_same_mix(daylight) { return true }
    if lamps[..i].any(earlier => earlier.is_same_mix(lamp)) { return true }
  }

  false
}

fn separate_all(lamps: [Lamp], recipes: [Recipe]) -> Bool {
  claim if result {
    every i in 0..recipes.size {
      every j in 0..recipes.size {
        i == j or any lamp in lamps { separates(lamp, recipes[i], recipes[j]) }
      }
    }
  }

  for i, one in recipes {
    for j, other in recipes {
      if i != j and not lamps.any(lamp => separates(lamp, one, other)) { return false }
    }
  }

  true
}

// Whether one recipe's glass is clearly the brighter under this lamp, by 24 in luma in every color.
pub fn separates(lamp: Lamp, one: Recipe, other: Recipe) -> Bool {
  claim if result {
    every hue: Hue { differ_clearly(lamp, one.glass(hue), other.glass(hue)) }
  }

  outshines(lamp, one, other) or outshines(lamp, other, one)
}

fn outshines(lamp: Lamp, one: Recipe, other: Recipe) -> Bool {
  claim if result {
    every hue: Hue { is_ahead(lamp, one.glass(hue), other.glass(hue)) }
  }

  for at, hue in Hue.all {
    invariant every done in Hue.all[..at] { is_ahead(lamp, one.glass(done), other.glass(done)) }

    (bright, dim) = (one.glass(hue), other.glass(hue))
    if not floor_color(lamp, bright).clearly_outshines(floor_color(lamp, dim)) { return false }
    proof shows_every_clear_gap(lamp, bright, dim)
  }

  true
}

// The colors of the rings, from the innermost out.
pub fn Puzzle.rings(self) -> List<Hue> {
  claim every hue: Hue {
    result.has(hue) == any pane in @panes { pane.hue == hue }
  }

  claim result.first() == @panes.first()?.hue

  var rings = List<Hue>()
  for pane in @panes {
    if not rings.has(pane.hue) { rings.push(pane.hue) }
  }

  rings
}

pub fn Puzzle.glass(self, pane: Pane) -> Glass { @recipes[pane.workshop].glass(pane.hue) }

// The color of the patch that a lamp casts through a pane.
pub fn Puzzle.patch(self, lamp: Lamp, pane: Pane) -> Color { floor_color(lamp, @glass(pane)) }

// The color of every pane's patch, in the order of the panes.
pub fn Puzzle.floor(self, lamp: Lamp) -> List<Color> {
  claim result.size == @panes.size
  claim every i, pane in @panes {
    result[i] == floor_color(lamp, @recipes[pane.workshop].glass(pane.hue))
  }

  @panes.map(pane => @patch(lamp, pane))
}

// What the meter reads for a workshop's glass of one color.
pub fn Puzzle.reading(self, lamp: Lamp, pane: Pane) -> Reading {
  // That's what the notebook would give each of the window's panes of that glass.
  claim every i, other in @panes { other != pane or result == @readings(lamp)[i] }
  claim if lamp == darkness { result == 0 }

  meter_reading(lamp, @glass(pane))
}

// What the meter reads for every pane's patch, in the order of the panes.
pub fn Puzzle.readings(self, lamp: Lamp) -> List<Reading> {
  claim result.size == @panes.size
  claim every i, pane in @panes {
    result[i] == reading_of(lamp, @recipes[pane.workshop].glass(pane.hue))
  }

  @panes.map(pane => meter_reading(lamp, @glass(pane)))
}

// This is the rule as a player meets it. If two panes of one color are from different workshops,
// there's a lamp to be had that sets them clearly apart.
pub proof fn lookalikes_can_be_told_apart(puzzle: Puzzle, i: Size, j: Size) {
  require i < puzzle.panes.size and j < puzzle.panes.size

  spec (a, b) = (puzzle.panes[i], puzzle.panes[j])

  require a.hue == b.hue and a.workshop != b.workshop

  claim any lamp in puzzle.key_lamps {
    puzzle.lantern.can_make(lamp) and differ_clearly(lamp, puzzle.glass(a), puzzle.glass(b))
  }
}

// So in a ring, two panes read alike under the key lamps just when they're from one workshop.
pub proof fn the_key_sorts_each_ring(puzzle: Puzzle, i: Size, j: Size) {
  require i < puzzle.panes.size and j < puzzle.panes.size

  spec (a, b) = (puzzle.panes[i], puzzle.panes[j])

  require a.hue == b.hue

  claim (a.workshop == b.workshop) == every lamp in puzzle.key_lamps {
    reading_of(lamp, puzzle.glass(a)) == reading_of(lamp, puzzle.glass(b))
  }
}

spec fn differ_clearly(lamp: Lamp, one: Glass, other: Glass) -> Bool {
  is_ahead(lamp, one, other) or is_ahead(lamp, other, one)
}

// One is at least 24 brighter on the screen, and reads higher on the meter.
spec fn is_ahead(lamp: Lamp, one: Glass, other: Glass) -> Bool {
  brightness_of(lamp, one) - brightness_of(lamp, other) >= 24
    and reading_of(lamp, one) > reading_of(lamp, other)
}
