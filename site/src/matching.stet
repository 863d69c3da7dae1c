// Whether the meter's readings are enough to match one ring's groups to another's. All that the
// page tells the player is that two workshops never swap places, and the meter's ties could leave
// room for a wrong match.
import ./glass { Hue, Recipe }
import ./judging { Naming, all_namings }
import ./light { Lamp }
import ./meter { Reading, meter_reading, reading_of, ranks_every_hue_alike }
import ./puzzle { Workshop, most_workshops }

// Say that one ring's groups have been given the marks in order. A Naming is then a guess at which
// workshop's group in another ring goes with each of them.
fn partner(guess: Naming, workshop: Workshop) -> Workshop { Int(guess.mark_of(workshop)) }

// Whether a guess pairs off all of the groups, so that no two swap places under any of the lamps.
pub spec fn fits(guess: Naming, lamps: [Lamp], recipes: [Recipe], a: Hue, b: Hue) -> Bool {
  recipes.size <= most_workshops
    and (every w in 0..recipes.size { partner(guess, w) < recipes.size })
    and every lamp in lamps {
      every i in 0..recipes.size {
        every j in 0..recipes.size {
          if reading_of(lamp, recipes[i].glass(a)) < reading_of(lamp, recipes[j].glass(a)) {
            reading_of(lamp, recipes[partner(guess, i)].glass(b))
              <= reading_of(lamp, recipes[partner(guess, j)].glass(b))
          }
        }
      }
    }
}

pub spec fn is_true(guess: Naming, recipes: [Recipe]) -> Bool {
  recipes.size <= most_workshops and every w in 0..recipes.size { partner(guess, w) == w }
}

pub proof fn the_truth_fits(guess: Naming, lamps: [Lamp], recipes: [Recipe], a: Hue, b: Hue) {
  require is_true(guess, recipes)
  claim fits(guess, lamps, recipes, a, b)

  prove every lamp in lamps {
    every one in recipes {
      every other in recipes {
        if reading_of(lamp, one.glass(a)) < reading_of(lamp, other.glass(a)) {
          reading_of(lamp, one.glass(b)) <= reading_of(lamp, other.glass(b))
        }
      }
    }
  } by {
    ranks_every_hue_alike(lamp, one, other, a, b)
  }
}

pub spec fn only_the_truth_fits(lamps: [Lamp], recipes: [Recipe]) -> Bool {
  every a: Hue {
    every b: Hue {
      every guess: Naming {
        if fits(guess, lamps, recipes, a, b) { is_true(guess, recipes) }
      }
    }
  }
}

// Tries every wrong guess, between every two colors.
pub fn leave_one_match(lamps: [Lamp], recipes: [Recipe]) -> Bool {
  require recipes.size <= most_workshops
  claim if result { only_the_truth_fits(lamps, recipes) }

  wrong_guesses = all_namings().filter(guess => is_wrong(guess, recipes.size))
  if not Hue.all.all(a => Hue.all.all(b => rule_out(wrong_guesses, lamps, recipes, a, b))) {
    return false
  }

  prove every a: Hue {
    every b: Hue {
      every guess: Naming {
        if fits(guess, lamps, recipes, a, b) { is_true(guess, recipes) }
      }
    }
  } by {
    prove Hue.all[Int(a)] == a and Hue.all[Int(b)] == b
  }

  true
}

fn rule_out(guesses: [Naming], lamps: [Lamp], recipes: [Recipe], a: Hue, b: Hue) -> Bool {
  require recipes.size <= most_workshops
  claim if result {
    every guess in guesses { not fits(guess, lamps, recipes, a, b) }
  }

  firsts = lamps.map(lamp => readings_of(lamp, recipes, a))
  seconds = lamps.map(lamp => readings_of(lamp, recipes, b))
  for guess in guesses {
    var is_ruled_out = false
    for lamp in 0..lamps.size {
      invariant if is_ruled_out { not fits(guess, lamps, recipes, a, b) }

      if shows_a_swap(guess, firsts[lamp], seconds[lamp]) { is_ruled_out = true }
    }

    if not is_ruled_out { return false }
  }

  true
}

// Whether a guess pairs off this many groups, and not each with its own workshop's.
fn is_wrong(guess: Naming, count: Size) -> Bool {
  require count <= most_workshops
  claim result
    == ((every w in 0..count { partner(guess, w) < count })
      and any w in 0..count { partner(guess, w) != w })

  var is_moved = false
  for workshop in 0..count {
    if partner(guess, workshop) >= count { return false }
    if partner(guess, workshop) != workshop { is_moved = true }
  }

  is_moved
}

fn readings_of(lamp: Lamp, recipes: [Recipe], hue: Hue) -> List<Reading> {
  claim result.size == recipes.size
  claim every w, recipe in recipes { result[w] == reading_of(lamp, recipe.glass(hue)) }

  recipes.map(recipe => meter_reading(lamp, recipe.glass(hue)))
}

fn shows_a_swap(guess: Naming, first: [Reading], second: [Reading]) -> Bool {
  for i, one in first {
    for j, other in first {
      if one < other and second[partner(guess, i)] > second[partner(guess, j)] { return true }
    }
  }

  false
}
