// Makes a puzzle for a commission. This only proposes, and it's `Puzzle.if_fair` that decides.
// It asks whether a lamp *separates* two workshops, by a gap of 24 in luma in every color. That's
// more than it takes to *part* them, which is only to differ on the meter (parting.stet).
import random { Rng }
import ./commissions { Commission }
import ./glass { Recipe, original_recipe, restorers_recipes }
import ./lantern { Lantern }
import ./light { Band, Lamp }
import ./parting { Pair, pairs_among }
import ./puzzle { Pane, Puzzle, separates }

// The Chapel is the hardest to deal, and 1 try in 71 succeeds. So the chance that any of the page's
// billion seeds needs this many is under one in a billion, and saved games keep their glass.
const most_tries = 3000

// For each of the five windows, this seed's first try succeeds.
const spare_seed = 258

// The same seed always gives the same puzzle. One that runs out of tries gets the spare seed's.
pub fn deal(commission: Commission, seed: Int, tries: Size = most_tries) -> Puzzle {
  claim terminates
  claim propose.calls.size <= tries + 1
  claim result.lamp_limit == commission.lamp_limit
  claim if result.lamp_limit > 0 { result.key_lamps.size < result.lamp_limit }

  var rng = random.new(seed)
  for _ in 0..tries {
    if propose(commission, edit rng) is some(puzzle) { return puzzle }
  }

  rng = random.new(spare_seed)
  propose(commission, edit rng) else panic("the spare seed doesn't suit this window")
}

fn propose(commission: Commission, edit rng: Rng) -> Puzzle? {
  recipes = [original_recipe] + rng.sample(restorers_recipes, commission.workshops.size - 1)
  lantern = jam_shutters(commission, edit rng)
  if two_share_a_page(recipes) { return none }
  if commission.needs_mixing and one_band_separates_all(recipes, lantern) { return none }

  // The key leaves a lamp to spare, so that the best rating can always be won.
  key_lamps = try find_key(recipes, lantern, commission.lamp_limit - 1)
  Puzzle.if_fair(recipes, glaze(commission, edit rng), lantern, commission.lamp_limit, key_lamps)
}

fn jam_shutters(commission: Commission, edit rng: Rng) -> Lantern {
  var lantern = Lantern {}
  for i, band in rng.sample(Band.all, commission.jams.size) {
    lantern.jams[Int(band)] = commission.jams[i]
  }

  lantern
}

// Each ring gets one pane from every workshop, and the rest by chance.
fn glaze(commission: Commission, edit rng: Rng) -> List<Pane> {
  workshop_count = commission.workshops.size
  var panes = List<Pane>()
  for hue in commission.rings {
    var ring = List<Pane>()
    for i in 0..commission.panes_per_ring {
      ring.push(Pane {
        hue,
        workshop: if i < workshop_count { i } else { rng.below(workshop_count) },
      })
    }

    rng.shuffle(edit ring)
    panes.append(ring)
  }

  panes
}

// Two pages of the ledger that said the same would give no hint of how their workshops differ.
fn two_share_a_page(recipes: [Recipe]) -> Bool {
  pairs_among(recipes.size).any(pair => recipes[pair.one].page() == recipes[pair.other].page())
}

fn one_band_separates_all(recipes: [Recipe], lantern: Lantern) -> Bool {
  pairs = pairs_among(recipes.size)
  Band.all.any(band => separates_each(lantern.nearest(Lamp.of([band])), pairs, recipes))
}

// Keeps taking whichever lamp leaves the fewest pairs of workshops unseparated.
fn find_key(recipes: [Recipe], lantern: Lantern, most_lamps: Int) -> List<Lamp>? {
  claim if result is some(lamps) { lamps.size <= max(0, most_lamps) }

  candidates = simple_lamps().map(lamp => lantern.nearest(lamp))
  var pairs_left = pairs_among(recipes.size), key = List<Lamp>()
  while not pairs_left.is_empty() {
    if key.size >= most_lamps { return none }

    // Most tries fail here. The last lamp has to finish the job, so its first miss rules it out.
    best = try if key.size + 1 == most_lamps {
      candidates.first_where(lamp => separates_each(lamp, pairs_left, recipes))
    } else {
      candidates.min_by(lamp => unseparated_by(lamp, pairs_left, recipes).size)
    }

    pairs_left = unseparated_by(best, pairs_left, recipes)
    key.push(best)
  }

  key
}

// The lamps that have one band raised, and then those that have two. The key takes the earliest of
// those that are equally good, so another order would change the deals.
fn simple_lamps() -> List<Lamp> {
  var lamps = Band.all.map(band => Lamp.of([band]))
  for at, later in Band.all {
    for earlier in Band.all[..at] { lamps.push(Lamp.of([earlier, later])) }
  }

  lamps
}

fn separates_each(lamp: Lamp, pairs: [Pair], recipes: [Recipe]) -> Bool {
  pairs.all(pair => separates(lamp, recipes[pair.one], recipes[pair.other]))
}

fn unseparated_by(lamp: Lamp, pairs: [Pair], recipes: [Recipe]) -> List<Pair> {
  pairs.filter(pair => not separates(lamp, recipes[pair.one], recipes[pair.other]))
}
