// Makes a puzzle for a commission. This only proposes, and it's `Puzzle.if_fair` that decides.
import random { Rng }
import ./commissions { Commission }
import ./glass { Recipe, original_recipe, restorers_recipes }
import ./lantern { Lantern }
import ./light { Band, Lamp }
import ./puzzle { Pane, Puzzle, separates }

// The Chapel is the hardest to deal, and 1 try in 71 succeeds. So the chance that any of the page's
// billion seeds needs this many is under one in a billion, and saved games keep their glass.
const most_tries = 3000

// For each of the five windows, this seed's first try succeeds.
const spare_seed = 258

// The same seed always gives the same puzzle. One that runs out of tries gets the spare seed's.
pub fn deal(commission: Commission, seed: Int, tries: Size = most_tries) -> Puzzle {
  claim terminates
  claim propose.calls.size <= tries + 1
  claim result.lamp_limit == commission.lamp_limit
  claim if result.lamp_limit > 0 { result.key_lamps.size < result.lamp_limit }

  var rng = random.new(seed)
  for _ in 0..tries {
    if propose(commission, edit rng) is some(puzzle) { return puzzle }
  }

  rng = random.new(spare_seed)
  propose(commission, edit rng) else panic("the spare seed doesn't suit this window")
}

fn propose(commission: Commission, edit rng: Rng) -> Puzzle? {
  recipes = [original_recipe] + rng.sample(restorers_recipes, commission.workshops.size - 1)
  lantern = jam_shutters(commission, edit rng)
  if pairs_of(recipes).any(((one, other)) => read_alike(one, other)) { return none }
  if commission.needs_mixing and falls_to_one_band(recipes, lantern) { return none }

  // The key leaves a lamp to spare, so that the best rating can always be won.
  key_lamps = try find_key(recipes, lantern, commission.lamp_limit - 1)
  Puzzle.if_fair(recipes, glaze(commission, edit rng), lantern, commission.lamp_limit, key_lamps)
}

fn jam_shutters(commission: Commission, edit rng: Rng) -> Lantern {
  var lantern = Lantern {}
  for i, band in rng.sample(Band.all, commission.jams.size) {
    lantern.jams[Int(band)] = commission.jams[i]
  }

  lantern
}

// Each ring gets one pane from every workshop, and the rest by chance.
fn glaze(commission: Commission, edit rng: Rng) -> List<Pane> {
  workshop_count = commission.workshops.size
  var panes = List<Pane>()
  for hue in commission.rings {
    var ring = List<Pane>()
    for i in 0..commission.panes_per_ring {
      ring.push(Pane {
        hue,
        workshop: if i < workshop_count { i } else { rng.below(workshop_count) },
      })
    }

    rng.shuffle(edit ring)
    panes.append(ring)
  }

  panes
}

// Two pages of the ledger that said the same would give no hint of how to part their workshops.
fn read_alike(one: Recipe, other: Recipe) -> Bool { one.page() == other.page() }

fn falls_to_one_band(recipes: [Recipe], lantern: Lantern) -> Bool {
  pairs = pairs_of(recipes)
  Band.all.any(band => parts_all(pairs, lantern.nearest(Lamp.of([band]))))
}

// Keeps taking whichever lamp leaves the fewest pairs of workshops alike.
fn find_key(recipes: [Recipe], lantern: Lantern, most_lamps: Int) -> List<Lamp>? {
  claim if result is some(lamps) { lamps.size <= max(0, most_lamps) }

  candidates = simple_lamps().map(lamp => lantern.nearest(lamp))
  var alike = pairs_of(recipes), key = List<Lamp>()
  while not alike.is_empty() {
    if key.size >= most_lamps { return none }

    // Most tries fail here. The last lamp has to finish the job, so its first miss rules it out.
    best = try if key.size + 1 == most_lamps {
      candidates.first_where(lamp => parts_all(alike, lamp))
    } else {
      candidates.min_by(lamp => left_alike(alike, lamp).size)
    }

    alike = left_alike(alike, best)
    key.push(best)
  }

  key
}

// The lamps that have one band raised, and then those that have two.
fn simple_lamps() -> List<Lamp> {
  Band.all.map(band => Lamp.of([band])) + pairs_of(Band.all).map(((a, b)) => Lamp.of([a, b]))
}

fn parts_all(pairs: [(Recipe, Recipe)], lamp: Lamp) -> Bool {
  pairs.all(((one, other)) => separates(lamp, one, other))
}

fn left_alike(pairs: [(Recipe, Recipe)], lamp: Lamp) -> List<(Recipe, Recipe)> {
  pairs.filter(((one, other)) => not separates(lamp, one, other))
}

fn pairs_of<T: Copy>(items: [T]) -> List<(T, T)> {
  var pairs = List<(T, T)>()
  for i, later in items {
    for earlier in items[..i] { pairs.push((earlier, later)) }
  }

  pairs
}
