// Whether some lamps part two workshops, so that the meter tells their glass apart in every ring.
import ./glass { Hue, Recipe }
import ./light { Lamp }
import ./meter { meter_reading, reading_of }
import ./puzzle { Puzzle, Workshop, most_workshops }

pub data Pair { one: Workshop, other: Workshop }

// Each pair of this many workshops, once, in the ledger's order.
pub fn pairs_among(count: Size) -> List<Pair> {
  require count <= most_workshops
  claim every pair: Pair { result.has(pair) == (pair.one < pair.other < count) }
  claim 2 * result.size == count * (count - 1)

  var pairs = List<Pair>()
  for one in 0..count {
    for other in one + 1..count { pairs.push(Pair { one, other }) }
  }

  pairs
}

pub spec fn differ_in(ring: Hue, lamps: [Lamp], one: Recipe, other: Recipe) -> Bool {
  opaque

  any lamp in lamps {
    reading_of(lamp, one.glass(ring)) != reading_of(lamp, other.glass(ring))
  }
}

// It needn't be the same lamp in every ring.
pub spec fn are_parted(rings: [Hue], lamps: [Lamp], one: Recipe, other: Recipe) -> Bool {
  opaque

  every ring in rings { differ_in(ring, lamps, one, other) }
}

// The rings in which none of the lamps tells two recipes apart.
pub fn rings_alike(rings: [Hue], lamps: [Lamp], one: Recipe, other: Recipe) -> List<Hue> {
  claim every ring: Hue {
    result.has(ring) == (rings.has(ring) and not differ_in(ring, lamps, one, other))
  }

  claim result.is_empty() == are_parted(rings, lamps, one, other)

  rings.filter(ring => read_alike_in(ring, lamps, one, other))
}

fn read_alike_in(ring: Hue, lamps: [Lamp], one: Recipe, other: Recipe) -> Bool {
  claim result == not differ_in(ring, lamps, one, other)

  lamps.all(lamp => meter_reading(lamp, one.glass(ring)) == meter_reading(lamp, other.glass(ring)))
}

// Two workshops that weren't parted, and the rings where they read alike.
pub data Twins { pair: Pair, rings: List<Hue> }

// This goes by the true glass, so it's only for the verdict.
pub fn unparted_pairs(puzzle: Puzzle, lamps: [Lamp]) -> List<Twins> {
  claim every twins in result { are_true_twins(twins, puzzle, lamps) }
  claim every pair in pairs_among(puzzle.recipes.size) {
    are_parted(puzzle.rings(), lamps, puzzle.recipes[pair.one], puzzle.recipes[pair.other])
      or any twins in result { twins.pair == pair }
  }

  (rings, pairs) = (puzzle.rings(), pairs_among(puzzle.recipes.size))
  var unparted = List<Twins>()
  for at, pair in pairs {
    invariant every done in pairs[..at] {
      are_parted(rings, lamps, puzzle.recipes[done.one], puzzle.recipes[done.other])
        or any twins in unparted { twins.pair == done }
    }

    alike = rings_alike(rings, lamps, puzzle.recipes[pair.one], puzzle.recipes[pair.other])
    if not alike.is_empty() { unparted.push(Twins { pair, rings: alike }) }
  }

  unparted
}

spec fn are_true_twins(twins: Twins, puzzle: Puzzle, lamps: [Lamp]) -> Bool {
  if not twins.pair.one < twins.pair.other < puzzle.recipes.size { return false }
  (one, other) = (puzzle.recipes[twins.pair.one], puzzle.recipes[twins.pair.other])
  not are_parted(puzzle.rings(), lamps, one, other) and every ring: Hue {
    twins.rings.has(ring) == (puzzle.rings().has(ring) and not differ_in(ring, lamps, one, other))
  }
}
