// Whether some lamps part two workshops, so that the meter tells their glass apart in every ring.
import ./glass { Hue, Recipe }
import ./light { Lamp }
import ./meter { meter_reading, reading_of }
import ./puzzle { Puzzle, Workshop, most_workshops }

pub data Pair { one: Workshop, other: Workshop }

// Each pair of this many workshops, once, in the ledger's order.
pub fn pairs_among(count: Size) -> List<Pair> {
  require count <= most_workshops
  claim every pair: Pair { result.has(pair) == (pair.one < pair.other < count) }
  claim 2 * result.size == count * (count - 1)

  var pairs = List<Pair>()
  for one in 0..count {
    for other in one + 1..count { pairs.push(Pair { one, other }) }
  }

  pairs
}

pub spec fn differ_in(ring: Hue, lamps: [Lamp], one: Recipe, other: Recipe) -> Bool {
  any lamp in lamps {
    reading_of(lamp, one.glass(ring)) != reading_of(lamp, other.glass(ring))
  }
}

// It needn't be the same lamp in every ring.
pub spec fn are_parted(rings: [Hue], lamps: [Lamp], one: Recipe, other: Recipe) -> Bool {
  every ring in rings { differ_in(ring, lamps, one, other) }
}

pub fn read_alike_in(ring: Hue, lamps: [Lamp], one: Recipe, other: Recipe) -> Bool {
  claim result == not differ_in(ring, lamps, one, other)

  lamps.all(lamp => meter_reading(lamp, one.glass(ring)) == meter_reading(lamp, other.glass(ring)))
}

// Two workshops that weren't parted, and the rings where they read alike.
pub data Twins { pair: Pair, rings: List<Hue> }

// This goes by the true glass, so it's only for the verdict.
pub fn unparted_pairs(puzzle: Puzzle, lamps: [Lamp]) -> List<Twins> {
  spec glass = puzzle.recipes
  claim every pair: Pair {
    (any twins in result { twins.pair == pair })
      == (pair.one < pair.other < glass.size
        and not are_parted(puzzle.rings(), lamps, glass[pair.one], glass[pair.other]))
  }

  claim every twins in result {
    every ring: Hue {
      twins.rings.has(ring)
        == (puzzle.rings().has(ring)
          and not differ_in(ring, lamps, glass[twins.pair.one], glass[twins.pair.other]))
    }
  }

  pairs_among(puzzle.recipes.size)
    .map(pair => {
      (one, other) = (puzzle.recipes[pair.one], puzzle.recipes[pair.other])
      Twins { pair, rings: puzzle.rings().filter(ring => read_alike_in(ring, lamps, one, other)) }
    })
    .filter(twins => not twins.rings.is_empty())
}
