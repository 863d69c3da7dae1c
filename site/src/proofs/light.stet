// Lemmas about lamps that mix the bands alike.
part of light

// Comparing each band's share of the whole lamp is as good as comparing every two bands.
proof fn shares_give_proportions(one: Lamp, other: Lamp) {
  spec mine = one.levels.sum()
  spec theirs = other.levels.sum()
  claim (mine == 0) == (one == darkness) and (theirs == 0) == (other == darkness)
  claim if mine != 0 and theirs != 0 {
    are_in_proportion(one, other)
      == every band: Band { one.level(band) * theirs == other.level(band) * mine }
  }

  adds_up(one)
  adds_up(other)
  if are_in_proportion(one, other) {
    prove every band: Band { one.level(band) * theirs == other.level(band) * mine } by {
      has_equal_share(one, other, band)
    }
  }

  if mine != 0 and every band: Band { one.level(band) * theirs == other.level(band) * mine } {
    prove every a: Band {
      every b: Band {
        one.level(a) * other.level(b) == one.level(b) * other.level(a)
      }
    } by {
      cross_multiply(one.level(a), other.level(a), one.level(b), other.level(b), mine, theirs)
    }
  }
}

proof fn adds_up(lamp: Lamp) {
  claim lamp.levels.sum() == Band.all.sum(band => lamp.level(band))
  claim (lamp.levels.sum() == 0) == (lamp == darkness)
}

proof fn has_equal_share(one: Lamp, other: Lamp, band: Band) {
  require are_in_proportion(one, other)
  claim one.level(band) * other.levels.sum() == other.level(band) * one.levels.sum()

  prove every at in 0..band_count {
    one.level(band) * other.levels[at] == other.level(band) * one.levels[at]
  } by {
    prove one.level(band) * other.level(Band.all[at]) == one.level(Band.all[at]) * other.level(band)
  }

  scales_sums(one.levels, other.levels, one.level(band), other.level(band))
}

proof fn scales_sums(xs: [Level], ys: [Level], x: Level, y: Level) {
  require xs.size == ys.size and every at in 0..xs.size { x * ys[at] == y * xs[at] }
  claim x * ys.sum() == y * xs.sum()

  if xs.size > 0 { scales_sums(xs[1..], ys[1..], x, y) }
}

proof fn cross_multiply(
  a: Level,
  other_a: Level,
  b: Level,
  other_b: Level,
  mine: Int,
  theirs: Int,
) {
  require mine != 0 and a * theirs == other_a * mine and b * theirs == other_b * mine
  claim a * other_b == b * other_a
}
