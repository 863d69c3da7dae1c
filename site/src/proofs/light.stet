// Lemmas about lamps that mix the bands alike.
part of light

// Comparing each band's share of the whole lamp is as good as comparing every two bands.
proof fn shares_give_proportions(one: Lamp, other: Lamp) {
  spec mine = one.levels.sum()
  spec theirs = other.levels.sum()
  claim (mine == 0) == (one == darkness) and (theirs == 0) == (other == darkness)
  claim if mine != 0 and theirs != 0 {
    are_in_proportion(one, other)
      == every band: Band { one.level(band) * theirs == other.level(band) * mine }
  }

  if are_in_proportion(one, other) {
    prove every band: Band { one.level(band) * theirs == other.level(band) * mine } by {
      has_equal_share(one, other, band)
    }
  }
}

proof fn has_equal_share(one: Lamp, other: Lamp, band: Band) {
  require are_in_proportion(one, other)
  claim one.level(band) * other.levels.sum() == other.level(band) * one.levels.sum()

  prove every at in 0..band_count {
    one.level(band) * other.levels[at] == other.level(band) * one.levels[at]
  }
}
