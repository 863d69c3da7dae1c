// What the forecast promises the player. `Evidence.of` is proved to be from its game, and
// `Forecaster.forecast` to follow from its evidence, so these hold for whatever those two give.
import ./commissions { Commission }
import ./evidence { Entry, Evidence, has_entry }
import ./forecast { Forecast, Prospect, Range, is_range_of, is_standing_of }
import ./game { Game }
import ./glass { Recipe }
import ./light { Lamp }
import ./meter { reading_of }
import ./parting { are_parted }

pub spec data Sitting { game: Game, evidence: Evidence, forecast: Forecast }

spec fn Sitting.is_as_played(self, commission: Commission, draft: Lamp) -> Bool {
  @evidence.is_from(@game, commission) and @forecast.follows_from(@evidence, draft)
}

pub proof fn the_truth_is_an_account(game: Game, commission: Commission, evidence: Evidence) {
  require evidence.is_from(game, commission)
  claim evidence.allows(game.puzzle.recipes)
}

pub proof fn never_lies(sitting: Sitting, commission: Commission, draft: Lamp) {
  require sitting.is_as_played(commission, draft)

  spec (game, puzzle, forecast) = (sitting.game, sitting.game.puzzle, sitting.forecast)
  spec lamps = if game.lamps.size < puzzle.lamp_limit { game.lamps + [draft] } else { game.lamps }

  // The true reading in the innermost ring is within its range.
  claim every workshop, range in forecast.ranges {
    range.low <= reading_of(draft, puzzle.recipes[workshop].glass(puzzle.rings()[0])) <= range.high
  }

  // A sure pair is parted, and a pair that can't be isn't.
  claim every it in forecast.prospects {
    is_parted =
      are_parted(puzzle.rings(), lamps, puzzle.recipes[it.pair.one], puzzle.recipes[it.pair.other])
    it.standing != if is_parted { :cannot } else { :sure }
  }

  the_truth_is_an_account(game, commission, sitting.evidence)
}

// The hidden glass, the order of the panes, how many have each row and the marks can all differ.
spec fn look_alike(a: Game, b: Game, commission: Commission) -> Bool {
  a.puzzle.rings() == b.puzzle.rings()
    and a.puzzle.lamp_limit == b.puzzle.lamp_limit
    and a.puzzle.recipes.size == b.puzzle.recipes.size
    and (every workshop, recipe in a.puzzle.recipes {
      if commission.has_page_on(workshop) { recipe.page() == b.puzzle.recipes[workshop].page() }
    })
    and a.lamps == b.lamps
    and every entry: Entry { has_entry(a, entry) == has_entry(b, entry) }
}

pub proof fn gives_nothing_away(a: Sitting, b: Sitting, commission: Commission, draft: Lamp) {
  require a.is_as_played(commission, draft) and b.is_as_played(commission, draft)
  require look_alike(a.game, b.game, commission)
  claim a.forecast == b.forecast

  prove a.evidence.ledger == b.evidence.ledger
  prove agree(a.evidence, b.evidence)
  prove every i in 0..a.forecast.ranges.size { a.forecast.ranges[i] == b.forecast.ranges[i] } by {
    has_one_range(a.evidence, b.evidence, draft, i, a.forecast.ranges[i], b.forecast.ranges[i])
  }

  prove a.forecast.ranges == b.forecast.ranges
  prove a.forecast.prospects.size == b.forecast.prospects.size
  prove every i in 0..a.forecast.prospects.size {
    a.forecast.prospects[i] == b.forecast.prospects[i]
  } by {
    prove a.forecast.prospects.map(it => it.pair)[i] == b.forecast.prospects.map(it => it.pair)[i]
    has_one_standing(
      a.evidence,
      b.evidence,
      draft,
      a.forecast.prospects[i],
      b.forecast.prospects[i],
    )
  }

  prove a.forecast.prospects == b.forecast.prospects
}

spec fn agree(a: Evidence, b: Evidence) -> Bool {
  a.rings == b.rings
    and a.lamps == b.lamps
    and a.has_lamp_left == b.has_lamp_left
    and every account: List<Recipe> { a.allows(account) == b.allows(account) }
}

proof fn has_one_range(
  a: Evidence,
  b: Evidence,
  draft: Lamp,
  workshop: Size,
  mine: Range,
  theirs: Range,
) {
  require agree(a, b)
  require is_range_of(mine, workshop, a, draft) and is_range_of(theirs, workshop, b, draft)
  claim mine == theirs
}

proof fn has_one_standing(a: Evidence, b: Evidence, draft: Lamp, mine: Prospect, theirs: Prospect) {
  require agree(a, b) and mine.pair == theirs.pair
  require is_standing_of(mine.standing, mine.pair, a, draft)
    and is_standing_of(theirs.standing, theirs.pair, b, draft)
  claim mine == theirs
}
