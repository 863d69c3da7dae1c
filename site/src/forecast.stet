// What a lamp could show, going by every account of the glass that fits the evidence.
import ./evidence { Evidence }
import ./glass { Hue, Recipe }
import ./light { Lamp }
import ./meter { Reading, meter_reading, reading_of }
import ./parting { Pair, are_parted, pairs_among, rings_alike }
import ./puzzle { most_workshops }

pub data Range { low: Reading, high: Reading }

pub fn Range.label(self) -> Text {
  if @low == @high { "{@low}" } else { "{@low}–{@high}" }
}

// Whether lamps part a pair in every account, in some or in none.
pub table Standing | label: Str {
  sure             | "sure"
  may              | "may"
  cannot           | "can't"
}

pub data Prospect { pair: Pair, standing: Standing }

pub data Forecast {
  // Each workshop's range in the innermost ring. It's empty if there's no lamp left.
  ranges: List<Range>,
  prospects: List<Prospect>,
}

pub fn Forecast.sure_count(self) -> Int { @prospects.count(it => it.standing == :sure) }

// The recipes that accounts give to a pair of workshops together.
data Couples { pair: Pair, recipes: Set<(Recipe, Recipe)> }

// There can be hundreds of accounts, but they give each workshop and each pair far fewer recipes.
// The shutters don't change those, so this keeps them.
pub type Forecaster { evidence: Evidence, recipes: List<Set<Recipe>>, couples: List<Couples> }
  claim @recipes.size == @evidence.ledger.size <= most_workshops
  claim every workshop, recipes in @recipes { are_recipes_of(recipes, workshop, @evidence) }
  claim @couples.map(it => it.pair) == pairs_among(@recipes.size)
  claim every it in @couples { are_couples_of(it.recipes, it.pair, @evidence) }

spec fn are_recipes_of(recipes: Set<Recipe>, workshop: Int, evidence: Evidence) -> Bool {
  (every account: List<Recipe> {
    if evidence.allows(account) { recipes.has(account[workshop]) }
  })
    and every recipe in recipes {
      any account: List<Recipe> { evidence.allows(account) and account[workshop] == recipe }
    }
}

spec fn are_couples_of(couples: Set<(Recipe, Recipe)>, pair: Pair, evidence: Evidence) -> Bool {
  (every account: List<Recipe> {
    if evidence.allows(account) { couples.has((account[pair.one], account[pair.other])) }
  })
    and every couple in couples {
      any account: List<Recipe> {
        evidence.allows(account) and (account[pair.one], account[pair.other]) == couple
      }
    }
}

pub fn Forecaster.new(take evidence: Evidence) -> Forecaster {
  require evidence.ledger.size <= most_workshops
  claim identical(result.evidence, evidence)

  (accounts, count) = (evidence.accounts(), evidence.ledger.size)
  Forecaster {
    recipes: List.filled_by(count, workshop => Set.of(accounts.map(account => account[workshop]))),
    couples: pairs_among(count).map(pair => Couples {
      pair,
      recipes: Set.of(accounts.map(account => (account[pair.one], account[pair.other]))),
    }),
    evidence,
  }
}

// `draft` is the lamp that's being built.
pub fn Forecaster.forecast(self, draft: Lamp) -> Forecast {
  claim result.follows_from(@evidence, draft)

  var ranges = List<Range>(), lamps = copy @evidence.lamps
  if @evidence.has_lamp_left {
    ranges = @recipes.map(recipes => range_of(recipes, @evidence.rings[0], draft))
    lamps.push(draft)
  }

  prospects = @couples.map(it => Prospect {
    pair: it.pair,
    standing: standing_of(it.recipes, @evidence.rings, lamps),
  })

  Forecast { ranges, prospects }
}

pub spec fn Forecast.follows_from(self, evidence: Evidence, draft: Lamp) -> Bool {
  evidence.ledger.size <= most_workshops
    and @ranges.size == (if evidence.has_lamp_left { evidence.ledger.size } else { 0 })
    and (every workshop, range in @ranges { is_range_of(range, workshop, evidence, draft) })
    and @prospects.map(it => it.pair) == pairs_among(evidence.ledger.size)
    and every it in @prospects { is_standing_of(it.standing, it.pair, evidence, draft) }
}

// Every account's reading is in the range, and both ends are some account's.
pub spec fn is_range_of(range: Range, workshop: Size, evidence: Evidence, draft: Lamp) -> Bool {
  opaque

  if evidence.rings.is_empty() or workshop >= evidence.ledger.size { return false }
  ring = evidence.rings[0]
  (every account: List<Recipe> {
    if evidence.allows(account) {
      range.low <= reading_of(draft, account[workshop].glass(ring)) <= range.high
    }
  })
    and (any account: List<Recipe> {
      evidence.allows(account) and reading_of(draft, account[workshop].glass(ring)) == range.low
    })
    and any account: List<Recipe> {
      evidence.allows(account) and reading_of(draft, account[workshop].glass(ring)) == range.high
    }
}

pub spec fn is_standing_of(
  standing: Standing,
  pair: Pair,
  evidence: Evidence,
  draft: Lamp,
) -> Bool {
  opaque

  if pair.one >= evidence.ledger.size or pair.other >= evidence.ledger.size { return false }
  lamps = if evidence.has_lamp_left { evidence.lamps + [draft] } else { evidence.lamps }
  some_part = any account: List<Recipe> {
    evidence.allows(account)
      and are_parted(evidence.rings, lamps, account[pair.one], account[pair.other])
  }

  all_part = every account: List<Recipe> {
    if evidence.allows(account) {
      are_parted(evidence.rings, lamps, account[pair.one], account[pair.other])
    }
  }

  standing == if all_part { :sure } else if some_part { :may } else { :cannot }
}

fn range_of(recipes: Set<Recipe>, ring: Hue, lamp: Lamp) -> Range {
  claim every it in recipes {
    result.low <= reading_of(lamp, it.glass(ring)) <= result.high
  }

  claim any it in recipes { reading_of(lamp, it.glass(ring)) == result.low }
  claim any it in recipes { reading_of(lamp, it.glass(ring)) == result.high }

  readings = recipes.keys().map(recipe => meter_reading(lamp, recipe.glass(ring)))
  (some(low), some(high)) = (readings.min(), readings.max()) else panic("the truth is an account")
  Range { low, high }
}

fn standing_of(couples: Set<(Recipe, Recipe)>, rings: [Hue], lamps: [Lamp]) -> Standing {
  claim (result == :sure) == every it in couples { are_parted(rings, lamps, it.0, it.1) }
  claim result == :sure
    or (result == :may) == any it in couples { are_parted(rings, lamps, it.0, it.1) }

  var has_parted = false, has_twins = false
  for (one, other) in couples {
    if rings_alike(rings, lamps, one, other).is_empty() {
      has_parted = true
    } else {
      has_twins = true
    }
  }

  if not has_twins { :sure } else if has_parted { :may } else { :cannot }
}
