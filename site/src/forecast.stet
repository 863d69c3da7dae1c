// What a lamp could show, going by every account of the glass that fits the evidence.
import ./evidence { Evidence }
import ./glass { Hue, Recipe }
import ./light { Lamp }
import ./meter { Reading, meter_reading, reading_of }
import ./parting { Pair, are_parted, pairs_among, read_alike_in }
import ./puzzle { most_workshops }

pub data Range { low: Reading, high: Reading }

pub fn Range.label(self) -> Text {
  if @low == @high { "{@low}" } else { "{@low}–{@high}" }
}

// Whether lamps part a pair in every account, in some or in none.
pub table Standing | label: Str {
  sure             | "sure"
  may              | "may"
  cannot           | "can't"
}

pub data Prospect { pair: Pair, standing: Standing }

pub data Forecast {
  // Each workshop's range in the innermost ring. It's empty if there's no lamp left.
  ranges: List<Range>,
  prospects: List<Prospect>,
}

pub fn Forecast.sure_count(self) -> Int { @prospects.count(it => it.standing == :sure) }

// Accounts take a while to find, and the shutters don't change them, so this keeps them.
pub type Forecaster { evidence: Evidence, accounts: List<List<Recipe>> }
  claim @evidence.ledger.size <= most_workshops
  claim every account in @accounts { @evidence.allows(account) }
  claim every account: List<Recipe> {
    if @evidence.allows(account) { @accounts.has(account) }
  }

pub fn Forecaster.new(take evidence: Evidence) -> Forecaster {
  require evidence.ledger.size <= most_workshops

  Forecaster { accounts: evidence.accounts(), evidence }
}

// `draft` is the lamp that's being built.
pub fn Forecaster.forecast(self, draft: Lamp) -> Forecast {
  var ranges = List<Range>(), lamps = copy @evidence.lamps
  if @evidence.has_lamp_left {
    ranges = List.filled_by(@evidence.ledger.size, workshop => @range(workshop, draft))
    lamps.push(draft)
  }

  pairs = pairs_among(@evidence.ledger.size)
  Forecast {
    ranges,
    prospects: pairs.map(pair => Prospect { pair, standing: @standing(pair, lamps) }),
  }
}

fn Forecaster.range(self, workshop: Size, lamp: Lamp) -> Range {
  ring = @evidence.rings[0]
  readings = @accounts.map(account => meter_reading(lamp, account[workshop].glass(ring)))
  (some(low), some(high)) = (readings.min(), readings.max()) else panic("the truth is an account")
  Range { low, high }
}

fn Forecaster.standing(self, pair: Pair, lamps: [Lamp]) -> Standing {
  parted = @accounts.count(account => {
    not @evidence.rings.any(
      ring => read_alike_in(ring, lamps, account[pair.one], account[pair.other])
    )
  })

  if parted == @accounts.size { :sure } else if parted > 0 { :may } else { :cannot }
}
