import ./commissions { Place }
import ./game { Game }
import ./glass { original_recipe, restorers_recipes }
import ./light { Band, Level }
import ./parting { unparted_pairs }
import ./progress { SavedGame }

// This slow model is written from the rules in README.md, and shares only the meter with the code.

// For each band, -1 if the ledger says "less", 1 if it says "more", and otherwise 0.
fn model_page(recipe: Recipe) -> List<Int> {
  recipe.steps.map(step => {
    if step == recipe.steps.min() { -1 } else if step == recipe.steps.max() { 1 } else { 0 }
  })
}

fn model_row(lamps: [Lamp], recipe: Recipe, ring: Hue) -> List<Reading> {
  lamps.map(lamp => meter_reading(lamp, recipe.glass(ring)))
}

fn model_accounts(place: Place, game: Game) -> List<List<Recipe>> {
  (commission, truth) = (place.commission(), game.puzzle.recipes)
  pages = truth[1..truth.size - commission.lost_pages].map(model_page)
  var accounts: List<List<Recipe>> = [[original_recipe]]
  for restorer in 0..truth.size - 1 {
    fitting = restorers_recipes.filter(recipe => {
      if restorer < pages.size {
        model_page(recipe) == pages[restorer]
      } else {
        not pages.has(model_page(recipe))
      }
    })

    accounts = accounts.flat_map(account => fitting.map(recipe => account + [recipe]))
  }

  readings = game.lamps.map(lamp => game.puzzle.readings(lamp))
  for at, ring in commission.rings {
    seen = Set.of(List.filled_by(commission.panes_per_ring, pane => {
      readings.map(under_lamp => under_lamp[at * commission.panes_per_ring + pane])
    }))

    accounts.retain(account => Set.of(account.map(it => model_row(game.lamps, it, ring))) == seen)
  }

  accounts
}

fn model_forecast(place: Place, game: Game, draft: Lamp) -> Forecast {
  (rings, accounts) = (place.commission().rings, model_accounts(place, game))
  is_spent = game.lamps.size == place.commission().lamp_limit
  lamps = if is_spent { game.lamps } else { game.lamps + [draft] }
  rows = accounts.map(account => account.map(it => rings.map(ring => model_row(lamps, it, ring))))
  var forecast = Forecast { ranges: [], prospects: [] }
  for one in 0..game.puzzle.recipes.size {
    readings = accounts.map(account => meter_reading(draft, account[one].glass(rings[0]))).sorted()
    if not is_spent {
      forecast.ranges.push(Range { low: readings[0], high: readings[readings.size - 1] })
    }

    for other in one + 1..game.puzzle.recipes.size {
      answers = rows.map(it => List.filled_by(rings.size, i => it[one][i] != it[other][i]))
      parted = answers.map(by_ring => not by_ring.has(false))
      forecast.prospects.push(Prospect {
        pair: Pair { one, other },
        standing: if not parted.has(false) {
          :sure
        } else if parted.has(true) {
          :may
        } else {
          :cannot
        },
      })
    }
  }

  forecast
}

fn forecast_in(place: Place, game: Game, draft: Lamp) -> Forecast {
  Forecaster(Evidence.of(game, place.commission())).forecast(draft)
}

// Players raise a band or two, which generated lamps seldom do.
data Shutters { one: Band, other: Band, level: Level }

fn Shutters.lamp(self, game: Game) -> Lamp {
  var lamp = Lamp.of([@one])
  lamp.levels[Int(@other)] = @level
  game.puzzle.lantern.nearest(lamp)
}

test "the forecast agrees with a slow model" (place: Place, seed: u32, steps: [Shutters; 4]) {
  set_time_limit(120s)
  var game = SavedGame { seed }.replay(place)
  for step in steps {
    draft = step.lamp(game)
    expect forecast_in(place, game, draft) == model_forecast(place, game, draft)
    _ = game.light(draft)
  }
}

test "the true glass bears the forecast out" (place: Place, seed: u32, lamps: [Lamp; 3]) {
  set_time_limit(120s)
  var game = SavedGame { seed }.replay(place)
  for wanted in lamps {
    draft = game.puzzle.lantern.nearest(wanted)
    forecast = forecast_in(place, game, draft)
    if not game.light(draft) { continue }
    for i, pane in game.puzzle.panes[..place.commission().panes_per_ring] {
      range = forecast.ranges[pane.workshop]
      expect range.low <= game.puzzle.readings(draft)[i] <= range.high
    }

    unparted = unparted_pairs(game.puzzle, game.lamps).map(twins => twins.pair)
    for it in forecast.prospects {
      expect it.standing != if unparted.has(it.pair) { :sure } else { :cannot }
    }
  }
}

test "two deals with one ledger have one forecast, until a lamp is lit" (wanted: Lamp) {
  games = [33, 137].map(seed => SavedGame { seed }.replay(:transept))
  draft = games[0].puzzle.lantern.nearest(wanted)
  expect games[0].puzzle.recipes != games[1].puzzle.recipes
  expect forecast_in(:transept, games[0], draft) == forecast_in(:transept, games[1], draft)
}
