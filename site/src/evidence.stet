// What the player knows of a game, and every account of the hidden glass that fits it.
import ./commissions { Commission }
import ./game { Game }
import ./glass { Hue, LedgerPage, Recipe, original_recipe, restorers_recipes }
import ./light { Lamp }
import ./meter { Reading, meter_reading, reading_of }

// A pane's row is its readings under all of the lit lamps.
pub fn row_of(recipe: Recipe, ring: Hue, lamps: [Lamp]) -> List<Reading> {
  claim result.size == lamps.size
  claim every i, lamp in lamps { result[i] == reading_of(lamp, recipe.glass(ring)) }

  lamps.map(lamp => meter_reading(lamp, recipe.glass(ring)))
}

// A row that some pane in this ring has.
pub data Entry { ring: Hue, row: List<Reading> }

// The forecast is given this, and never the game, so it can't see the hidden glass.
pub data Evidence {
  // Each workshop's page, or none if that's lost.
  ledger: List<LedgerPage?>,
  rings: List<Hue>,
  lamps: List<Lamp>,
  has_lamp_left: Bool,
  notebook: Set<Entry>,
}

pub spec fn Evidence.is_from(self, game: Game, commission: Commission) -> Bool {
  recipes = game.puzzle.recipes
  @ledger.size == recipes.size
    and (every workshop, recipe in recipes {
      @ledger[workshop] == if commission.has_page_on(workshop) { some(recipe.page()) } else { none }
    })
    and @rings == game.puzzle.rings()
    and @lamps == game.lamps
    and @has_lamp_left == (game.lamps.size < game.puzzle.lamp_limit)
    and every entry: Entry { @notebook.has(entry) == has_entry(game, entry) }
}

pub spec fn has_entry(game: Game, entry: Entry) -> Bool {
  any pane in game.puzzle.panes {
    pane.hue == entry.ring
      and row_of(game.puzzle.recipes[pane.workshop], pane.hue, game.lamps) == entry.row
  }
}

pub fn Evidence.of(game: Game, commission: Commission) -> Evidence {
  claim result.is_from(game, commission)

  recipes = game.puzzle.recipes
  Evidence {
    ledger: List.filled_by(recipes.size, workshop => {
      if commission.has_page_on(workshop) { some(recipes[workshop].page()) } else { none }
    }),
    rings: game.puzzle.rings(),
    lamps: game.lamps,
    has_lamp_left: game.lamps_left() > 0,
    notebook: Set.of(game.puzzle.panes.map(pane => Entry {
      ring: pane.hue,
      row: row_of(recipes[pane.workshop], pane.hue, game.lamps),
    })),
  }
}

// An account has a recipe for each workshop, in the ledger's order.
pub spec fn Evidence.allows(self, account: [Recipe]) -> Bool {
  opaque

  claim if result { account.size == @ledger.size }

  account.size == @ledger.size
    and (every workshop, recipe in account { @ledger_allows(workshop, recipe) })
    // The workshops would give no row that isn't there, and every row that is.
    and (every recipe in account {
      every ring in @rings {
        @notebook.has(Entry { ring, row: row_of(recipe, ring, @lamps) })
      }
    })
    and every entry in @notebook {
      any recipe in account { row_of(recipe, entry.ring, @lamps) == entry.row }
    }
}

spec fn Evidence.ledger_allows(self, workshop: Int, recipe: Recipe) -> Bool {
  if workshop == 0 { return recipe == original_recipe }
  restorers_recipes.has(recipe) and match @ledger[workshop] {
    some(page) => recipe.page() == page
    none => every other in @ledger { other != some(recipe.page()) }
  }
}

pub fn Evidence.accounts(self) -> List<List<Recipe>> {
  claim every account in result { @allows(account) }
  claim every account: List<Recipe> {
    if @allows(account) { result.has(account) }
  }

  choices = List.filled_by(@ledger.size, workshop => @candidates(workshop))
  combinations(choices).filter(account => @gives_every_row(account))
}

// The recipes that fit a workshop's page, and would give no row that isn't in the notebook.
fn Evidence.candidates(self, workshop: Size) -> List<Recipe> {
  require workshop < @ledger.size
  claim every recipe: Recipe {
    result.has(recipe)
      == (@ledger_allows(workshop, recipe) and every ring in @rings {
        @notebook.has(Entry { ring, row: row_of(recipe, ring, @lamps) })
      })
  }

  fitting: List<Recipe> = if workshop == 0 {
    [original_recipe]
  } else if @ledger[workshop] is some(page) {
    restorers_recipes.filter(recipe => recipe.page() == page)
  } else {
    restorers_recipes.filter(recipe => not @ledger.has(recipe.page()))
  }

  prove every recipe: Recipe { fitting.has(recipe) == @ledger_allows(workshop, recipe) }
  fitting.filter(recipe => @has_rows_of(recipe))
}

fn Evidence.has_rows_of(self, recipe: Recipe) -> Bool {
  claim result == every ring in @rings {
    @notebook.has(Entry { ring, row: row_of(recipe, ring, @lamps) })
  }

  @rings.all(ring => @notebook.has(Entry { ring, row: row_of(recipe, ring, @lamps) }))
}

fn Evidence.gives_every_row(self, account: [Recipe]) -> Bool {
  claim result == every entry in @notebook {
    any recipe in account { row_of(recipe, entry.ring, @lamps) == entry.row }
  }

  for entry in @notebook {
    if not account.any(recipe => row_of(recipe, entry.ring, @lamps) == entry.row) { return false }
  }

  true
}

spec fn takes_one_of_each(taken: [Recipe], choices: [List<Recipe>]) -> Bool {
  taken.size == choices.size and every i, recipe in taken { choices[i].has(recipe) }
}

fn combinations(choices: [List<Recipe>]) -> List<List<Recipe>> {
  claim every taken in result { takes_one_of_each(taken, choices) }
  claim every taken: List<Recipe> {
    if takes_one_of_each(taken, choices) { result.has(taken) }
  }

  if choices.is_empty() { return [[]] }
  last = choices.size - 1
  starts = combinations(choices[..last])
  all = each_followed_by(starts, choices[last])
  prove every taken: List<Recipe> {
    if takes_one_of_each(taken, choices) { all.has(taken) }
  } by {
    if takes_one_of_each(taken, choices) { prove takes_one_of_each(taken[..last], choices[..last]) }
  }

  all
}

fn each_followed_by(starts: [List<Recipe>], ends: [Recipe]) -> List<List<Recipe>> {
  claim every it in result {
    any start in starts {
      any end in ends { it == start + [end] }
    }
  }

  claim every start in starts {
    every end in ends { result.has(start + [end]) }
  }

  starts.flat_map(start => ends.map(end => start + [end]))
}
