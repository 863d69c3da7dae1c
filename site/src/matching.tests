import ./commissions { Place }
import ./dealing { deal }
import ./game { Game }
import ./glass { original_recipe, restorers_recipes }
import ./judging { Mark }
import ./lantern { Lantern }
import ./puzzle { Pane, Puzzle, separates }

test "a key is refused if it sorts each ring, but its ties allow a wrong match" {
  recipes = [original_recipe] + [2, 3, 5].map(at => restorers_recipes[at]).list()
  lamps: List<Lamp> = [
    Lamp { levels: [0, 0, 0, 4, 2, 0, 0, 2] },
    Lamp { levels: [0, 0, 4, 0, 0, 0, 2, 2] },
  ]

  for i, one in recipes {
    for other in recipes[..i] { expect lamps.any(lamp => separates(lamp, one, other)) }
  }

  // Nothing swaps places if the gold groups are matched to the ruby groups 1, 3, 0 and 2.
  expect lamps.map(lamp => readings_of(lamp, recipes, :gold)) == [[7, 7, 6, 6], [5, 4, 5, 4]]
  expect lamps.map(lamp => readings_of(lamp, recipes, :ruby)) == [[3, 4, 2, 3], [5, 4, 4, 3]]
  panes =
    [Hue.gold, Hue.ruby].flat_map(hue => List.filled_by(4, workshop => Pane { hue, workshop }))
  expect Puzzle.if_fair(recipes, panes, Lantern {}, 3, lamps) is none
}

// A pane's column in the notebook has its reading under each lamp.
data Column { readings: List<Reading> }

fn orders_of(groups: [Column]) -> List<List<Column>> {
  if groups.is_empty() { return [List<Column>()] }
  groups.flat_map(first => {
    orders_of(groups.filter(other => other != first)).map(rest => [first] + rest)
  })
}

fn has_no_swap(ring: [Column], other_ring: [Column]) -> Bool {
  for i, one in ring {
    for j, other in ring {
      for lamp, reading in one.readings {
        gap = other_ring[i].readings[lamp] - other_ring[j].readings[lamp]
        if (reading - other.readings[lamp]) * gap < 0 { return false }
      }
    }
  }

  true
}

// This player never sees a workshop or a color, and shares no code with the check on puzzles.
test "a player who goes by the key's readings alone wins three stars" (place: Place, seed: u32) {
  var game = Game(deal(place.commission(), seed))
  for lamp in copy game.puzzle.key_lamps { expect game.light(lamp) }
  rows = game.lamps.map(lamp => game.puzzle.readings(lamp))
  columns = List.filled_by(game.marks.size, pane => Column { readings: rows.map(row => row[pane]) })

  per_ring = place.commission().panes_per_ring
  first_ring = groups_in(columns[..per_ring])
  for start in 0..columns.size by per_ring {
    ring = columns[start..start + per_ring]
    orders = orders_of(groups_in(ring)).filter(order => has_no_swap(first_ring, order))
    expect orders.size == 1
    for at, column in ring {
      game.mark(start + at, Mark.all[orders[0].find(column) else panic("it's in a group")])
    }
  }

  game.hand_in()
  expect game.verdict()?.stars == 3
}

fn groups_in(ring: [Column]) -> List<Column> {
  var groups = List<Column>()
  for column in ring {
    if not groups.has(column) { groups.push(column) }
  }

  groups
}
