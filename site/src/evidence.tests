import ./commissions { Place }
import ./progress { SavedGame }

fn evidence_in(place: Place, saved: SavedGame) -> Evidence {
  Evidence.of(saved.replay(place), place.commission())
}

test "the true glass is always an account" (place: Place, seed: u32, lamps: [Lamp; 3]) {
  var game = SavedGame { seed }.replay(place)
  for lamp in lamps {
    _ = game.light(game.puzzle.lantern.nearest(lamp))
    expect Evidence.of(game, place.commission()).accounts().has(game.puzzle.recipes)
  }
}

test "a lost page fits every recipe that the other pages don't" {
  evidence = evidence_in(:west_front, SavedGame { seed: 7 })
  expect evidence.ledger.map(page => page is none) == [false, false, false, false, true]

  // Roux's page and the Chapter's fit two recipes each, and Marchand's fits one.
  counts = List.filled_by(5, workshop => Set.of(evidence.accounts().map(it => it[workshop])).size)
  expect counts == [1, 2, 2, 1, 46 - 5]
  expect evidence.accounts().size == 2 * 2 * 41
}

test "the notebook tells apart two deals that have the same ledger" {
  deals = [33, 137].map(seed => SavedGame { seed })
  expect evidence_in(:transept, deals[0]) == evidence_in(:transept, deals[1])

  lamp = Lamp { levels: [2, 0, 0, 0, 4, 0, 4, 0] }
  lit = deals.map(saved => evidence_in(:transept, SavedGame { ..saved, lamps: [lamp] }).accounts())
  expect not lit[0].any(account => lit[1].has(account))
}

test "an account has to give every row, so a row that nobody else explains is the lost page's" {
  lamp = Lamp.of([:azure, :orange])
  for account in evidence_in(:library, SavedGame { seed: 3, lamps: [lamp] }).accounts() {
    expect row_of(account[3], :gold, [lamp]) == [8]
  }
}
