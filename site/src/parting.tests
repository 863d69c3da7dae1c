import ./commissions { Place }
import ./dealing { deal }

test "pairs are listed once each, in the ledger's order" {
  expect pairs_among(4).map(pair => "{pair.one}{pair.other}").join(" ") == "01 02 03 12 13 23"
}

test "a deal's rings are its window's, and its key parts every pair" (place: Place, seed: u32) {
  puzzle = deal(place.commission(), seed)
  expect puzzle.rings() == place.commission().rings
  expect unparted_pairs(puzzle, puzzle.key_lamps).is_empty()
}

test "a pair that only some rings tell apart isn't parted" {
  puzzle = deal(Place.transept.commission(), 116)
  lamps = [Lamp.of([:red]), Lamp.of([:yellow])].map(lamp => puzzle.lantern.nearest(lamp))
  expect unparted_pairs(puzzle, lamps)
    == [Twins { pair: Pair { one: 2, other: 3 }, rings: [:amethyst, :gold] }]
}
