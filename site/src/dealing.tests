import ./commissions { Place }

test "every deal is the window that its commission describes" (place: Place, seed: u32) {
  commission = place.commission()
  puzzle = deal(commission, seed)
  expect puzzle.recipes.size == commission.workshops.size
  expect puzzle.recipes[0] == original_recipe
  expect puzzle.panes.size == commission.rings.size * commission.panes_per_ring
  for i, pane in puzzle.panes { expect commission.pane_name(i).starts_with(pane.hue.label) }

  expect puzzle.lantern.jams.filter_map(jam => jam).sorted() == commission.jams
  expect puzzle.lamp_limit == commission.lamp_limit
  expect 1 <= puzzle.key_lamps.size < puzzle.lamp_limit
}

test "under the key lamps, a ring's twins read alike and no others do" (place: Place, seed: u32) {
  puzzle = deal(place.commission(), seed)
  readings = puzzle.panes.map(pane => {
    puzzle.key_lamps.map(lamp => puzzle.patch(lamp, pane).meter_reading())
  })

  for i, a in puzzle.panes {
    for j, b in puzzle.panes {
      if a.hue == b.hue {
        expect (readings[i] == readings[j]) == (a.workshop == b.workshop)
      }
    }
  }
}

test "after the porch, one band never sorts a whole window" (place: Place, seed: u32) {
  if place == :porch { return }
  puzzle = deal(place.commission(), seed)
  for band in Band.all {
    lamp = puzzle.lantern.nearest(Lamp.of([band]))
    expect pairs_of(puzzle.recipes).any(((one, other)) => not separates(lamp, one, other))
  }
}

test "a seed repeats its deal, and another seed gives another" {
  porch = Place.porch.commission()
  expect deal(porch, 1) == deal(porch, 1)
  expect deal(porch, 1).panes != deal(porch, 2).panes
}

test "no two workshops have the same page in the ledger" (place: Place, seed: u32) {
  pages =
    deal(place.commission(), seed).recipes.map(it => (it.weakest_bands(), it.strongest_bands()))
  expect pairs_of(pages).all(((one, other)) => one != other)
}
