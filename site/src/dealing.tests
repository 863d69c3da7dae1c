import codec
import sha256 { sha256 }
import ./commissions { Place }
import ./glass { Hue }
import ./meter { meter_reading }

test "every deal is the window that its commission describes" (place: Place, seed: u32) {
  commission = place.commission()
  puzzle = deal(commission, seed)
  expect puzzle.recipes.size == commission.workshops.size
  expect puzzle.recipes[0] == original_recipe
  expect puzzle.panes.size == commission.rings.size * commission.panes_per_ring
  for i, pane in puzzle.panes { expect commission.pane_name(i).starts_with(pane.hue.label) }

  expect puzzle.lantern.jams.filter_map(jam => jam).sorted() == commission.jams
  expect puzzle.lamp_limit == commission.lamp_limit
  expect 1 <= puzzle.key_lamps.size < puzzle.lamp_limit
}

test "under the key lamps, a ring's panes read alike just when one workshop made them" (
  place: Place,
  seed: u32,
) {
  puzzle = deal(place.commission(), seed)
  readings = puzzle.panes.map(pane => {
    puzzle.key_lamps.map(lamp => meter_reading(lamp, puzzle.glass(pane)))
  })

  for i, a in puzzle.panes {
    for j, b in puzzle.panes {
      if a.hue == b.hue {
        expect (readings[i] == readings[j]) == (a.workshop == b.workshop)
      }
    }
  }
}

test "after the porch, no lamp with one full band separates every pair" (place: Place, seed: u32) {
  if place == :porch { return }
  puzzle = deal(place.commission(), seed)
  for band in Band.all {
    lamp = puzzle.lantern.nearest(Lamp.of([band]))
    expect pairs_among(puzzle.recipes.size).any(pair => {
      not separates(lamp, puzzle.recipes[pair.one], puzzle.recipes[pair.other])
    })
  }
}

test "a seed repeats its deal, and another seed gives another" {
  porch = Place.porch.commission()
  expect deal(porch, 1) == deal(porch, 1)
  expect deal(porch, 1).panes != deal(porch, 2).panes
}

test "no two workshops have the same page in the ledger" (place: Place, seed: u32) {
  pages =
    deal(place.commission(), seed).recipes.map(it => (it.weakest_bands(), it.strongest_bands()))
  expect Set.of(pages).size == pages.size
}

test "a deal that runs out of tries gets the spare glass, which suits every window" {
  for place in Place.all {
    commission = place.commission()
    expect deal(commission, 148, tries: 0) == deal(commission, spare_seed)
  }

  // This is the costliest of the Transept's first 200 seeds.
  transept = Place.transept.commission()
  expect deal(transept, 148, tries: 100) == deal(transept, spare_seed)
  expect deal(transept, 148) != deal(transept, spare_seed)
}

// Were tries to succeed more rarely, dealing would be slow, and some seeds might reach the limit.
test "at least 1 try in 100 succeeds, for every window" {
  set_time_limit(120s)
  for place in Place.all {
    var rng = random.new(1), successes = 0
    for _ in 0..2000 {
      if successes < 20 and propose(place.commission(), edit rng) is not none { successes += 1 }
    }

    expect successes == 20
  }
}

// A save holds only a seed. So if one of the tests from here down fails, the change would put other
// glass under the lamps and marks of games in progress. Don't paste in the new answer, unless old
// saves are first given a way to keep their glass.

// Everything about a deal that a saved game's lamps and marks depend on. The key isn't part of it.
fn describe(puzzle: Puzzle) -> Text {
  jams = puzzle.lantern.jams.map(jam => jam.map(level => "{level}") else "-").join("")
  panes = puzzle.panes.map(pane => {
    "{pane.workshop}: {puzzle.glass(pane).curve.map(share => "{share}").join(" ")}"
  })

  "{puzzle.lamp_limit} lamps, jams {jams}, panes {panes.join(", ")}"
}

fn fingerprint(text: Str) -> Text { codec.hex(sha256(text)[..8]) }

// These seeds run from 0 to nearly the largest that the page picks.
fn fingerprint_of_deals(place: Place) -> Text {
  deals = List.filled_by(25, i => describe(deal(place.commission(), i * 41_666_666)))
  fingerprint(deals.join("\n"))
}

test fingerprint_of_deals {
  :porch      => "210c656209585434"
  :chapel     => "83767ab0479b14f3"
  :library    => "1d15152c01610eb1"
  :transept   => "a3cac30634c07587"
  :west_front => "c74cd3cc24b95e0e"
}

// A small change to the colors can tip one close pair of recipes, and so change a few seeds in a
// thousand, which a sample would miss. This has every pair, under every lamp that dealing tries.
test "the lamps that dealing tries separate the same recipes as ever" {
  var answers = ""
  for lamp in lamps_that_are_tried() {
    for at, later in every_recipe {
      for earlier in every_recipe[..at] {
        answers.push(if separates(lamp, earlier, later) { 'y' } else { 'n' })
      }
    }
  }

  expect fingerprint(answers) == "257a4f4a4b60f7e8"
}

// With these readings, no key that dealing finds allows a wrong match between rings. With a step of
// 22, about 1 Great Rose in 60,000 would, and so would be dealt again.
test "the lamps that dealing tries give the same readings as ever" {
  var readings = ""
  for lamp in lamps_that_are_tried() {
    for recipe in every_recipe {
      for hue in Hue.all { readings.add("{meter_reading(lamp, recipe.glass(hue))} ") }
    }
  }

  expect fingerprint(readings) == "d982df16717d376b"
}

const every_recipe = [original_recipe] + restorers_recipes

// A shutter that's jammed shut only turns one of these into another, or into darkness.
fn lamps_that_are_tried() -> Set<Lamp> {
  var lamps = Set.of(simple_lamps())
  for band in Band.all {
    var leaking = Lantern {}
    leaking.jams[Int(band)] = 2
    for lamp in simple_lamps() { lamps.add(leaking.nearest(lamp)) }
  }

  lamps
}
