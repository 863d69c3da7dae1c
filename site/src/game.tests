import ./commissions { Place }
import ./dealing { deal }

fn new_game(place: Place = :porch, seed: Int = 1) -> Game { Game(deal(place.commission(), seed)) }

fn mark_truly(edit game: Game) {
  for i, pane in copy game.puzzle.panes { game.mark(i, Mark.all[4 - pane.workshop]) }
}

test "the porch has three lamps, and a useless one costs nothing" {
  var game = new_game()
  expect game.refusal(darkness) == :dark
  expect game.refusal(Lamp { levels: [1; 8] }) == :same_as_daylight
  expect game.light(Lamp.of([:blue])) and game.light(Lamp.of([:red]))
  expect game.refusal(Lamp { levels: [0, 0, 0, 0, 0, 0, 0, 2] }) == :same_as(1)
  expect not game.light(Lamp.of([:red])) and game.lamps_left() == 1
  expect game.light(Lamp.of([:lime]))
  expect game.refusal(Lamp.of([:green])) == :none_left
}

test "a jammed shutter can't be got around" {
  expect new_game(:transept).refusal(Lamp.of([:red])) == :jammed
}

test "the key lamps can be lit, and leave enough for three stars" (place: Place, seed: u32) {
  var game = new_game(place, seed)
  for lamp in copy game.puzzle.key_lamps { expect game.light(lamp) }
  mark_truly(edit game)
  game.hand_in()
  expect game.verdict() is some(Verdict { stars: 3, misplaced: [], .. })
}

test "the verdict names the misplaced panes" {
  var game = new_game()
  mark_truly(edit game)
  game.mark(7, :circle)
  game.hand_in()
  expect game.verdict() == Verdict {
    workshop_marks: [:cross, :star, :square],
    misplaced: [7],
    right_count: 17,
    stars: 1,
  }
}

test "stars are for three quarters, for all, and for all with a lamp to spare" {
  expect rating(17, 24, 3) == 0 and rating(18, 24, 0) == 1 and rating(23, 24, 3) == 1
  expect rating(24, 24, 0) == 2 and rating(24, 24, 1) == 3
}

test "the same groups under other marks have the same panes corrected" {
  // The first workshop's panes are split evenly in two, so either half could be the right one.
  corrections = [(Mark.circle, Mark.triangle), (Mark.triangle, Mark.circle)].map(((one, other)) => {
    var game = new_game(seed: 3)
    mark_truly(edit game)
    for pane in [1, 2] { game.mark(pane, one) }
    for pane in [9, 15] { game.mark(pane, other) }
    game.hand_in()
    game.verdict()?.misplaced
  })

  expect corrections[0] == corrections[1]
}
