import ./light { Band }

type Move = light(Band, Band) | mark(pane: u8, mark: Mark?) | mark_the_rest(Mark) | hand_in

test "any game comes back from its save just as it was" (
  place: Place,
  seed: u32,
  moves: List<Move>,
) {
  var game = Notes { seed }.replay(place)
  for move in moves {
    match move {
      :light(a, b) => _ = game.light(game.puzzle.lantern.nearest(Lamp.of([a, b])))
      :mark(pane, mark) => game.mark(Int(pane) % game.marks.size, mark)
      :mark_the_rest(mark) => game.mark_the_rest(mark)
      :hand_in => game.hand_in()
    }
  }

  expect json.decode<Notes>(json.encode(notes_on(game, seed, darkness))).replay(place) == game
}

test "whatever a save holds, it loads" (place: Place, notes: Notes) {
  game = notes.replay(place)
  expect (game.verdict() is not none) == game.is_handed_in
}

test "an edited save gets no extra lamps, and no verdict on unmarked panes" {
  lamps = Band.all.map(band => Lamp.of([band]))
  game = Notes { seed: 1, lamps, marks: [:star], is_handed_in: true }.replay(:porch)
  expect game.lamps == lamps[..3] and game.verdict() is none
}
