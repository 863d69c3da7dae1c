import ./light { Band }

type Move = light(Band, Band) | mark(pane: u8, mark: Mark?) | mark_the_rest(Mark) | hand_in

fn make_move(edit game: Game, move: Move) {
  match move {
    :light(a, b) => _ = game.light(game.puzzle.lantern.nearest(Lamp.of([a, b])))
    :mark(pane, mark) => game.mark(Int(pane) % game.marks.size, mark)
    :mark_the_rest(mark) => game.mark_the_rest(mark)
    :hand_in => game.hand_in()
  }
}

test "any game comes back from its save just as it was" (
  place: Place,
  seed: u32,
  moves: List<Move>,
) {
  var game = Notes { seed }.replay(place)
  for move in moves { make_move(edit game, move) }
  expect json.decode<Notes>(json.encode(notes_on(game, seed, darkness))).replay(place) == game
}

test "whatever a save holds, it loads" (place: Place, notes: Notes) {
  game = notes.replay(place)
  expect (game.verdict() is not none) == game.is_handed_in
}

test "an edited save gets no extra lamps, and no verdict on unmarked panes" {
  lamps = Band.all.map(band => Lamp.of([band]))
  game = Notes { seed: 1, lamps, marks: [:star], is_handed_in: true }.replay(:porch)
  expect game.lamps == lamps[..3] and game.verdict() is none
}

type Seed = Int where 0 <= it <= 3
type Step = play(Move) | start_over | open_link(Seed, agrees: Bool)

test "however a game was left, a link to its glass gives back no lamp and no verdict" (
  steps: List<Step>,
) {
  var progress = WindowProgress {}, notes = Notes { seed: 0 }, spent = Map<Int, Notes>()
  expect progress.record(notes, none)
  for i, step in steps {
    match step {
      :play(move) => {
        var game = notes.replay(:porch)
        make_move(edit game, move)
        played = notes_on(game, notes.seed, Lamp.of([Band.all[i % Band.all.size]]))
        expect progress.record(played, notes)
        if game.lamps_left() < 3 or game.verdict() is not none { spent[played.seed] = played }
      }
      :start_over => expect progress.record(Notes { seed: 100 + i }, notes)
      :open_link(seed, agrees) => {
        progress.follow(Link { place: :porch, seed }, if agrees { notes } else { none })
        stays = notes.seed == seed or (not agrees and notes.replay(:porch).is_under_way())
        expect progress.notes == if stays { notes } else { spent.get(seed) else Notes { seed } }
      }
    }

    progress = json.decode<WindowProgress>(json.encode(progress))
    notes = progress.notes else panic("the window has no game")
  }
}
