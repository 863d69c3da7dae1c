import ./light { Band }

type Move = light(Band, Band) | mark(pane: u8, mark: Mark?) | mark_the_rest(Mark) | hand_in

fn make_move(edit game: Game, move: Move) {
  match move {
    :light(a, b) => _ = game.light(game.puzzle.lantern.nearest(Lamp.of([a, b])))
    :mark(pane, mark) => game.mark(Int(pane) % game.marks.size, mark)
    :mark_the_rest(mark) => game.mark_the_rest(mark)
    :hand_in => game.hand_in()
  }
}

test "any game comes back from its save just as it was" (
  place: Place,
  seed: u32,
  moves: List<Move>,
) {
  var game = SavedGame { seed }.replay(place)
  for move in moves { make_move(edit game, move) }
  expect json.decode<SavedGame>(json.encode(SavedGame.of(game, seed, darkness))).replay(place)
    == game
}

test "whatever a save holds, it loads" (place: Place, saved: SavedGame) {
  game = saved.replay(place)
  expect (game.verdict() is not none) == game.is_handed_in
}

test "an edited save gets no extra lamps, and no verdict on unmarked panes" {
  lamps = Band.all.map(band => Lamp.of([band]))
  game = SavedGame { seed: 1, lamps, marks: [:star], is_handed_in: true }.replay(:porch)
  expect game.lamps == lamps[..3] and game.verdict() is none
}

type Seed = Int where 0 <= it <= 3
type Step = play(Move) | start_over | open_link(Seed, agrees: Bool)

test "however a game was left, a link to its glass gives back no lamp and no verdict" (
  steps: List<Step>,
) {
  var progress = WindowProgress {}, saved = SavedGame { seed: 0 }, spent = Map<Int, SavedGame>()
  expect progress.record(saved, none)
  for i, step in steps {
    match step {
      :play(move) => {
        var game = saved.replay(:porch)
        make_move(edit game, move)
        played = SavedGame.of(game, saved.seed, Lamp.of([Band.all[i % Band.all.size]]))
        expect progress.record(played, saved)
        if game.lamps_left() < 3 or game.verdict() is not none { spent[played.seed] = played }
      }
      :start_over => expect progress.record(SavedGame { seed: 100 + i }, saved)
      :open_link(seed, agrees) => {
        progress.follow(Link { place: :porch, seed }, if agrees { saved } else { none })
        stays = saved.seed == seed or (not agrees and saved.replay(:porch).is_under_way())
        expect progress.current
          == if stays { saved } else { spent.get(seed) else SavedGame { seed } }
      }
    }

    progress = json.decode<WindowProgress>(json.encode(progress))
    saved = progress.current else panic("the window has no game")
  }
}

fn lit_on(seed: Int) -> SavedGame { SavedGame { seed, lamps: [Lamp.of([:red])] } }

fn go_on_to(edit progress: WindowProgress, saved: SavedGame) {
  seen = copy progress.current
  expect progress.record(saved, seen)
}

fn remembered(progress: WindowProgress) -> List<Int> {
  List.filled_by(300, seed => seed).filter(seed => progress.game_on(seed) == lit_on(seed))
}

test "a window remembers the last 100 games that were left, and mere marks take no room" {
  var progress = WindowProgress {}
  for seed in 0..=100 {
    go_on_to(edit progress, lit_on(seed))
    go_on_to(edit progress, SavedGame { seed: 1000 + seed, marks: [:square] })
  }

  expect remembered(progress) == List.filled_by(100, i => i + 1) and progress.game_on(1000) is none

  // The oldest can be taken up even when there's no room to spare, and is then the latest.
  go_on_to(edit progress, lit_on(101))
  progress.follow(Link { place: :porch, seed: 1 }, lit_on(101))
  expect remembered(progress) == List.filled_by(101, i => i + 1)
  go_on_to(edit progress, SavedGame { seed: 2000 })
  expect remembered(progress) == [1] + List.filled_by(99, i => i + 3)
}
