// The player's progress in a window: its game, its stars, and the earlier games that it remembers.
import json { Json }
import ./commissions { Place }
import ./dealing { deal }
import ./game { Game, Stars }
import ./judging { Mark }
import ./light { Lamp, darkness }
import ./link { Link }

// A game is saved as its seed and the player's moves, and is loaded by playing those again, so it
// can't break the rules however it's been edited.
pub data SavedGame is Json {
  seed: Int,
  lamps: List<Lamp> = [],
  marks: List<Mark?> = [],
  is_handed_in: Bool = false,
  // The lamp that's being built.
  draft: Lamp = darkness,
}

pub fn SavedGame.of(game: Game, seed: Int, draft: Lamp) -> SavedGame {
  SavedGame { seed, lamps: game.lamps, marks: game.marks, is_handed_in: game.is_handed_in, draft }
}

pub fn SavedGame.replay(self, place: Place) -> Game {
  var game = Game(deal(place.commission(), @seed))
  for lamp in @lamps { _ = game.light(lamp) }
  for pane, mark in @marks.first_items(game.marks.size) { game.mark(pane, mark) }
  if @is_handed_in { game.hand_in() }
  game
}

// Whether a fresh start on this glass would give the player back a lamp, or a second verdict.
pub fn SavedGame.is_worth_remembering(self) -> Bool {
  claim result == (@lamps.size > 0 or @is_handed_in)

  not @lamps.is_empty() or @is_handed_in
}

const most_remembered = 100

// One window's games and stars. Other files can only change this by `record` and `follow`.
pub type WindowProgress {
  pub readonly current: SavedGame? = none,
  pub readonly stars: Stars = 0,
  // The earlier games that are worth remembering, in the order that they were left.
  remembered: List<SavedGame> = [],
}
  claim @remembered.size <= most_remembered
  // No glass has two games, so a link can't find an older one with more lamps left.
  claim every game in @remembered { @current?.seed != game.seed }
  // allow(slow-guard): there are at most 100.
  claim every later in 0..@remembered.size {
    every earlier in 0..later { @remembered[earlier].seed != @remembered[later].seed }
  }

// Players' browsers hold these fields under the names in quotes.
pub WindowProgress is Json {
  current as "notes"
  remembered as "put_aside"
}

pub fn WindowProgress.new(take current: SavedGame?, stars: Stars) -> WindowProgress {
  WindowProgress { current, stars }
}

// The game that the window has, or remembers, on this glass.
pub fn WindowProgress.game_on(self, seed: Int) -> SavedGame? {
  claim if result is some(game) {
    game.seed == seed and (@current == game or @remembered.has(game))
  }

  claim every game in @remembered { game.seed != seed or result == game }

  if @current?.seed == seed { @current } else { @remembered.first_where(game => game.seed == seed) }
}

// Makes `next` the window's game. `seen` is what the tab last knew to be saved for this window. If
// another tab has played there since, this returns false.
pub fn WindowProgress.record(
  edit self,
  take next: SavedGame,
  seen: SavedGame?,
  stars: Stars = 0,
) -> Bool {
  // No game is ever saved over by a tab that hasn't seen it, and every other save is made.
  claim result == (old @current is none or old @current == seen)
  claim if result { @current == next } else { identical(self, old self) }

  // Playing again never takes away a star.
  claim @stars >= old @stars
  claim if result { @stars == max(stars, old @stars) }

  // A game with a lit lamp or a verdict is remembered just as it was left, as the latest.
  claim if old @current is some(left) and left.seed != next.seed and left.is_worth_remembering() {
    @game_on(left.seed) == left and (not result or @remembered.last() == left)
  }

  // It stays until it's taken up again, or is the oldest of more than 100.
  claim every i, game in old @remembered {
    @remembered.has(game) or game.seed == next.seed or (i == 0 and @remembered.size >= 100)
  }

  if @current is not none and @current != seen { return false }
  if @remembered.find_where(game => game.seed == next.seed) is some(at) {
    _ = @remembered.remove(at)
  }

  if @current is some(left) and left.seed != next.seed and left.is_worth_remembering() {
    if @remembered.size == most_remembered { _ = @remembered.remove(0) }
    @remembered.push(left)
  }

  @current = next
  @stars = max(stars, @stars)
  true
}

// Gives the link's window the link's glass. If that would cost a game that's under way, it has to
// be the one that the player has `given_up`. Otherwise the game stays.
pub fn WindowProgress.follow(edit self, link: Link, given_up: SavedGame?) {
  // A link never costs an unfinished game unless the player agrees, and never costs a star.
  claim if old @current is some(earlier) {
    @current == earlier or given_up == earlier or not earlier.replay(link.place).is_under_way()
  }

  claim @stars == old @stars

  // A game that has this glass already goes on, or comes back as it was left. So no link gives back
  // a lamp or a second verdict.
  claim if old @current is some(earlier)
      and (earlier.seed == link.seed
        or (earlier.replay(link.place).is_under_way() and given_up != earlier)) {
    @current == earlier
  } else {
    @current == ((old self).game_on(link.seed) else SavedGame { seed: link.seed })
  }

  // It forgets no game with a lit lamp or a verdict, except the oldest of more than 100.
  claim if old @current is some(earlier) and earlier.is_worth_remembering() {
    @game_on(earlier.seed) == earlier
  }

  claim every i, game in old @remembered {
    @game_on(game.seed) == game or (i == 0 and @remembered.size >= 100)
  }

  saved = copy @current
  next = match saved {
    some(it) if it.seed == link.seed => it
    some(it) if given_up != it and it.replay(link.place).is_under_way() => it
    else => @game_on(link.seed) else SavedGame { seed: link.seed }
  }

  _ = @record(next, saved)
}
