// What's kept between visits. A game is saved as its seed and the player's moves, and is loaded by
// playing those again, so a saved game can't break the rules however it's been edited.
import json { Json }
import ./commissions { Place }
import ./dealing { deal }
import ./game { Game, Stars }
import ./judging { Mark }
import ./light { Lamp, darkness }
import ./link { Link }

pub data Notes is Json {
  seed: Int,
  lamps: List<Lamp> = [],
  marks: List<Mark?> = [],
  is_handed_in: Bool = false,
  // The lamp that's being built.
  draft: Lamp = darkness,
}

const most_put_aside = 100

// One window's games and stars. Other files can only change this by `record` and `follow`.
pub type WindowProgress {
  pub readonly notes: Notes? = none,
  pub readonly stars: Stars = 0,
  // The earlier games that are worth remembering, in the order that they were left.
  put_aside: List<Notes> = [],
}
  claim @put_aside.size <= most_put_aside
  // No glass has two games, so a link can't find an older one with more lamps left.
  claim every game in @put_aside { @notes?.seed != game.seed }
  // allow(slow-guard): there are at most 100.
  claim every later in 0..@put_aside.size {
    every earlier in 0..later { @put_aside[earlier].seed != @put_aside[later].seed }
  }

pub WindowProgress is Json

// The save that all windows share. Earlier releases kept the games and stars in it, and those are
// only read, for a window that has no save of its own yet.
pub type Progress {
  // The window that the page opens at.
  pub place: Place = :porch,
  notes: Map<Place, Notes> = Map(),
  best_stars: Map<Place, Stars> = Map(),
}

pub Progress is Json

pub fn Progress.new() -> Progress { Progress {} }

pub fn Progress.in_window(self, place: Place) -> WindowProgress {
  WindowProgress { notes: @notes.get(place), stars: @best_stars.get(place) else 0 }
}

pub fn notes_on(game: Game, seed: Int, draft: Lamp) -> Notes {
  Notes { seed, lamps: game.lamps, marks: game.marks, is_handed_in: game.is_handed_in, draft }
}

pub fn Notes.replay(self, place: Place) -> Game {
  var game = Game(deal(place.commission(), @seed))
  for lamp in @lamps { _ = game.light(lamp) }
  for pane, mark in @marks.first_items(game.marks.size) { game.mark(pane, mark) }
  if @is_handed_in { game.hand_in() }
  game
}

// Whether a fresh start on this glass would give the player back a lamp, or a second verdict.
pub fn Notes.is_worth_remembering(self) -> Bool {
  claim result == (@lamps.size > 0 or @is_handed_in)

  not @lamps.is_empty() or @is_handed_in
}

// The game that the window has, or remembers, on this glass.
pub fn WindowProgress.game_on(self, seed: Int) -> Notes? {
  claim if result is some(game) {
    game.seed == seed and (@notes == game or @put_aside.has(game))
  }

  claim every game in @put_aside { game.seed != seed or result == game }

  if @notes?.seed == seed { @notes } else { @put_aside.first_where(game => game.seed == seed) }
}

// `seen` is what the tab last knew to be saved for this window. If another tab has played there
// since, this returns false.
pub fn WindowProgress.record(edit self, take notes: Notes, seen: Notes?, stars: Stars = 0) -> Bool {
  // No game is ever saved over by a tab that hasn't seen it, and every other save is made.
  claim result == (old @notes is none or old @notes == seen)
  claim if result { @notes == notes } else { identical(self, old self) }

  // Playing again never takes away a star.
  claim @stars >= old @stars
  claim if result { @stars == max(stars, old @stars) }

  // A game with a lit lamp or a verdict is remembered just as it was left, as the latest.
  claim if old @notes is some(left) and left.seed != notes.seed and left.is_worth_remembering() {
    @game_on(left.seed) == left and (not result or @put_aside.last() == left)
  }

  // It stays until it's taken up again, or is the oldest of more than 100.
  claim every i, game in old @put_aside {
    @put_aside.has(game) or game.seed == notes.seed or (i == 0 and @put_aside.size >= 100)
  }

  if @notes is not none and @notes != seen { return false }
  if @put_aside.find_where(game => game.seed == notes.seed) is some(at) {
    _ = @put_aside.remove(at)
  }

  if @notes is some(left) and left.seed != notes.seed and left.is_worth_remembering() {
    if @put_aside.size == most_put_aside { _ = @put_aside.remove(0) }
    @put_aside.push(left)
  }

  @notes = notes
  @stars = max(stars, @stars)
  true
}

// Gives the link's window the link's glass. If that would cost a game that's under way, it has to
// be the one that the player has `given_up`. Otherwise the game stays.
pub fn WindowProgress.follow(edit self, link: Link, given_up: Notes?) {
  // A link never costs an unfinished game unless the player agrees, and never costs a star.
  claim if old @notes is some(earlier) {
    @notes == earlier or given_up == earlier or not earlier.replay(link.place).is_under_way()
  }

  claim @stars == old @stars

  // A game that has this glass already goes on, or comes back as it was left. So no link gives back
  // a lamp or a second verdict.
  claim if old @notes is some(earlier)
      and (earlier.seed == link.seed
        or (earlier.replay(link.place).is_under_way() and given_up != earlier)) {
    @notes == earlier
  } else {
    @notes == ((old self).game_on(link.seed) else Notes { seed: link.seed })
  }

  // It forgets no game with a lit lamp or a verdict, except the oldest of more than 100.
  claim if old @notes is some(earlier) and earlier.is_worth_remembering() {
    @game_on(earlier.seed) == earlier
  }

  claim every i, game in old @put_aside {
    @game_on(game.seed) == game or (i == 0 and @put_aside.size >= 100)
  }

  saved = copy @notes
  notes = match saved {
    some(it) if it.seed == link.seed => it
    some(it) if given_up != it and it.replay(link.place).is_under_way() => it
    else => @game_on(link.seed) else Notes { seed: link.seed }
  }

  _ = @record(notes, saved)
}
