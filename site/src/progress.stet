// What's kept between visits. A game is saved as its seed and the player's moves, and is loaded by
// playing those again, so a saved game can't break the rules however it's been edited.
import json { Json }
import ./commissions { Place }
import ./dealing { deal }
import ./game { Game, Stars }
import ./judging { Mark }
import ./light { Lamp, darkness }
import ./link { Link }

pub data Notes is Json {
  seed: Int,
  lamps: List<Lamp> = [],
  marks: List<Mark?> = [],
  is_handed_in: Bool = false,
  // The lamp that's being built.
  draft: Lamp = darkness,
}

// Other files can only change this by `record` and `follow`.
pub type Progress {
  pub readonly place: Place = :porch,
  pub readonly notes: Map<Place, Notes> = Map(),
  best_stars: Map<Place, Stars> = Map(),
}

pub Progress is Json

pub fn Progress.new() -> Progress { Progress {} }

pub fn notes_on(game: Game, seed: Int, draft: Lamp) -> Notes {
  Notes { seed, lamps: game.lamps, marks: game.marks, is_handed_in: game.is_handed_in, draft }
}

pub fn Notes.replay(self, place: Place) -> Game {
  var game = Game(deal(place.commission(), @seed))
  for lamp in @lamps { _ = game.light(lamp) }
  for pane, mark in @marks.first_items(game.marks.size) { game.mark(pane, mark) }
  if @is_handed_in { game.hand_in() }
  game
}

pub fn Progress.stars_at(self, place: Place) -> Stars { @best_stars.get(place) else 0 }

// `seen` is what the tab last knew to be saved for this window. If another tab has played there
// since, this returns false.
pub fn Progress.record(
  edit self,
  place: Place,
  take notes: Notes,
  seen: Notes?,
  stars: Stars = 0,
) -> Bool {
  // No game is ever saved over by a tab that hasn't seen it.
  claim every anywhere, earlier in old @notes {
    @notes.get(anywhere) == earlier or (anywhere == place and seen == earlier)
  }

  // Every other save is made.
  claim result == (not (old @notes).has(place) or (old @notes).get(place) == seen)
  claim if result { @place == place and @notes.get(place) == notes }

  // Playing again never takes away a star.
  claim every anywhere: Place { @stars_at(anywhere) >= (old self).stars_at(anywhere) }
  claim if result { @stars_at(place) == max(stars, (old self).stars_at(place)) }

  if @notes.has(place) and @notes.get(place) != seen { return false }
  @place = place
  @notes[place] = notes
  @best_stars[place] = max(stars, @stars_at(place))
  true
}

// Goes to the link's window, and gives it the link's glass. If that would cost a game that's under
// way, it has to be the one that the player has `given_up`. Otherwise the game stays.
pub fn Progress.follow(edit self, link: Link, given_up: Notes?) {
  // A link never costs an unfinished game unless the player agrees, and never costs a star.
  claim every place, earlier in old @notes {
    @notes.get(place) == earlier or given_up == earlier or not earlier.replay(place).is_under_way()
  }

  claim every place: Place { @stars_at(place) == (old self).stars_at(place) }

  // It goes to its own window, and leaves the others alone.
  claim @place == link.place
  claim every place: Place {
    place == link.place or @notes.get(place) == (old @notes).get(place)
  }

  // A game that has this glass already goes on, so opening a link again gives no lamp back.
  claim if (old @notes).get(link.place) is some(earlier)
      and (earlier.seed == link.seed
        or (earlier.replay(link.place).is_under_way() and given_up != earlier)) {
    @notes.get(link.place) == earlier
  } else {
    @notes.get(link.place) == Notes { seed: link.seed }
  }

  saved = copy @notes.get(link.place)
  notes = match saved {
    some(it) if it.seed == link.seed => it
    some(it) if given_up != it and it.replay(link.place).is_under_way() => it
    else => Notes { seed: link.seed }
  }

  _ = @record(link.place, notes, saved)
}
