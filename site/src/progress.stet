// What's kept between visits. A game is saved as its seed and the player's moves, and is loaded by
// playing those again, so a saved game can't break the rules however it's been edited.
import json { Json }
import ./commissions { Place }
import ./dealing { deal }
import ./game { Game, Stars }
import ./judging { Mark }
import ./light { Lamp, darkness }

pub data Notes is Json {
  seed: Int,
  lamps: List<Lamp> = [],
  marks: List<Mark?> = [],
  is_handed_in: Bool = false,
  // The lamp that's being built.
  draft: Lamp = darkness,
}

// Other files can only change this by `record`.
pub type Progress {
  pub readonly place: Place = :porch,
  pub readonly notes: Map<Place, Notes> = Map(),
  best_stars: Map<Place, Stars> = Map(),
}

pub Progress is Json

pub fn Progress.new() -> Progress { Progress {} }

pub fn notes_on(game: Game, seed: Int, draft: Lamp) -> Notes {
  Notes { seed, lamps: game.lamps, marks: game.marks, is_handed_in: game.is_handed_in, draft }
}

pub fn Notes.replay(self, place: Place) -> Game {
  var game = Game(deal(place.commission(), @seed))
  for lamp in @lamps { _ = game.light(lamp) }
  for pane, mark in @marks.first_items(game.marks.size) { game.mark(pane, mark) }
  if @is_handed_in { game.hand_in() }
  game
}

pub fn Progress.stars_at(self, place: Place) -> Stars { @best_stars.get(place) else 0 }

// `seen` is what the tab last knew to be saved for this window. If another tab has played there
// since, this returns false.
pub fn Progress.record(
  edit self,
  place: Place,
  take notes: Notes,
  seen: Notes?,
  stars: Stars = 0,
) -> Bool {
  // No game is ever saved over by a tab that hasn't seen it.
  claim every anywhere, earlier in old @notes {
    @notes.get(anywhere) == earlier or (anywhere == place and seen == earlier)
  }

  // Every other save is made.
  claim result == (not (old @notes).has(place) or (old @notes).get(place) == seen)
  claim if result { @place == place and @notes.get(place) == notes }

  // Playing again never takes away a star.
  claim every anywhere: Place { @stars_at(anywhere) >= (old self).stars_at(anywhere) }
  claim if result { @stars_at(place) == max(stars, (old self).stars_at(place)) }

  if @notes.has(place) and @notes.get(place) != seen { return false }
  @place = place
  @notes[place] = notes
  @best_stars[place] = max(stars, @stars_at(place))
  true
}
