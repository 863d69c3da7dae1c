// What's kept between visits. A game is saved as its seed and the player's moves, and is loaded by
// playing those again, so a saved game can't break the rules however it's been edited.
import json { Json }
import ./commissions { Place }
import ./dealing { deal }
import ./game { Game }

pub data Notes is Json { seed: Int }

pub data Progress is Json { place: Place = :porch, notes: Map<Place, Notes> = Map() }

pub fn notes_on(game: Game, seed: Int) -> Notes { Notes { seed } }

pub fn Notes.replay(self, place: Place) -> Game { Game(deal(place.commission(), @seed)) }

pub fn Progress.record(edit self, place: Place, take notes: Notes) {
  @place = place
  @notes[place] = notes
}
