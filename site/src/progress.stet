// What's kept between visits. A game is saved as its seed and the player's moves, and is loaded by
// playing those again, so a saved game can't break the rules however it's been edited.
import json { Json }
import ./commissions { Place }
import ./dealing { deal }
import ./game { Game }
import ./judging { Mark }
import ./light { Lamp }

pub data Notes is Json { seed: Int, lamps: List<Lamp> = [], marks: List<Mark?> = [] }

pub data Progress is Json { place: Place = :porch, notes: Map<Place, Notes> = Map() }

pub fn notes_on(game: Game, seed: Int) -> Notes {
  Notes { seed, lamps: game.lamps, marks: game.marks }
}

pub fn Notes.replay(self, place: Place) -> Game {
  var game = Game(deal(place.commission(), @seed))
  for lamp in @lamps { _ = game.light(lamp) }
  for pane, mark in @marks.first_items(game.marks.size) { game.mark(pane, mark) }
  game
}

pub fn Progress.record(edit self, place: Place, take notes: Notes) {
  @place = place
  @notes[place] = notes
}
