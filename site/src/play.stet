// What's on the bench while a game is played. A Play is set up from a save, and a Hand isn't.
import ./commissions { Place }
import ./game { Game }
import ./judging { Mark }
import ./light { Lamp }
import ./progress { SavedGame }
import ./stroke { Stroke }

// What's lighting the floor. After the verdict, the lamp that's being built can be tried for free.
pub type Source = day | lit(lamp: Int) | trial

pub fn Source.label(self) -> Text {
  match self {
    :day => "Daylight"
    :lit(lamp) => "Lamp {lamp + 1}"
    :trial => "Trial"
  }
}

pub fn latest_source(game: Game) -> Source {
  if game.lamps.is_empty() { :day } else { :lit(game.lamps.size - 1) }
}

pub data Play {
  seed: Int,
  game: Game,
  // The lamp that's being built.
  draft: Lamp,
  source: Source,
}

// Every game is set up here. A save doesn't say which light was chosen, so the latest is shown.
pub fn Play.new(saved: SavedGame, place: Place) -> Play {
  game = saved.replay(place)
  Play {
    seed: saved.seed,
    draft: game.puzzle.lantern.nearest(saved.draft),
    source: latest_source(game),
    game,
  }
}

pub fn Play.as_saved(self) -> SavedGame { SavedGame.of(@game, @seed, @draft) }

pub data Hand {
  // The mark in hand, or none for the eraser.
  brush: Mark? = :circle,
  // The press that's under way on the picture.
  stroke: Stroke? = none,
  // The pane that's outlined, by the pointer or from the keyboard.
  pointed: Int? = none,
}
