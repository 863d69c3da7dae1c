// What the page knows, and everything that the player can do to it.
import storage
import ./commissions { Place }
import ./game { Game }
import ./light { daylight }
import ./progress { Notes, Progress, notes_on }

live saved = storage.slot("replaced-panes", Progress {}, on.outside_change: catch_up())

pub var place = @saved.value.place
var seed = @saved.value.notes.get(@place)?.seed else new_seed()
pub var game = (@saved.value.notes.get(@place) else Notes { seed: @seed }).replay(@place)

pub live commission = @place.commission()
pub live by_day = @game.puzzle.floor(daylight)
pub live shown_lamp = daylight
pub live floor = @game.puzzle.floor(@shown_lamp)

fn new_seed() -> Int { Random.below(1_000_000_000) }

// Each window keeps its own game, so nothing is lost by looking at another.
pub fn go_to(place: Place) {
  if place == @place { return }
  @place = place
  load(@saved.value.notes.get(place) else Notes { seed: new_seed() })
  save()
}

fn load(notes: Notes) {
  @seed = notes.seed
  @game = notes.replay(@place)
}

fn save() {
  (here, notes) = (@place, notes_on(@game, @seed))
  @saved.change(progress => progress.record(here, notes))
}

// Another tab has saved. If it was playing this window, its moves count here too.
fn catch_up() {
  notes = @saved.value.notes.get(@place) else return
  if notes != notes_on(@game, @seed) { load(notes) }
}
