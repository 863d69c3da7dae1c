// Where progress is kept. A browser has no lock, so if two tabs save a slot at once, one save is
// lost. Each window has a slot of its own, so that play in one can't undo play in another.
import json { Json }
import storage
import ./commissions { Place }
import ./game { Stars }
import ./progress { SavedGame, WindowProgress }

// The one save that isn't a window's own.
data SharedSave {
  // The window that the page opens at.
  last_place: Place = :porch,
  // Earlier releases kept every window's game and stars here. They're now only read, for a window
  // that has no save of its own yet.
  old_games: Map<Place, SavedGame> = Map(),
  old_stars: Map<Place, Stars> = Map(),
}

// Players' browsers hold these fields under the names in quotes.
SharedSave is Json {
  last_place as "place"
  old_games as "notes"
  old_stars as "best_stars"
}

fn SharedSave.old_progress_in(self, place: Place) -> WindowProgress {
  WindowProgress(@old_games.get(place), @old_stars.get(place) else 0)
}

pub helper browser_saves(on.outside_change) {
  live shared =
    storage.slot("replaced-panes", SharedSave {}, on.outside_change: on.outside_change())

  live porch = storage.slot(
    "replaced-panes/porch",
    @shared.value.old_progress_in(:porch),
    on.outside_change: on.outside_change(),
  )

  live chapel = storage.slot(
    "replaced-panes/chapel",
    @shared.value.old_progress_in(:chapel),
    on.outside_change: on.outside_change(),
  )

  live library = storage.slot(
    "replaced-panes/library",
    @shared.value.old_progress_in(:library),
    on.outside_change: on.outside_change(),
  )

  live transept = storage.slot(
    "replaced-panes/transept",
    @shared.value.old_progress_in(:transept),
    on.outside_change: on.outside_change(),
  )

  live west_front = storage.slot(
    "replaced-panes/west_front",
    @shared.value.old_progress_in(:west_front),
    on.outside_change: on.outside_change(),
  )

  pub live last_place = @shared.value.last_place

  // Every move and change of window comes here, so this also tries again any save that failed.
  pub fn note_play_in(place: Place) {
    @shared.change(it => it.last_place = place)
    for it in Place.all {
      if has_failed(it) {
        change(it, _ => {})
      }
    }
  }

  pub fn of(place: Place) -> WindowProgress {
    match place {
      :porch => @porch.value
      :chapel => @chapel.value
      :library => @library.value
      :transept => @transept.value
      :west_front => @west_front.value
    }
  }

  pub fn change<R: Owned>(place: Place, make_change: pure fn(edit WindowProgress) -> R) -> R {
    match place {
      :porch => @porch.change(make_change)
      :chapel => @chapel.change(make_change)
      :library => @library.change(make_change)
      :transept => @transept.change(make_change)
      :west_front => @west_front.change(make_change)
    }
  }

  fn has_failed(place: Place) -> Bool {
    match place {
      :porch => @porch.has_failed
      :chapel => @chapel.has_failed
      :library => @library.has_failed
      :transept => @transept.has_failed
      :west_front => @west_front.has_failed
    }
  }

  pub fn read_again() {
    @shared.read_again()
    @porch.read_again()
    @chapel.read_again()
    @library.read_again()
    @transept.read_again()
    @west_front.read_again()
  }
}
