// Where progress is kept. A browser has no lock, so if two tabs save a slot at once, one save is
// lost. Each window has a slot of its own, so that play in one can't undo play in another.
import json { Json }
import storage
import ./commissions { Place }
import ./game { Stars }
import ./progress { SavedGame, WindowProgress }

// The one save that isn't a window's own.
data SharedSave {
  // The window that the page opens at.
  last_place: Place = :porch,
  // Earlier releases kept every window's game and stars here. They're now only read, for a window
  // that has no save of its own yet.
  old_games: Map<Place, SavedGame> = Map(),
  old_stars: Map<Place, Stars> = Map(),
}

// Players' browsers hold these fields under the names in quotes.
SharedSave is Json {
  last_place as "place"
  old_games as "notes"
  old_stars as "best_stars"
}

fn SharedSave.old_progress_in(self, place: Place) -> WindowProgress {
  WindowProgress(@old_games.get(place), @old_stars.get(place) else 0)
}

// Stet can't keep slots in a list or hand one to a closure, and `stet accept` only records a key
// that's written out. So each window is declared here, and is reached by a `match`, which won't
// compile if a window is missing.
pub helper browser_saves(on.outside_change) {
  live shared =
    storage.slot("replaced-panes", SharedSave {}, on.outside_change: on.outside_change())

  live porch = storage.slot(
    "replaced-panes/porch",
    @shared.value.old_progress_in(:porch),
    on.outside_change: on.outside_change(),
  )

  live chapel = storage.slot(
    "replaced-panes/chapel",
    @shared.value.old_progress_in(:chapel),
    on.outside_change: on.outside_change(),
  )

  live library = storage.slot(
    "replaced-panes/library",
    @shared.value.old_progress_in(:library),
    on.outside_change: on.outside_change(),
  )

  live transept = storage.slot(
    "replaced-panes/transept",
    @shared.value.old_progress_in(:transept),
    on.outside_change: on.outside_change(),
  )

  // This is the Great Rose.
  live west_front = storage.slot(
    "replaced-panes/west_front",
    @shared.value.old_progress_in(:west_front),
    on.outside_change: on.outside_change(),
  )

  pub live last_place = @shared.value.last_place

  pub fn set_last_place(place: Place) { @shared.change(it => it.last_place = place) }

  pub fn of(place: Place) -> WindowProgress {
    match place {
      :porch => @porch.value
      :chapel => @chapel.value
      :library => @library.value
      :transept => @transept.value
      :west_front => @west_front.value
    }
  }

  pub fn change<R: Owned>(place: Place, make_change: pure fn(edit WindowProgress) -> R) -> R {
    match place {
      :porch => @porch.change(make_change)
      :chapel => @chapel.change(make_change)
      :library => @library.change(make_change)
      :transept => @transept.change(make_change)
      :west_front => @west_front.change(make_change)
    }
  }

  pub fn retry_failed_saves() { in_every_window(:retry) }

  pub fn read_again() {
    @shared.read_again()
    in_every_window(:read_again)
  }

  fn in_every_window(chore: Chore) {
    for place in Place.all {
      match place {
        :porch => do_chore(@porch, chore)
        :chapel => do_chore(@chapel, chore)
        :library => do_chore(@library, chore)
        :transept => do_chore(@transept, chore)
        :west_front => do_chore(@west_front, chore)
      }
    }
  }
}

type Chore = read_again | retry

fn do_chore(slot: storage.slot<WindowProgress>, chore: Chore) {
  match chore {
    :read_again => slot.read_again()
    // A slot keeps what it couldn't save, and writes that with its next change, even an empty one.
    :retry => if slot.has_failed {
      slot.change(_ => {})
    }
  }
}
