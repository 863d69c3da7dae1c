// Where progress is kept. A browser has no lock, so if two tabs save a slot at once, one save is
// lost. Each window has a slot of its own, so that play in one can't undo play in another.
import storage
import ./commissions { Place }
import ./progress { Progress, WindowProgress }

pub helper browser_saves(on.outside_change) {
  live shared = storage.slot("replaced-panes", Progress(), on.outside_change: on.outside_change())

  live porch = storage.slot(
    "replaced-panes/porch",
    @shared.value.in_window(:porch),
    on.outside_change: on.outside_change(),
  )

  live chapel = storage.slot(
    "replaced-panes/chapel",
    @shared.value.in_window(:chapel),
    on.outside_change: on.outside_change(),
  )

  live library = storage.slot(
    "replaced-panes/library",
    @shared.value.in_window(:library),
    on.outside_change: on.outside_change(),
  )

  live transept = storage.slot(
    "replaced-panes/transept",
    @shared.value.in_window(:transept),
    on.outside_change: on.outside_change(),
  )

  live west_front = storage.slot(
    "replaced-panes/west_front",
    @shared.value.in_window(:west_front),
    on.outside_change: on.outside_change(),
  )

  pub live last_place = @shared.value.place

  // Every move and change of window comes here, so this also tries again any save that failed.
  pub fn note_play_in(place: Place) {
    @shared.change(it => it.place = place)
    for it in Place.all {
      if has_failed(it) {
        change(it, _ => {})
      }
    }
  }

  pub fn of(place: Place) -> WindowProgress {
    match place {
      :porch => @porch.value
      :chapel => @chapel.value
      :library => @library.value
      :transept => @transept.value
      :west_front => @west_front.value
    }
  }

  pub fn change<R: Owned>(place: Place, make_change: pure fn(edit WindowProgress) -> R) -> R {
    match place {
      :porch => @porch.change(make_change)
      :chapel => @chapel.change(make_change)
      :library => @library.change(make_change)
      :transept => @transept.change(make_change)
      :west_front => @west_front.change(make_change)
    }
  }

  fn has_failed(place: Place) -> Bool {
    match place {
      :porch => @porch.has_failed
      :chapel => @chapel.has_failed
      :library => @library.has_failed
      :transept => @transept.has_failed
      :west_front => @west_front.has_failed
    }
  }

  pub fn read_again() {
    @shared.read_again()
    @porch.read_again()
    @chapel.read_again()
    @library.read_again()
    @transept.read_again()
    @west_front.read_again()
  }
}
