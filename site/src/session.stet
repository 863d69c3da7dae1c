// Keeps this tab in step with the browser's saves, which other tabs may be changing.
import ./commissions { Place }
import ./game { Stars }
import ./link { Link }
import ./progress { SavedGame, WindowProgress }
import ./saves { browser_saves }

// `on.newer_game` runs when another tab turns out to have played in this tab's window.
pub helper tab_session(on.newer_game: SavedGame) {
  live saves = browser_saves(on.outside_change: catch_up())

  pub var place = @saves.last_place

  // What this tab last saved for this window, or last took from the save. It's none until the
  // window has a saved game.
  pub var seen = @saves.of(@place).current

  pub fn progress_in(place: Place) -> WindowProgress { @saves.of(place) }

  // If this tab's game was out of date, this catches up instead, and returns false.
  pub fn save(game: SavedGame, stars: Stars) -> Bool {
    known = @seen
    if not @saves.change(@place, progress => progress.record(game, known, stars: stars)) {
      catch_up()
      return false
    }

    @seen = game
    @saves.set_last_place(@place)
    @saves.retry_failed_saves()
    true
  }

  // Returns the window's game, if it has one.
  pub fn go_to(place: Place) -> SavedGame? {
    @saves.read_again()
    enter(place)
  }

  // Goes to the link's window, and returns the game that the link leaves there.
  pub fn follow(link: Link, given_up: SavedGame?) -> SavedGame {
    @saves.change(link.place, progress => progress.follow(link, given_up))
    enter(link.place) else panic("a link leaves a game in its window")
  }

  // A game that's found here isn't saved again, since that could undo another tab's move.
  fn enter(place: Place) -> SavedGame? {
    @saves.set_last_place(place)
    @saves.retry_failed_saves()
    @place = place
    @seen = @saves.of(place).current
    @seen
  }

  fn catch_up() {
    newest = @saves.of(@place).current else return
    if newest == @seen { return }
    @seen = newest
    on.newer_game(newest)
  }

  task look_again {
    loop {
      await may_have_slept()
      @saves.read_again()
    }
  }
}

// A tab that's frozen, or kept for the Back button, doesn't hear of other tabs' saves. This waits
// until the tab is hidden or shown, which is when to read them again.
pub fn may_have_slept() { await Window.wait_for(["visibilitychange", "pageshow"]) }
