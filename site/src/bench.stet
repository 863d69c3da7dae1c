// What the page knows, and everything that the player can do to it.
import storage
import ./commissions { Place }
import ./evidence { Evidence }
import ./forecast { Forecaster }
import ./game { Stars }
import ./judging { Mark }
import ./light { Band, Lamp, Level, daylight }
import ./link { Link, largest_seed }
import ./play { Hand, Play, Source, latest_source }
import ./progress { SavedGame }
import ./saves { browser_saves }
import ./stroke { Stroke }

live saved = browser_saves(on.outside_change: catch_up())

// This has a slot of its own, since it's no part of any game.
live folded = storage.slot("replaced-panes-forecast-folded", false)
pub live is_forecast_open = not @folded.value

pub var place = @saved.last_place

// What this tab last saved for this window, or last took from the save.
var seen = @saved.of(@place).current

var play = Play(@seen else new_game(), @place)
var hand = Hand {}

pub live game = @play.game
pub live draft = @play.draft
pub live source = @play.source
pub live brush = @hand.brush
pub live stroke = @hand.stroke
pub live pointed = @hand.pointed

pub live commission = @place.commission()
pub live marks = Mark.all[..@game.puzzle.recipes.size].list()
pub live verdict = @game.verdict()
pub live will_be_remembered = @play.as_saved().is_worth_remembering()
pub live by_day = @game.puzzle.floor(daylight)
pub live floors = @game.lamps.map(lamp => @game.puzzle.floor(lamp))
pub live readings = @game.lamps.map(lamp => @game.puzzle.readings(lamp))

pub live evidence = Evidence.of(@game, @commission)
live forecaster = Forecaster(@evidence)
pub live forecast = @forecaster.forecast(@draft)

pub live sources = [Source.day]
  + List.filled_by(@game.lamps.size, lamp => Source.lit(lamp))
  + if @game.is_handed_in { [Source.trial] } else { [] }

pub live shown_lamp = lamp_of(@source)
pub live floor = @game.puzzle.floor(@shown_lamp)

fn new_game() -> SavedGame { SavedGame { seed: Random.below(largest_seed + 1) } }

pub fn lamp_of(source: Source) -> Lamp {
  match source {
    :day => daylight
    :lit(lamp) => @game.lamps[lamp]
    :trial => @draft
  }
}

pub fn show(source: Source) { @play.source = source }

pub fn show_next() {
  shown = @sources.find(@source) else panic("the light that's shown isn't on offer")
  @play.source = @sources[(shown + 1) % @sources.size]
}

pub fn set_level(band: Band, level: Level) {
  var wanted = copy @draft
  wanted.levels[Int(band)] = level
  build(wanted)
}

pub fn build(wanted: Lamp) {
  @play.draft = @game.puzzle.lantern.nearest(wanted)
  if @game.is_handed_in { @play.source = :trial }
  save()
}

pub fn light_draft() {
  if not @play.game.light(@draft) { return }
  @play.source = latest_source(@game)
  save()
}

pub fn toggle_forecast() { @folded.set(@is_forecast_open) }

pub fn pick_up(brush: Mark?) { @hand.brush = brush }

pub fn point_at(pane: Int?) { @hand.pointed = pane }

pub fn point_at_next() {
  @hand.pointed = @pointed.map(pane => (pane + 1) % @game.marks.size) else 0
}

// A tap or a notebook's button gives the mark in hand, or rubs that out if it's already there.
pub fn toggle(pane: Int) {
  mark = if @game.marks[pane] == @brush { none } else { @brush }
  if @game.marks[pane] == mark { return }
  @play.game.mark(pane, mark)
  save()
}

pub fn begin_stroke(pane: Int?) { @hand.stroke = Stroke(@game, @brush, pane) }

pub fn continue_stroke(panes: Set<Int>, is_let_go: Bool) {
  var longer = copy @stroke else return
  longer.cross(panes, is_let_go)
  marked = longer.applied_to(@game)
  @hand.stroke = longer
  if marked.marks == @game.marks { return }
  @play.game = marked
  save()
}

pub fn end_stroke() { @hand.stroke = none }

pub fn mark_the_rest() {
  @play.game.mark_the_rest(@brush else return)
  save()
}

pub fn hand_in() {
  @play.game.hand_in()
  @hand.pointed = none
  save()
}

// If chance picks glass that's remembered, a fresh game would give its lamps back.
pub fn deal_again() {
  fresh = new_game()
  load(@saved.of(@place).game_on(fresh.seed) else fresh)
  save()
}

// On a first visit nothing is saved yet, and a reload would take away the glass that was sent.
pub fn share() -> Link {
  if @seen is none { save() }
  Link { place: @place, seed: @play.seed }
}

pub fn stars_at(place: Place) -> Stars { @saved.of(place).stars }

// Each window keeps its own game, so nothing is lost by looking at another. A game that's saved
// already isn't saved again, since that could undo a move that another tab is making.
pub fn go_to(place: Place) {
  if place == @place { return }
  if @seen is none { save() }
  @saved.read_again()
  @saved.set_last_place(place)
  @saved.retry_failed_saves()
  @place = place
  @seen = @saved.of(place).current
  load(@seen else new_game())
  if @seen is none { save() }
}

// Shows the link's window. If a game is in the way of the link's glass, this returns that game.
pub fn follow(link: Link, given_up: SavedGame?) -> SavedGame? {
  @saved.change(link.place, progress => progress.follow(link, given_up))
  @saved.set_last_place(link.place)
  @saved.retry_failed_saves()
  saved_game = @saved.of(link.place).current else panic("a link leaves a game in its window")
  @place = link.place
  @seen = saved_game
  load(saved_game)
  if saved_game.seed == link.seed { none } else { saved_game }
}

fn load(saved_game: SavedGame) {
  @play = Play(saved_game, @place)
  @hand = Hand {}
}

// A move that was made on an out-of-date game is dropped, with the rest of its stroke, and the
// newer game is shown.
fn save() {
  saved_game = @play.as_saved()
  (known, stars) = (@seen, @verdict?.stars else 0)
  is_saved = @saved.change(@place, progress => progress.record(saved_game, known, stars: stars))
  if is_saved {
    @seen = saved_game
    @saved.set_last_place(@place)
    @saved.retry_failed_saves()
  } else {
    @hand.stroke = none
    catch_up()
  }
}

// A tab that's frozen, or kept for the Back button, doesn't hear other tabs save.
task look_again {
  loop {
    await Window.wait_for(["visibilitychange", "pageshow"])
    @saved.read_again()
    @folded.read_again()
  }
}

// Another tab has saved. If it was playing this window, its moves count here too.
fn catch_up() {
  saved_game = @saved.of(@place).current else return
  if saved_game == @seen { return }
  @seen = saved_game
  if saved_game.seed != @play.seed { return load(saved_game) }

  // It's the same glass, so the hand stays as it is.
  @play = Play(saved_game, @place)
}
