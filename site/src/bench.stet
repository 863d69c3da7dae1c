// What the page knows, and everything that the player can do to it.
import ./commissions { Place }
import ./evidence { Evidence }
import ./forecast { Forecaster }
import ./game { Stars }
import ./judging { Mark }
import ./light { Band, Lamp, Level, daylight }
import ./link { Link, largest_seed }
import ./play { Hand, Play, Source, latest_source }
import ./progress { SavedGame }
import ./session { tab_session }
import ./stage { Stage }
import ./stroke { Stroke, mark_after_click }

// ## What the page knows

live session = tab_session(on.newer_game: take_up(value))
pub live place = @session.place

var play = Play(@session.seen else new_game(), @place)
var hand = Hand {}

pub live game = @play.game
pub live draft = @play.draft
pub live source = @play.source
pub live brush = @hand.brush
pub live stroke = @hand.stroke
pub live pointed = @hand.pointed

pub live commission = @place.commission()
pub live layout = Stage.of(@commission)
pub live marks = Mark.all[..@game.puzzle.recipes.size].list()
pub live verdict = @game.verdict()
pub live will_be_remembered = @play.as_saved().is_worth_remembering()
pub live by_day = @game.puzzle.floor(daylight)
pub live floors = @game.lamps.map(lamp => @game.puzzle.floor(lamp))
pub live readings = @game.lamps.map(lamp => @game.puzzle.readings(lamp))

pub live evidence = Evidence.of(@game, @commission)
live forecaster = Forecaster(@evidence)
pub live forecast = @forecaster.forecast(@draft)

pub live sources = [Source.day]
  + List.filled_by(@game.lamps.size, lamp => Source.lit(lamp))
  + if @game.is_handed_in { [Source.trial] } else { [] }

pub live shown_lamp = lamp_of(@source)
pub live floor = @game.puzzle.floor(@shown_lamp)

pub fn lamp_of(source: Source) -> Lamp {
  match source {
    :day => daylight
    :lit(lamp) => @game.lamps[lamp]
    :trial => @draft
  }
}

pub fn stars_at(place: Place) -> Stars { @session.progress_in(place).stars }

// ## The player's moves

pub fn show(source: Source) { @play.source = source }

pub fn show_next() {
  shown = @sources.find(@source) else panic("the light that's shown isn't on offer")
  @play.source = @sources[(shown + 1) % @sources.size]
}

pub fn set_level(band: Band, level: Level) {
  var wanted = copy @draft
  wanted.levels[Int(band)] = level
  build(wanted)
}

pub fn build(wanted: Lamp) {
  @play.draft = @game.puzzle.lantern.nearest(wanted)
  if @game.is_handed_in { @play.source = :trial }
  save()
}

pub fn light_draft() {
  if not @play.game.light(@draft) { return }
  @play.source = latest_source(@game)
  save()
}

pub fn pick_up(brush: Mark?) { @hand.brush = brush }

pub fn point_at(pane: Int?) { @hand.pointed = pane }

pub fn point_at_next() {
  @hand.pointed = @pointed.map(pane => (pane + 1) % @game.marks.size) else 0
}

// A tap or a notebook's button is a click that can't become a drag, so it needs no stroke.
pub fn toggle(pane: Int) {
  mark = mark_after_click(@game.marks[pane], @brush)
  if @game.marks[pane] == mark { return }
  @play.game.mark(pane, mark)
  save()
}

pub fn begin_stroke(pane: Int?) { @hand.stroke = Stroke(@game, @brush, pane) }

pub fn continue_stroke(panes: Set<Int>, is_let_go: Bool) {
  var longer = copy @stroke else return
  longer.cross(panes, is_let_go)
  marked = longer.applied_to(@game)
  @hand.stroke = longer
  if marked.marks == @game.marks { return }
  @play.game = marked
  save()
}

pub fn end_stroke() { @hand.stroke = none }

pub fn mark_the_rest() {
  @play.game.mark_the_rest(@brush else return)
  save()
}

pub fn hand_in() {
  @play.game.hand_in()
  @hand.pointed = none
  save()
}

// A move that was made on an out-of-date game is dropped, with the rest of its stroke.
fn save() {
  if not @session.save(@play.as_saved(), @verdict?.stars else 0) { end_stroke() }
}

// ## Going to another game

// If chance picks glass that's remembered, a fresh game would give its lamps back.
pub fn deal_again() {
  fresh = new_game()
  load(@session.progress_in(@place).game_on(fresh.seed) else fresh)
  save()
}

// Each window keeps its own game, so nothing is lost by looking at another.
pub fn go_to(place: Place) {
  if place == @place { return }
  keep_the_glass()
  load(@session.go_to(place) else new_game())
  keep_the_glass()
}

// Shows the link's window. If a game is in the way of the link's glass, this returns that game.
pub fn follow(link: Link, given_up: SavedGame?) -> SavedGame? {
  found = @session.follow(link, given_up)
  load(found)
  if found.seed == link.seed { none } else { found }
}

pub fn share() -> Link {
  keep_the_glass()
  Link { place: @place, seed: @play.seed }
}

// A window's first game isn't saved as it's dealt, so until it is, a reload would deal another.
fn keep_the_glass() {
  if @session.seen is none { save() }
}

fn new_game() -> SavedGame { SavedGame { seed: Random.below(largest_seed + 1) } }

fn load(saved: SavedGame) {
  @play = Play(saved, @place)
  @hand = Hand {}
}

// Another tab's moves count here too. While the glass is the same, the hand stays as it is.
fn take_up(newer: SavedGame) {
  if newer.seed == @play.seed { @play = Play(newer, @place) } else { load(newer) }
}
