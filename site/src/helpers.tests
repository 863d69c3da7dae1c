// What the page tests share.
import json
import test_tabs { BrowserTab, TestColor, css, open_blank_tab }
import ./color { Color }
import ./commissions { Place }
import ./dealing { deal }
import ./judging { Mark }
import ./light { Band }
import ./progress { SavedGame, WindowProgress }
import ./stage { Stage }
import ./tracery { Point }

// ## Opening the page

// Opens a window with a known deal. Fades are off, since they'd only make the tests wait.
pub fn open_window(
  place: Place,
  seed: Int,
  has_touch: Bool = false,
  browser: Str = "tab",
) -> BrowserTab {
  tab = open_blank_tab(browser: browser)
  if has_touch { tab.add_touch_screen() }
  tab.resize(1280, 800)
  tab.set_reduced_motion(true)
  tab.store(:local, "replaced-panes", json.fill(`{"place":?}`, place.name))
  save_elsewhere(tab, place, SavedGame { seed })
  tab.visit("/")
  tab
}

// Opens an address in a browser that has never played.
pub fn open_as_newcomer(address: Str) -> BrowserTab {
  tab = open_blank_tab(browser: "newcomer")
  tab.resize(1280, 800)
  tab.set_reduced_motion(true)
  tab.visit(address)
  tab
}

// In this deal, the first restorer's glass is 24 points weak in orange, and 12 strong in yellow and
// red. The second's is 24 weak in azure and orange, 24 strong in green, and 12 in violet and red.
pub fn open_porch() -> BrowserTab { open_window(:porch, 3) }

// The Chapel's glass 75, with one lamp lit, a triangle on every pane, and the circle in hand.
pub fn open_chapel_game(has_touch: Bool = false) -> BrowserTab {
  tab = open_window(:chapel, 75, has_touch: has_touch)
  light_lamp(tab, [:green], partly: [(:lime, 3)])
  for control in ["Triangle", "Mark the rest", "Circle"] { tab.click(control) }
  tab
}

// Plays the example in README.md, going by the readings alone.
pub fn play_the_example() -> BrowserTab {
  tab = open_as_newcomer("/?window=porch&glass=3")
  light_lamp(tab, [:azure, :orange])
  var marks = List<Mark?>()
  for (ring, readings) in [
    ("Gold", [4, 6, 6, 4, 4, 3]),
    ("Ruby", [3, 2, 3, 5, 2, 2]),
    ("Cobalt", [4, 4, 2, 5, 2, 2]),
  ] {
    expect notebook_readings(tab, ring) == readings.map(it => "{it}").join(", ")
    marks += readings.map(it => {
      if it == readings.min() { return some(Mark.circle) }
      if it == readings.max() { :square } else { :triangle }
    })
  }

  sort_panes(tab, :porch, marks)
  tab.click("Hand it in")
  tab
}

// ## Playing

pub fn look_at(tab: BrowserTab, place: Place) {
  tab.click(css("nav button", showing: "The {place.commission().name}"))
}

// Goes from the Porch to another window, and returns.
pub fn look_away_and_back(tab: BrowserTab) {
  look_at(tab, :chapel)
  look_at(tab, :porch)
}

fn shutter(band: Band) -> Text { css(".shutter:nth-child({Int(band) + 1}) input") }

// Raises these bands, and lowers any other that isn't jammed.
pub fn build_lamp(tab: BrowserTab, full: [Band], partly: [(Band, Int)] = []) {
  for band in Band.all {
    level = if full.has(band) { 4 } else { partly.first_where(it => it.0 == band)?.1 else 0 }
    if tab.value(shutter(band)) != "{level}" and (level > 0 or tab.is_enabled(shutter(band))) {
      tab.type(band.label, "{level}")
    }
  }
}

pub fn light_lamp(tab: BrowserTab, full: [Band], partly: [(Band, Int)] = []) {
  build_lamp(tab, full, partly: partly)
  tab.click("Light the lamp")
}

// Gives the panes these marks, through the notebook.
pub fn sort_panes(tab: BrowserTab, place: Place, marks: [Mark?]) {
  commission = place.commission()
  for mark in Mark.all[..commission.workshops.size] {
    tab.click(mark.label)
    for pane, wanted in marks {
      if wanted == mark {
        tab.click(css("[aria-label^='{commission.pane_name(pane)},']"))
      }
    }
  }
}

// Gives every bare pane the mark in hand, and hands that in.
pub fn give_up(tab: BrowserTab) {
  for control in ["Mark the rest", "Hand it in"] { tab.click(control) }
}

// ## The true sorting

// The workshop that really made each pane.
pub fn true_workshops(place: Place, seed: Int) -> List<Int> {
  deal(place.commission(), seed).panes.map(pane => pane.workshop)
}

test "the Porch that most page tests play has the panes that their answers were worked out for" {
  expect true_workshops(:porch, 3) == [1, 0, 0, 1, 1, 2, 1, 2, 1, 0, 2, 2, 1, 1, 2, 0, 2, 2]
}

// The true groups. The marks are out of the ledger's order, since that mustn't matter. In the
// Porch, the first glaziers are squares, Thorne is circles and Marsh is triangles.
pub fn true_marks(place: Place, seed: Int) -> List<Mark?> {
  count = place.commission().workshops.size
  true_workshops(place, seed).map(workshop => some(Mark.all[(workshop - 1).floor_mod(count)]))
}

// ## Reading the page

// The window's name, the lamps that are left and how many panes are marked.
pub fn status(tab: BrowserTab) -> List<Text> { tab.texts(css(".case h2, .lamps-left, .tally")) }

// The stars beside the name of the window that's open.
pub fn stars_here(tab: BrowserTab) -> Int { tab.count(css("nav [aria-current=true] .won")) }

// Each shutter's level, from violet to red, as in "00400040".
pub fn shutters(tab: BrowserTab) -> Text { Band.all.map(band => tab.value(shutter(band))).join("") }

pub fn light_shown(tab: BrowserTab) -> List<Text> { tab.texts(css(".nave [aria-selected=true]")) }

pub fn mark_in_hand(tab: BrowserTab) -> Text { tab.name_of(css(".palette [aria-pressed=true]")) }

// How many panes have each mark, as the palette says.
pub fn mark_counts(tab: BrowserTab) -> List<Text> { tab.texts(css(".palette small")) }

pub fn notebook_readings(tab: BrowserTab, ring: Str) -> Text {
  tab.texts(css(".ring[aria-label={ring}] .patch")).join(", ")
}

// What the verdict says of the lamps.
pub fn parting(tab: BrowserTab) -> List<Text> { tab.texts(css(".parting p, .parting li")) }

// ## The picture

pub const porch = Stage.of(Place.porch.commission())

// Turns a point of the picture into pixels of the canvas, at whatever size it's shown.
pub fn on_canvas(tab: BrowserTab, point: Point) -> Point {
  point * (tab.bounding_box(css("#scene")).width / stage.width)
}

pub fn point_at(tab: BrowserTab, point: Point) {
  pixel = on_canvas(tab, point)
  tab.point_at(css("#marks"), pixel.x, pixel.y)
}

pub fn click_at(tab: BrowserTab, point: Point) {
  point_at(tab, point)
  tab.pointer_down()
  tab.pointer_up()
}

// The color of a pane's patch, as it's drawn. The floor's joints and pits only ever darken it, so
// this takes the brightest of a few points.
pub fn patch_color(tab: BrowserTab, place: Place, pane: Int) -> Color {
  middle = on_canvas(tab, Stage.of(place.commission()).patches[pane].middle)
  samples = [-19.0, -16.0, 17.0].map(offset => {
    pixel = tab.color_at(css("#scene"), middle.x + offset, middle.y + offset / 8.0)
    Color { red: pixel.r, green: pixel.g, blue: pixel.b }
  })

  samples.max_by(color => color.red + color.green + color.blue) else panic("there are three")
}

// The color of the marks' canvas at a point of the picture. It's clear where there's no mark.
pub fn overlay_at(tab: BrowserTab, point: Point) -> TestColor {
  pixel = on_canvas(tab, point)
  tab.color_at(css("#marks"), pixel.x, pixel.y)
}

// The Porch's panes that show a mark, which has to be both in the window and on the floor.
pub fn marked_panes(tab: BrowserTab) -> List<Int> {
  var marked = List<Int>()
  for i, pane in porch.panes {
    in_window = overlay_at(tab, pane.middle).a > 0
    expect in_window == (overlay_at(tab, porch.patches[i].middle).a > 0)
    if in_window { marked.push(i) }
  }

  marked
}

// ## Storage

pub fn saved_by(tab: BrowserTab, place: Place) -> WindowProgress {
  json.decode<WindowProgress>(tab.stored(:local, "replaced-panes/{place.name}") else `{}`)
}

pub fn everything_stored(tab: BrowserTab) -> Map<Text, Text?> {
  Map.of(tab.stored_keys(:local), key => (key, tab.stored(:local, key)))
}

pub fn reload_with(tab: BrowserTab, stored: Map<Text, Text?>) {
  for key in tab.stored_keys(:local) { tab.store(:local, key, none, is_heard: false) }
  for key, text in stored { tab.store(:local, key, text, is_heard: false) }
  tab.reload()
}

// Earlier releases kept every window's game under one key.
pub fn reload_with_old_save(tab: BrowserTab, save: Text) {
  reload_with(tab, Map.of([save], text => (Text("replaced-panes"), some(text))))
}

// Saves a game as another tab would.
pub fn save_elsewhere(tab: BrowserTab, place: Place, game: SavedGame, is_heard: Bool = true) {
  var progress = saved_by(tab, place)
  known = copy progress.current
  expect progress.record(game, known)
  tab.store(:local, "replaced-panes/{place.name}", json.encode(progress), is_heard: is_heard)
}

// A tab that's frozen, or kept for the Back button, doesn't hear when another one saves.
pub fn save_unheard(tab: BrowserTab, place: Place, game: SavedGame) {
  save_elsewhere(tab, place, game, is_heard: false)
}
