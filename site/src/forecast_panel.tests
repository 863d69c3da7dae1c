import test_tabs { BrowserTab, css, open_tab }
import ./helpers {
  build_lamp, give_up, light_lamp, look_at, open_porch, open_window, parting, reload_with_old_save,
}
import ./light { Band }

with test_tabs

// The ranges in the ledger's order, and the count of sure pairs.
fn summary(tab: BrowserTab) -> Text {
  "{tab.texts(css(".ranges i")).join(", ")}; {tab.texts(css(".sure-count")).join("")}"
}

// The pairs that aren't sure.
fn doubts(tab: BrowserTab) -> List<Text> {
  standings = tab.texts(css(".prospects i"))
  pairs = tab.texts(css(".prospects li > :first-child"))
  List
    .filled_by(pairs.size, i => "{pairs[i]}: {standings[i]}")
    .filter(line => not line.ends_with(": sure"))
}

test "the forecast follows the shutters, from darkness to daylight, and spends nothing" {
  tab = open_porch()
  expect tab.texts(css("#ranges")) == ["Gold ring could read"]
  hopeless: List<Text> = [
    "The first glaziers and Abel Thorne: can't",
    "The first glaziers and Marsh & Daughter: can't",
    "Abel Thorne and Marsh & Daughter: can't",
  ]

  expect summary(tab) == "0, 0, 0; 0 of 3 pairs sure"
  expect doubts(tab) == hopeless and tab.is_disabled("Light the lamp")
  build_lamp(tab, Band.all)
  expect summary(tab) == "6, 6, 6; 0 of 3 pairs sure"
  expect doubts(tab) == hopeless and tab.is_disabled("Light the lamp")
  build_lamp(tab, [:orange])
  expect summary(tab) == "9, 6, 6; 2 of 3 pairs sure" and doubts(tab) == hopeless[2..]
  build_lamp(tab, [:azure, :orange])
  expect summary(tab) == "6, 4, 3; 3 of 3 pairs sure" and doubts(tab).is_empty()
  expect tab.texts(css(".lamps-left")) == ["3 left"]
  expect tab.count(css(".patch, [aria-label*=reads]")) == 0
  expect tab.count(css(".forecast")) == 1
  give_up(tab)
  expect tab.count(css(".forecast")) == 0 and parting(tab) == ["You lit no lamp."]
}

test "a partly raised band can make a pair sure" {
  tab = open_window(:chapel, 75)
  expect tab.texts(css("#ranges")) == ["Ruby ring could read"]
  build_lamp(tab, [:green, :lime])
  expect summary(tab) == "2, 3–4, 1–2; 2 of 3 pairs sure"
  expect doubts(tab) == ["The first glaziers and Okoro Studio: may"]
  tab.type("Lime", "3")
  expect summary(tab) == "2, 3–4, 1; 3 of 3 pairs sure"
  tab.click("Light the lamp")
  give_up(tab)
  expect parting(tab) == ["Your lamps parted every pair of workshops."]
}

test "two deals with one ledger look alike until a lamp is lit, and a repeat is still forecast" {
  (seed, after) = each((33, "5, 8, 3, 6"), (137, "5, 8, 4, 6"))
  tab = open_window(:transept, seed)
  expect tab.value("Violet, jammed") == "2"
  build_lamp(tab, [:lime, :orange])
  expect summary(tab) == "5, 7–8, 3–4, 6; 5 of 6 pairs sure"
  expect doubts(tab) == ["Brother Anselm and Mira Novak: may"]
  tab.click("Light the lamp")
  expect summary(tab) == "{after}; 6 of 6 pairs sure" and tab.is_disabled("Light the lamp")
}

test "a lamp narrows down a lost page, whatever the marks, in any tab" {
  tab = open_window(:library, 3)
  build_lamp(tab, [:azure, :orange])
  expect summary(tab) == "6, 4, 3, 3–8; 3 of 6 pairs sure"
  expect doubts(tab) == [
    "The first glaziers and Ines Carvalho: may",
    "Jan de Wilde and Ines Carvalho: may",
    "Hartley Brothers and Ines Carvalho: may",
  ]

  tab.click("Light the lamp")
  narrowed = "6, 4, 3, 8; 6 of 6 pairs sure"
  expect summary(tab) == narrowed and tab.is_visible("This page is lost.")
  for control in [css("[aria-label^='Gold 1,']"), "Star", "Mark the rest"] {
    tab.click(control)
    expect summary(tab) == narrowed
  }

  tab.reload()
  second = open_tab("/")
  expect summary(tab) == narrowed and summary(second) == narrowed
  second.type("Azure", "0")
  expect summary(second) != narrowed and summary(tab) == summary(second)
}

test "in the Great Rose, the lit lamps count toward parting a pair" {
  tab = open_window(:west_front, 7)
  expect tab.value("Violet, jammed") == "2"
  build_lamp(tab, [:lime])
  expect summary(tab) == "7, 5–6, 9–10, 7, 5–10; 5 of 10 pairs sure"
  expect doubts(tab) == [
    "The first glaziers and Atelier Marchand: can't",
    "The first glaziers and Sato & Lind: may",
    "Guillaume Roux and Sato & Lind: may",
    "The Chapter's own and Sato & Lind: may",
    "Atelier Marchand and Sato & Lind: may",
  ]

  // Roux's range is now the same as Sato & Lind's, but no account gives them one reading.
  tab.click("Light the lamp")
  expect summary(tab) == "7, 5–6, 10, 7, 5–6; 9 of 10 pairs sure"
  expect doubts(tab) == ["The first glaziers and Atelier Marchand: can't"]
  build_lamp(tab, [:yellow])
  expect summary(tab) == "7, 10, 5, 5, 5–10; 10 of 10 pairs sure"
}

test "with no lamp left, the pairs stand on the lit lamps alone, as they do in the verdict" {
  tab = open_window(:transept, 116)
  expect tab.value("Lime, jammed") == "2"
  light_lamp(tab, [:red])
  expect summary(tab) == "5, 8, 6, 5; 3 of 6 pairs sure"
  expect doubts(tab) == [
    "The first glaziers and Lowe & Sons: can't",
    "The first glaziers and Mira Novak: can't",
    "Lowe & Sons and Mira Novak: can't",
  ]

  light_lamp(tab, [:yellow])
  for level in ["0", "4"] {
    tab.type("Azure", level)
    expect summary(tab) == "; 5 of 6 pairs sure" and tab.count(css(".scale")) == 0
    expect doubts(tab) == ["Lowe & Sons and Mira Novak: can't"]
  }

  give_up(tab)
  named: List<Text> = [
    "Your lamps didn't part:",
    "Lowe & Sons and Mira Novak, who read alike in Amethyst and Gold.",
  ]
  expect parting(tab) == named
  tab.click("Key lamp")
  expect parting(tab) == named
}

test "the forecast follows the player to another window, and to new glass" {
  tab = open_window(:west_front, 7)
  look_at(tab, :porch)
  expect summary(tab) == "0, 0, 0; 0 of 3 pairs sure"
  light_lamp(tab, [:orange])
  give_up(tab)
  tab.click("New glass")
  expect summary(tab) == "0, 0, 0; 0 of 3 pairs sure"
}

test "a screen reader gets each range and standing with the workshops' names" {
  tab = open_window(:chapel, 75)
  build_lamp(tab, [:green, :lime])
  expect tab.name_of(css(".ranges")) == "Ruby ring could read"
  expect tab.name_of(css(".ranges li:nth-child(2)")) == "Widow Pell, could read 3–4"
  expect tab.name_of(css(".prospects li:nth-child(2)"))
    == "The first glaziers and Okoro Studio: may"
  expect tab.texts(css(".forecast [role=status]")) == ["2 of 3 pairs sure"]
}

test "each range is drawn from its lowest reading to its highest, on the one scale" {
  tab = open_window(:west_front, 7)
  build_lamp(tab, [:lime])
  expect tab.texts(css(".ticks span")) == ["0", "3", "6", "9", "12"]
  ticks = tab.bounding_boxes(css(".ticks span"))
  cell = (ticks[4].x - ticks[0].x) / 12.0
  covered = tab.bounding_boxes(css(".track span")).map(bar => {
    (from, to) = (bar.x - ticks[0].x, bar.x + bar.width - ticks[0].x - cell)
    "{(from / cell).round()} {(to / cell).round()}"
  })

  expect covered == ["7 7", "5 6", "9 10", "7 7", "5 10"]
}

fn is_open(tab: BrowserTab) -> Bool {
  is_expanded = tab.attribute("Forecast", "aria-expanded") == "true"
  expect tab.count(css(".sure-count, .ranges, .prospects")) == if is_expanded { 3 } else { 0 }
  is_expanded
}

// This is what the release before the forecast saved.
const old_save = `{"place":"porch","notes":[["porch",{"seed":3,"lamps":[{"levels":[0,0,0,0,0,0,4,0]}],"marks":["circle","square",null,null,null,null,null,null,null,null,null,null,null,null,null,null,null,null],"is_handed_in":false,"draft":{"levels":[0,0,4,0,0,0,4,0]}}]],"best_stars":[["porch",2]]}`

test "an old save opens with the forecast, and a fold holds for every window and a reload" {
  tab = open_porch()
  reload_with_old_save(tab, old_save)
  game = css(".lamps-left, .tally, .notebook")
  before = tab.texts(game)
  expect before[..2] == ["2 left", "2 of 18 marked"] and tab.count(css("nav .won")) == 2
  expect is_open(tab) and summary(tab) == "6, 4, 3; 3 of 3 pairs sure"

  tab.click("Forecast")
  expect not is_open(tab) and tab.stored(:local, "replaced-panes") == old_save
  look_at(tab, :chapel)
  expect not is_open(tab)
  tab.reload()
  expect not is_open(tab)
  look_at(tab, :porch)
  expect not is_open(tab) and tab.texts(game) == before and tab.count(css("nav .won")) == 2
  expect tab.is_visible("Gold 1, reads 6, circle") and tab.is_visible("Gold 2, reads 9, square")

  // It's up to date when it's opened again.
  tab.type("Azure", "0")
  tab.press_in("Forecast", "enter")
  tab.reload()
  expect is_open(tab) and summary(tab) == "9, 6, 6; 2 of 3 pairs sure"
}

test "tabs share the fold, even one that slept through it" {
  (first, second) = (open_porch(), open_tab("/"))
  second.click("Forecast")
  expect not is_open(first)
  first.hide()
  first.store(:local, "replaced-panes-forecast-folded", "false", is_heard: false)
  first.show()
  expect is_open(first)
}

test "the forecast folds when the browser has no room to save that" {
  tab = open_porch()
  tab.set_storage_full(true)
  tab.click("Forecast")
  tab.hide()
  tab.show()
  expect not is_open(tab)
}

// Seed 7 has the longest kind of ledger, in which each of the three pages takes two lines.
test "five ranges, the count and the shutters are on the first screen at 1280 by 800" {
  tab = open_window(:west_front, 7)
  boxes = tab.bounding_boxes(css(".shutters, .sure-count, .ranges li"))
  expect boxes.size == 7 and boxes.all(box => 0.0 <= box.y and box.y + box.height <= 800.0)
}

test "on a phone, the shutters and the whole forecast fit above the bar of marks" {
  tab = open_window(:west_front, 7)
  tab.resize(390, 660)
  tab.click("Light the lamp")
  (shutters, forecast) = (tab.bounding_box(css(".shutters")), tab.bounding_box(css(".forecast")))
  expect forecast.y + forecast.height - shutters.y <= tab.bounding_box(css(".palette")).y
  expect tab.count(css(".ranges li")) == 5 and not tab.overflows_horizontally(css("html"))
}

// A page that's scrolled to its end moves if it gets shorter, so nothing may change its height.
test "nothing shifts or overlaps as the shutters change the forecast and the hint" {
  set_time_limit(120s)
  (width, height) = each((1280, 800), (1088, 700), (768, 1024), (390, 660), (340, 520))
  tab = open_window(:west_front, 7)
  tab.resize(width, height)
  tab.click("Light the lamp")
  tab.scroll_by(css(".shutters"), 0.0, if width > 400 { 2000.0 } else { 0.0 })
  tab.focus("Lime")
  parts = css(".shutters, .forecast, .ranges li, .prospects li, .page")
  before = tab.bounding_boxes(parts)
  var seen = Set.of([summary(tab)])
  for key in ["up", "end", "tab", "end", "shift+tab", "home"] {
    tab.press(key)
    seen.add(summary(tab))
    expect tab.bounding_boxes(parts) == before
    hint = tab.bounding_box(css("#lamp-hint"))
    expect not tab.bounding_boxes(css(".shutters, .forecast")).any(box => box.overlaps(hint))
  }

  expect seen.size == 5
}

test "lighting a lamp from down among the pairs brings the whole notebook back into view" {
  tab = open_window(:west_front, 7)
  tab.scroll_by(css(".shutters"), 0.0, 2000.0)
  expect tab.bounding_box(css(".notebook")).y < 0.0
  tab.click("Light the lamp")
  expect tab.bounding_box(css(".notebook")).y >= 0.0
}
