import test_tabs { css, open_tab, role }
import ./glass { Hue }
import ./helpers {
  give_up, light_lamp, look_at, look_away_and_back, open_porch, open_window, overlay_at,
  patch_color, reload_with_old_save,
}
import ./light { Band }
import ./stage { Stage }

with test_tabs

test "by day, every patch in a ring is the same color" {
  tab = open_tab("/")
  for pane in 0..18 {
    expect patch_color(tab, :porch, pane) == [Hue.gold, Hue.ruby, Hue.cobalt][pane / 6].by_day()
  }
}

test "another window can be chosen, and is still there after a reload" {
  tab = open_tab("/")
  look_at(tab, :west_front)
  tab.reload()
  expect tab.texts(css(".case h2")) == ["The Great Rose"]
  expect patch_color(tab, :west_front, 16) == Hue.emerald.by_day()
}

test "a save that can't be read starts the player at the porch" {
  tab = open_tab("/")
  tab.store(:local, "replaced-panes", `{"place": "crypt"}`)
  tab.reload()
  expect tab.texts(css(".case h2")) == ["The Porch"]
}

test "keys pick up the window's marks, and go round the lights" {
  tab = open_porch()
  for (key, held) in [("3", "Square"), ("4", "Square"), ("e", "Eraser"), ("2", "Triangle")] {
    tab.press(key)
    expect tab.name_of(css(".palette [aria-pressed=true]")) == held
  }

  light_lamp(tab, [:red])
  for shown in ["Daylight", "Lamp 1"] {
    tab.press("l")
    expect tab.texts(css("[role=tab][aria-selected=true]")) == [shown]
  }
}

test "the help opens by its button or its key, and closes again" {
  tab = open_porch()
  tab.click("How to play")
  expect tab.has_text(css("dialog"), "Study the floor.")
  expect tab.has_text(css("dialog"), "Check the forecast.")
  expect tab.has_text(css("dialog"), "Try partly raised bands")
  expect tab.has_text(css("dialog"), "The third star may take a good guess.")
  tab.click("Back to the window")
  expect tab.count(css("dialog")) == 0
  tab.press("?")
  expect tab.count(css("dialog")) == 1
  tab.press("escape")
  expect tab.count(css("dialog")) == 0
}

test "the largest window fits a phone and a tablet, before and after the verdict" {
  for width in [340, 768] {
    tab = open_window(:west_front, 6, browser: "{width}")
    tab.resize(width, 700)
    for band in [Band.red, :lime, :green] { light_lamp(tab, [band]) }

    // Lighting a lamp brings the floor into view.
    floor = tab.bounding_box(css("#scene"))
    expect 0.0 <= floor.y and floor.y + floor.height <= 700.0
    expect not tab.overflows_horizontally(css("html"))
    give_up(tab)
    expect not tab.overflows_horizontally(css("html"))
  }
}

test "the game goes on when the browser has no room to save it" {
  tab = open_porch()
  tab.set_storage_full(true)
  light_lamp(tab, [:orange])
  give_up(tab)
  expect tab.texts(css("#verdict")) == ["7 of 18 panes right"]
  expect tab.is_visible(role(:tab, "Lamp 1"))
}

test "clicking about at random breaks nothing" {
  set_time_limit(120s)
  open_porch().run_random_steps(150)
}

test "on a first visit, the porch keeps its glass while another window is looked at" {
  tab = open_tab("/")
  ledger = tab.texts(css(".ledger dd"))
  look_away_and_back(tab)
  expect tab.texts(css(".ledger dd")) == ledger
}

test "a move in another tab leaves a half-built lamp alone, but new glass doesn't" {
  (first, second) = (open_porch(), open_tab("/"))
  first.type("Lime", "3")
  second.click("Mark the rest")
  expect first.texts(css(".tally")) == ["18 of 18 marked"] and first.value("Lime") == "3"
  second.click("Hand it in")
  second.click("New glass")
  expect first.texts(css(".tally")) == ["0 of 18 marked"] and first.value("Lime") == "0"
}

// The marks in these saves are the true groups of the glass that the first release dealt.
test "a game that the first release saved still has the glass that its player sorted" {
  set_time_limit(120s)
  tab = open_porch()
  for (place, workshops) in [
    ("porch", "212102102101212210"),
    ("chapel", "010000221220111122011"),
    ("library", "031003222220311002213031"),
    ("transept", "301320012103113202112031022"),
    ("west_front", "12231043331200412330341011020343"),
  ] {
    names = ["circle", "triangle", "square", "star", "cross"]
    marks = workshops.bytes.map(digit => "\"{names[digit - '0']}\"").join(",")
    save = `{"place":"PLACE","notes":[["PLACE",{"seed":987654321,"marks":[MARKS]}]]}`
    reload_with_old_save(tab, save.replace("PLACE", place).replace("MARKS", marks))
    tab.click("Hand it in")
    expect tab.texts(css("#verdict")) == ["{workshops.size} of {workshops.size} panes right"]
  }
}

test "before the verdict and after it, a key outlines each pane in turn with its patch" {
  set_time_limit(120s)
  tab = open_porch()
  if each(true, false) { give_up(tab) }

  // An outline's tip is shared with the next ring's panes, but not with any in its own ring.
  porch = Stage.of(Place.porch.commission())
  for presses in 0..=18 {
    tab.press("n")
    (pane, neighbor) = (presses % 18, (presses + 1) % 6 + presses % 18 / 6 * 6)
    for shapes in [porch.panes, porch.patches] {
      expect overlay_at(tab, shapes[pane].tip).a > 0
        and overlay_at(tab, shapes[neighbor].tip).a == 0
    }
  }
}
