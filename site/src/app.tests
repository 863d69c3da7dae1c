import test_tabs { css, open_tab, role }
import ./glass { Hue }
import ./helpers { give_up, light_lamp, open_porch, open_window, overlay_at, patch_color }
import ./light { Band }
import ./stage { Stage }

with test_tabs

test "by day, every patch in a ring is the same color" {
  tab = open_tab("/")
  for pane in 0..18 {
    expect patch_color(tab, :porch, pane) == [Hue.gold, Hue.ruby, Hue.cobalt][pane / 6].by_day()
  }
}

test "keys pick up the window's marks, and go round the lights" {
  tab = open_porch()
  for (key, held) in [("3", "Square"), ("4", "Square"), ("e", "Eraser"), ("2", "Triangle")] {
    tab.press(key)
    expect tab.name_of(css(".palette [aria-pressed=true]")) == held
  }

  light_lamp(tab, [:red])
  for shown in ["Daylight", "Lamp 1"] {
    tab.press("l")
    expect tab.texts(css("[role=tab][aria-selected=true]")) == [shown]
  }
}

test "before the verdict and after it, a key outlines each pane in turn with its patch" {
  set_time_limit(120s)
  tab = open_porch()
  if each(true, false) { give_up(tab) }

  // An outline's tip is shared with the next ring's panes, but not with any in its own ring.
  porch = Stage.of(Place.porch.commission())
  for presses in 0..=18 {
    tab.press("n")
    (pane, neighbor) = (presses % 18, (presses + 1) % 6 + presses % 18 / 6 * 6)
    for shapes in [porch.panes, porch.patches] {
      expect overlay_at(tab, shapes[pane].tip).a > 0
        and overlay_at(tab, shapes[neighbor].tip).a == 0
    }
  }
}

test "the help opens by its button or its key, and closes again" {
  tab = open_porch()
  tab.click("How to play")
  expect tab.has_text(css("dialog"), "Study the floor.")
  expect tab.has_text(css("dialog"), "Check the forecast.")
  expect tab.has_text(css("dialog"), "Try partly raised bands")
  expect tab.has_text(css("dialog"), "The third star may take a good guess.")
  tab.click("Back to the window")
  expect tab.count(css("dialog")) == 0
  tab.press("?")
  expect tab.count(css("dialog")) == 1
  tab.press("escape")
  expect tab.count(css("dialog")) == 0
}

test "the largest window fits a phone and a tablet, before and after the verdict" {
  for width in [340, 768] {
    tab = open_window(:west_front, 6, browser: "{width}")
    tab.resize(width, 700)
    for band in [Band.red, :lime, :green] { light_lamp(tab, [band]) }

    // Lighting a lamp brings the floor into view.
    floor = tab.bounding_box(css("#scene"))
    expect 0.0 <= floor.y and floor.y + floor.height <= 700.0
    expect not tab.overflows_horizontally(css("html"))
    give_up(tab)
    expect not tab.overflows_horizontally(css("html"))
  }
}

test "clicking about at random breaks nothing" {
  set_time_limit(120s)
  open_porch().run_random_steps(150)
}
