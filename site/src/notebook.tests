import test_tabs { css }
import ./glass { Hue }
import ./helpers { light_lamp, open_porch, open_window, overlay_at, porch }

with test_tabs

test "the notebook has the meter's reading of each pane under each lamp" {
  tab = open_porch()
  light_lamp(tab, [:orange])
  light_lamp(tab, [:azure])

  // The original ruby passes 62% of orange and 24% of azure, which read 158 / 21 and 61 / 21. Both
  // restorers' pass 38% of orange, and the second one's passes no azure.
  expect tab.texts(css("[aria-label=Ruby] .patch:nth-child(2)")) == ["4", "4", "4", "7", "4", "4"]
  expect tab.texts(css("[aria-label=Ruby] .patch:nth-child(3)")) == ["2", "0", "2", "2", "0", "0"]
  expect tab.is_visible("Ruby 4, reads 7, 2, unmarked")
  swatch = tab.attribute(css("[aria-label^='Ruby 2'] .patch:nth-child(3)"), "style")
  expect swatch == "background-color: rgb(0, 0, 0);"
}

test "two workshops that a lamp dims alike don't swap places from ring to ring" {
  tab = open_window(:porch, 24)
  light_lamp(tab, [:orange], partly: [(:violet, 1), (:green, 3), (:lime, 3)])

  // On the screen, the first restorer's gold is 168 to the original's 167, but their cobalt is 71
  // to its 72. A meter that went by the screen read those as 7 to 6, and 2 to 3. Before rounding,
  // the golds are 168.1 and 168.0, and both cobalts are near 71.5.
  for name in ["Gold 3, reads 8", "Gold 5, reads 8", "Cobalt 1, reads 3", "Cobalt 4, reads 3"] {
    expect tab.is_visible("{name}, unmarked")
  }
}

test "a pane can be found and marked with the keyboard" {
  tab = open_porch()
  patch = porch.patches[13]
  tab.focus("Cobalt 2, unmarked")
  expect overlay_at(tab, patch.outline[8]).a > 0
  tab.press("enter")
  expect tab.is_focused("Cobalt 2, circle") and overlay_at(tab, patch.middle).a > 0
  tab.press("enter")
  expect tab.is_focused("Cobalt 2, unmarked")
}

test "the notebook's panes keep their daylight color under a lamp" {
  tab = open_porch()
  light_lamp(tab, [:orange])
  day = Hue.ruby.by_day()
  for pane in 1..=6 {
    swatch = tab.attribute(css("[aria-label^='Ruby {pane}'] .pane"), "style")
    expect swatch == "background-color: rgb({day.red}, {day.green}, {day.blue});"
  }
}

test "on a narrow screen, the bar of marks never covers the control that has the focus" {
  set_time_limit(120s)
  (width, height) = each((640, 400), (390, 660), (340, 520))
  tab = open_porch()
  tab.resize(width, height)
  light_lamp(tab, [:orange])
  tab.click("Mark the rest")
  tab.focus("How to play")
  while not tab.is_focused("Hand it in") {
    tab.press("tab")
    is_covered = tab.bounding_box(css(":focus")).overlaps(tab.bounding_box(css(".palette")))

    // The picture may be taller than the screen.
    expect not is_covered or tab.count(css(".palette :focus, [role=tabpanel]:focus")) == 1
  }
}
