import test_tabs { BrowserTab, css, role, wait }
import ./color { Color }
import ./glass { Hue }
import ./helpers { light_lamp, open_porch, open_window, patch_color, shutters, true_workshops }

with test_tabs

test "a lamp shows a gap between patches that match by day, and both lights can be seen again" {
  tab = open_porch()
  light_lamp(tab, [:orange])

  // The original gold, ruby and cobalt pass 76%, 62% and 24% of orange, and both restorers' glass
  // passes 24 points less. These are those shares of 255.
  for pane, workshop in true_workshops(:porch, 3) {
    expected = if workshop == 0 { [194, 158, 61] } else { [133, 97, 0] }
    drawn = patch_color(tab, :porch, pane).brightness()
    expect (drawn - expected[pane / 6]).abs() <= 1
  }

  expect tab.texts(css(".caption b")) == ["Daylight", "Lamp 1"]
  tab.click(role(:tab, "Daylight"))
  expect patch_color(tab, :porch, 0) == Hue.gold.by_day()
  tab.click(role(:tab, "Lamp 1"))
  expect patch_color(tab, :porch, 12) == Color {}
}

test "a lamp shows nothing until it's lit" {
  tab = open_porch()
  tab.type("Orange", "4")
  expect patch_color(tab, :porch, 0) == Hue.gold.by_day()
  expect tab.texts(css(".lamps-left")) == ["3 left"]
}

test "the floor fades to the new light, even if the light is changed on the way" {
  tab = open_porch()
  tab.set_reduced_motion(false)
  tab.set_frame_rate(10)
  light_lamp(tab, [:orange])
  wait(250ms)
  expect 0.0 < old_opacity(tab) < 1.0
  tab.click(role(:tab, "Daylight"))
  wait(1s)
  expect old_opacity(tab) == 0.0 and patch_color(tab, :porch, 12) == Hue.cobalt.by_day()
}

fn old_opacity(tab: BrowserTab) -> F64 {
  style = tab.attribute(css("#old-scene"), "style") else panic("it has no style")
  style.replace("opacity:", "").replace(";", "").trim().to_float() else panic("it has no opacity")
}

test "a dark lamp, daylight and a repeat are refused, and the hint says why" {
  tab = open_porch()
  expect tab.is_disabled("Light the lamp") and tab.has_text(css("#lamp-hint"), "Raise a band")
  for band in Band.all { tab.type(band.label, "2") }
  expect tab.is_disabled("Light the lamp") and tab.has_text(css("#lamp-hint"), "just daylight")
  light_lamp(tab, [:red])
  tab.type("Red", "1")
  expect tab.is_disabled("Light the lamp") and tab.has_text(css("#lamp-hint"), "mix of lamp 1")
  expect tab.texts(css(".lamps-left")) == ["2 left"]
}

test "a jammed shutter can't be moved, and its light is in the lamp" {
  tab = open_window(:transept, 1)
  expect tab.is_disabled("Violet, jammed") and tab.value("Violet, jammed") == "2"
  tab.click("Light the lamp")

  // The original emerald passes 24% of violet, and that's 61 out of 255.
  patch = patch_color(tab, :transept, 0)
  expect patch.blue > patch.red > patch.green and (patch.brightness() - 61).abs() <= 1
}

test "pressing on a slot moves its band to that height" {
  tab = open_porch()
  slot = tab.bounding_box("Green")
  tab.point_at("Green", slot.width / 2.0, slot.height / 4.0)
  tab.pointer_down()
  expect tab.value("Green") == "3"
  tab.point_at("Green", slot.width / 2.0, slot.height + 30.0)
  tab.pointer_up()
  expect tab.value("Green") == "0"
}

test "after the verdict, the floor follows the shutters, and that spends nothing" {
  tab = open_porch()
  tab.click("Mark the rest")
  expect tab.texts(role(:tab)) == ["Daylight"] and not tab.is_visible("Key lamp")
  tab.click("Hand it in")
  tab.type("Orange", "4")
  expect patch_color(tab, :porch, 12) == Color {}
  expect tab.texts(css(".nave [role=tab]")) == ["Daylight", "Trial"]

  // The key is azure and orange, which set the three workshops' cobalt 31 apart.
  tab.click("Key lamp")
  expect shutters(tab) == "00400040"
  for (pane, expected) in [(15, 118), (12, 87), (14, 57)] {
    expect (patch_color(tab, :porch, pane).brightness() - expected).abs() <= 1
  }

  tab.click("New glass")
  tab.type("Orange", "4")
  expect patch_color(tab, :porch, 12) == Hue.cobalt.by_day()
}

test "the beams, the flames and each tab's thumbnail show the lamps as they are" {
  tab = open_porch()
  light_lamp(tab, [], partly: [(:blue, 1), (:red, 3)])
  expect heights(tab, ".shutter", ".beam") == "0 25 0 0 0 0 0 75"
  expect tab.count(css(".flame")) == 3 and tab.count(css(".flame.spent")) == 1
  light_lamp(tab, [:green])
  expect heights(tab, "[role=tab]:nth-child(2) .spectrum > span", "") == "0 25 0 0 0 0 0 75"
  expect heights(tab, "[role=tab]:nth-child(3) .spectrum > span", "") == "0 0 0 100 0 0 0 0"
}

// Reads the height in percent of a bar for each band.
fn heights(tab: BrowserTab, each_band: Str, bar: Str) -> Text {
  List
    .filled_by(8, i => {
      style = tab.attribute(css("{each_band}:nth-child({i + 1}) {bar}"), "style") else "none"
      style.cut_last(' ').1?.replace("%;", "") else style
    })
    .join(" ")
}
