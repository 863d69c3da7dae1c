import test_tabs { BrowserTab, TestColor, css, role }
import ./commissions { Place }
import ./dealing { deal }
import ./progress { SavedGame }
import ./helpers {
  build_lamp, give_up, light_lamp, open_porch, open_window, save_elsewhere, shutters, sort_panes,
  true_marks,
}

with test_tabs

// The color of Abel Thorne's chart, in the middle of a band and at the height of a percentage.
fn thorne_at(tab: BrowserTab, band: Band, percent: F64) -> TestColor {
  scale = tab.bounding_box(css("#curve-1")).width / 300.0
  (x, y) = (37.5 * F64(Int(band)) + 18.75, 51.0 - 0.48 * percent)
  tab.color_at(css("#curve-1"), x * scale, y * scale)
}

test "the curves are hidden until the verdict, and then each workshop has its own" {
  tab = open_porch()
  sort_panes(tab, :porch, true_marks(:porch, 3))
  expect tab.count(css(".curves")) == 0
  tab.click("Hand it in")
  expect tab.texts(css(".curves small")) == ["4 panes", "7 panes", "7 panes"]
  expect tab.texts(css("figcaption span")) == tab.texts(css(".ledger dt"))
  expect tab.attribute(css("figure:has(#curve-0) polygon"), "points")
    == "0.65,-0.65 0.65,0.65 -0.65,0.65 -0.65,-0.65"
  tab.click(role(:tab, "Ruby"))
  expect tab.name_of(css("#curve-0"))
    == "violet 32%, blue 24%, azure 24%, green 24%, lime 24%, yellow 26%, orange 62%, red 76%"
  expect tab.name_of(css("#curve-2"))
    == "violet 44%, blue 24%, azure 0%, green 48%, lime 24%, yellow 26%, orange 38%, red 88%"
  expect tab.texts(css("#curve-1 + .percents span")).join(" ") == "32 24 24 24 24 38 38 88"
  expect tab.texts(css("#curve-1 + .percents .changed")) == ["38", "38", "88"]
}

test "a curve is drawn at its glass's height, and is lit where the lamp is" {
  tab = open_porch()
  light_lamp(tab, [:orange])
  sort_panes(tab, :porch, true_marks(:porch, 3))
  tab.click("Hand it in")
  tab.click(role(:tab, "Ruby"))

  // Thorne's ruby passes 38% of orange and 88% of red.
  expect thorne_at(tab, :orange, 38.0).b == 255 and thorne_at(tab, :red, 88.0).b == 255
  expect thorne_at(tab, :orange, 50.0).r < 20
  expect thorne_at(tab, :orange, 20.0).r > 200 and thorne_at(tab, :red, 20.0).r < 80
  tab.click(role(:tab, "Daylight"))
  expect thorne_at(tab, :red, 20.0).r > 200
}

// The readings beside the workshops' names, in the ledger's order.
fn workshop_readings(tab: BrowserTab) -> Text { tab.texts(css("figcaption .patch")).join(" ") }

fn workshop_readings_in(tab: BrowserTab, hue: Str) -> Text {
  tab.click(role(:tab, hue))
  workshop_readings(tab)
}

test "the meter tells apart two workshops that look equally bright under the key" {
  tab = open_window(:chapel, 75)
  give_up(tab)
  tab.click("Key lamp")
  expect shutters(tab) == "00044000"
  expect workshop_readings_in(tab, "Ruby") == "2 4 1"
  expect workshop_readings_in(tab, "Gold") == "7 9 6"
  expect workshop_readings_in(tab, "Emerald") == "8 10 7"
  tab.type("Lime", "1")
  expect workshop_readings(tab) == "9 9 6"
}

test "the readings follow the light on the floor, from a lit lamp to daylight and darkness" {
  tab = open_porch()
  light_lamp(tab, [:orange])
  give_up(tab)
  expect workshop_readings(tab) == "9 6 6" and workshop_readings_in(tab, "Cobalt") == "2 0 0"
  tab.click(role(:tab, "Daylight"))
  expect workshop_readings_in(tab, "Gold") == "6 6 6"
  tab.type("Orange", "0")
  expect workshop_readings(tab) == "0 0 0"
}

test "the readings count the light that leaks through a jammed shutter" {
  tab = open_window(:transept, 116)
  give_up(tab)
  tab.click("Key lamp")
  expect tab.value("Lime, jammed") == "2" and workshop_readings_in(tab, "Emerald") == "5 8 7 4"
  for band in ["Azure", "Red"] { tab.type(band, "0") }
  expect workshop_readings_in(tab, "Gold") == "9 12 10 9"
}

test "before the verdict, a lamp has no readings until it's lit" {
  tab = open_window(:chapel, 75)
  build_lamp(tab, [:green, :lime])
  meter = css(".patch, [aria-label*=reads]")
  expect tab.count(meter) == 0 and not tab.screen().contains("reads")
  tab.click("Light the lamp")
  expect tab.count(meter) == 2 * 21
}

// A patch's number and its color.
fn patch_at(tab: BrowserTab, selector: Str) -> (List<Text>, Text?) {
  (tab.texts(css(selector)), tab.attribute(css(selector), "style"))
}

test "in every window, each patch of the notebook can be read again after the verdict" {
  set_time_limit(300s)
  place = Place.all[each(0..Place.all.size)]
  (commission, puzzle) = (place.commission(), deal(place.commission(), 6))
  lamps = puzzle.key_lamps
  tab = open_window(place, 6)
  save_elsewhere(tab, place, SavedGame { seed: 6, lamps })
  noted = List.filled_by(lamps.size, lamp => List.filled_by(puzzle.panes.size, pane => {
    patch_at(tab, "[aria-label^='{commission.pane_name(pane)},'] .patch:nth-child({lamp + 2})")
  }))

  // Each lamp is looked at as it was lit, and then as the trial lamp.
  give_up(tab)
  for lamp, patches in noted {
    for light in [
      role(:tab, "Lamp {lamp + 1}"),
      css(".lantern footer :nth-child({lamp + 1} of button)"),
    ] {
      tab.click(light)
      for hue in commission.rings {
        tab.click(role(:tab, hue.label))
        expect tab.count(css("figcaption .patch")) == commission.workshops.size
        shown = List.filled_by(commission.workshops.size, workshop => {
          patch_at(tab, "figure:has(#curve-{workshop}) .patch")
        })

        for i, pane in puzzle.panes {
          if pane.hue == hue { expect shown[pane.workshop] == patches[i] }
        }
      }
    }
  }
}

test "a line says what the number is, and a screen reader gets it with the workshop's name" {
  tab = open_window(:chapel, 75)
  give_up(tab)
  for control in ["Key lamp", role(:tab, "Emerald")] { tab.click(control) }
  expect tab.has_text(css(".curves"), "the meter's reading of that workshop's emerald glass")
  expect tab.name_of(css("figcaption:has(+ #curve-2)")) == "Okoro Studio, 1988, reads 7, 9 panes"
}

test "five workshops' readings fit a phone, each beside its name" {
  tab = open_window(:west_front, 6)
  tab.resize(390, 800)
  give_up(tab)
  tab.click("Key lamp 1")
  patches = tab.bounding_boxes(css("figcaption .patch"))
  expect patches.size == 5 and not tab.overflows_horizontally(css("html"))
  for i, name in tab.bounding_boxes(css("figcaption span")) {
    expect 0.0 < name.x - (patches[i].x + patches[i].width) < 10.0
    expect patches[i].y <= name.y and name.y + name.height <= patches[i].y + patches[i].height
  }
}
