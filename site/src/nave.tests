import test_tabs { BrowserTab, css, role }
import ./helpers { give_up, light_lamp, light_shown, open_window }
import ./light { Band }

with test_tabs

const lights = ["Daylight", "Lamp 1", "Lamp 2", "Lamp 3", "Trial"]

// A box may be a fraction of a pixel out, by rounding.
fn shows_whole(tab: BrowserTab, row: Str, item: Str) -> Bool {
  outer = tab.bounding_box(css(row))
  not tab.overflows_horizontally(css("{row} {item}"))
    and tab.bounding_boxes(css("{row} {item}")).all(box => {
      outer.x - 0.5 <= box.x
        and box.x + box.width <= outer.x + outer.width + 0.5
        and outer.y - 0.5 <= box.y
        and box.y + box.height <= outer.y + outer.height + 0.5
    })
}

test "with three lamps and a verdict, the chosen light's tab shows whole" {
  set_time_limit(120s)
  tab = open_window(:west_front, 7)
  for band in [Band.lime, :green, :azure] { light_lamp(tab, [band]) }
  give_up(tab)
  for (width, height) in [(844, 390), (768, 1024), (1366, 650), (320, 568)] {
    tab.resize(width, height)
    for light in lights {
      tab.click(role(:tab, light))
      expect light_shown(tab) == [light]
      expect shows_whole(tab, ".nave [role=tablist]", "[aria-selected=true]")
      expect not tab.overflows_horizontally(css("html"))
    }
  }
}

// The widths are on each side of each change of layout. The picture's width follows the height too.
// A scroll bar leaves 305 of a window of 320.
fn expect_whole_tabs_on_any_screen(tab: BrowserTab, rows: [Str]) {
  for width in [305, 320, 390, 703, 704, 844, 1087, 1088, 1366] {
    for height in [340, 650, 1024] {
      tab.resize(width, height)
      for row in rows {
        is_whole = shows_whole(tab, "{row} [role=tablist]", "[role=tab]")
        expect (row, width, height, is_whole) == (row, width, height, true)
      }

      expect not tab.overflows_horizontally(css("html"))
    }
  }
}

test "however many lights there are, every tab on the page shows whole on any screen" {
  set_time_limit(300s)
  tab = open_window(:west_front, 7)
  for band in [Band.lime, :green, :azure].first_items(each(1, 2, 3)) { light_lamp(tab, [band]) }
  expect_whole_tabs_on_any_screen(tab, [".nave"])
  give_up(tab)
  expect_whole_tabs_on_any_screen(tab, [".nave", ".curves"])
}
