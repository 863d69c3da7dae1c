import test_tabs { BrowserTab, css, role }
import ./helpers { give_up, open_window }

with test_tabs

const lights = ["Daylight", "Lamp 1", "Lamp 2", "Lamp 3", "Trial"]

// A box may be a fraction of a pixel out, by rounding.
fn shows_whole(tab: BrowserTab, row: Str, item: Str) -> Bool {
  outer = tab.bounding_box(css(row))
  not tab.overflows_horizontally(css("{row} {item}"))
    and tab.bounding_boxes(css("{row} {item}")).all(box => {
      outer.x - 0.5 <= box.x
        and box.x + box.width <= outer.x + outer.width + 0.5
        and outer.y - 0.5 <= box.y
        and box.y + box.height <= outer.y + outer.height + 0.5
    })
}

fn light_alone(tab: BrowserTab, band: Str) {
  tab.type(band, "4")
  tab.click("Light the lamp")
  tab.type(band, "0")
}

test "with three lamps and a verdict, the chosen light's tab shows whole" {
  set_time_limit(120s)
  tab = open_window(:west_front, 7)
  for band in ["Lime", "Green", "Azure"] { light_alone(tab, band) }
  give_up(tab)
  for (width, height) in [(844, 390), (768, 1024), (1366, 650), (320, 568)] {
    tab.resize(width, height)
    for light in lights {
      tab.click(role(:tab, light))
      expect tab.texts(css(".nave [aria-selected=true]")) == [light]
      expect shows_whole(tab, ".nave [role=tablist]", "[aria-selected=true]")
      expect not tab.overflows_horizontally(css("html"))
    }
  }
}
