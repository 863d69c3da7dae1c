import json
import test_tabs { BrowserTab, css }
import ./helpers { light_lamp, open_porch }

with test_tabs

// A tab that's frozen, or kept for the Back button, doesn't hear when another one saves.
fn save_unheard(tab: BrowserTab, place: Place, notes: Notes) {
  var progress = saved_by(tab)
  progress.record(place, notes)
  tab.store(:local, "replaced-panes", json.encode(progress), is_heard: false)
}

fn saved_by(tab: BrowserTab) -> Progress {
  json.decode<Progress>(tab.stored(:local, "replaced-panes") else panic("nothing is saved"))
}

fn standing(tab: BrowserTab) -> List<Text> { tab.texts(css(".lamps-left, .tally")) }

const two_lamps_in = Notes {
  seed: 3,
  lamps: [Lamp.of([:red]), Lamp.of([:blue])],
  marks: [:circle, :square],
}

test "a tab that slept through another's moves doesn't wipe them by changing windows" {
  tab = open_porch()
  save_unheard(tab, :porch, two_lamps_in)
  for name in ["Chapel", "Porch"] { tab.click(css("nav button", showing: name)) }
  expect standing(tab) == ["1 left", "2 of 18 marked"]
}

test "a tab that slept through a game in another window keeps the lamp that it lights" {
  tab = open_porch()
  tab.type("Orange", "4")
  save_unheard(tab, :chapel, Notes { seed: 1 })
  tab.click("Light the lamp")
  expect standing(tab) == ["2 left", "0 of 18 marked"]
}

test "a tab that's looked at again shows the moves that it slept through" {
  tab = open_porch()
  tab.hide()
  save_unheard(tab, :porch, two_lamps_in)
  tab.show()
  expect standing(tab) == ["1 left", "2 of 18 marked"]
}
