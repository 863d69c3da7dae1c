import test_tabs { BrowserTab, css }
import ./helpers { light_lamp, open_porch, save_unheard, saved_by }

with test_tabs

fn standing(tab: BrowserTab) -> List<Text> { tab.texts(css(".lamps-left, .tally")) }

const two_lamps_in = Notes {
  seed: 3,
  lamps: [Lamp.of([:red]), Lamp.of([:blue])],
  marks: [:circle, :square],
}

test "a tab that slept through another's moves doesn't wipe them by changing windows" {
  tab = open_porch()
  save_unheard(tab, :porch, two_lamps_in)
  for name in ["Chapel", "Porch"] { tab.click(css("nav button", showing: name)) }
  expect standing(tab) == ["1 left", "2 of 18 marked"]
}

test "a tab that slept through a game in another window keeps the lamp that it lights" {
  tab = open_porch()
  tab.type("Orange", "4")
  save_unheard(tab, :chapel, Notes { seed: 1 })
  tab.click("Light the lamp")
  expect standing(tab) == ["2 left", "0 of 18 marked"]
}

test "a tab that's looked at again shows the moves that it slept through" {
  tab = open_porch()
  tab.hide()
  save_unheard(tab, :porch, two_lamps_in)
  tab.show()
  expect standing(tab) == ["1 left", "2 of 18 marked"]
}

// The last press in each list is the one that's tried. The others lead up to it.
const presses: List<List<Text>> = [
  ["Light the lamp"],
  ["Gold 3, unmarked"],
  ["Mark the rest"],
  ["Start over"],
  ["Mark the rest", "Hand it in"],
  ["Mark the rest", "Hand it in", "New glass"],
  ["Mark the rest", "Hand it in", "Next window"],
]

const newer_games: List<Notes> = [
  two_lamps_in,
  Notes { ..two_lamps_in, seed: 4 },
  Notes { ..two_lamps_in, marks: List.filled(18, Mark.square), is_handed_in: true },
]

test "no press in a tab that slept undoes a newer game, and the tab then shows that game" {
  set_time_limit(300s)
  (steps, newer) = (presses[each(0..presses.size)], newer_games[each(0..newer_games.size)])
  tab = open_porch()
  tab.type("Orange", "4")
  for control in steps[..steps.size - 1] { tab.click(control) }
  save_unheard(tab, :porch, newer)
  tab.click(steps[steps.size - 1])
  tab.click(css("nav button", showing: "Porch"))
  expect saved_by(tab).notes.get(:porch)?.replay(:porch) == newer.replay(:porch)

  shown = tab.texts(css(".ledger, .sorting, .nave"))
  tab.reload()
  expect tab.texts(css(".ledger, .sorting, .nave")) == shown
}

test "with no room to save, a game outlasts a look at another tab and another window" {
  tab = open_porch()
  tab.set_storage_full(true)
  light_lamp(tab, ["Orange"])
  tab.hide()
  tab.show()
  tab.click("Mark the rest")
  for name in ["Chapel", "Porch"] { tab.click(css("nav button", showing: name)) }
  expect standing(tab) == ["2 left", "18 of 18 marked"]
}

test "a half-built lamp is still there after a look at another window, and after a reload" {
  tab = open_porch()
  tab.type("Lime", "3")
  for name in ["Chapel", "Porch"] { tab.click(css("nav button", showing: name)) }
  expect tab.value("Lime") == "3"
  tab.reload()
  expect tab.value("Lime") == "3"
}

type Step = shutter(Band, Level) | press(Text)

// The mark in hand and the light that's being looked at are all that this leaves out. The curves'
// readings follow that light, so it always looks at the last one.
fn work_shown(tab: BrowserTab) -> List<Text> {
  tab.click(css(".nave [role=tab]:last-of-type"))
  tab.texts(css(".case, .lantern, .sorting, .nave [role=tab]"))
    + Band.all.map(band => tab.value(band.label))
}

// These steps use every control that changes a game, before the verdict and after it.
test "whatever the player has made outlasts another window and a reload" {
  set_time_limit(300s)
  tab = open_porch()
  steps: List<Step> = [
    :shutter(:blue, 1),
    :press("Light the lamp"),
    :press("Ruby 2, reads 2, unmarked"),
    :shutter(:red, 4),
    :press("Mark the rest"),
    :press("Hand it in"),
    :shutter(:lime, 2),
    :press("Key lamp"),
    :press("New glass"),
    :press("Start over"),
  ]

  for step in steps {
    match step {
      :shutter(band, level) => tab.type(band.label, "{level}")
      :press(control) => tab.click(control)
    }

    made = work_shown(tab)
    for name in ["Chapel", "Porch"] { tab.click(css("nav button", showing: name)) }
    expect work_shown(tab) == made
    tab.reload()
    expect work_shown(tab) == made
  }
}
