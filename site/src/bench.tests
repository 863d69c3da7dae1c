import json
import test_tabs { BrowserTab, css }
import ./helpers {
  everything_stored, light_lamp, look_at, look_away_and_back, open_porch, reload_with,
  reload_with_old_save, save_elsewhere, save_unheard, saved_by, shutters, status, true_marks,
}

with test_tabs

const two_lamps_in = Notes {
  seed: 3,
  lamps: [Lamp.of([:red]), Lamp.of([:blue])],
  marks: [:circle, :square],
}

test "a tab that slept through another's moves doesn't wipe them by changing windows" {
  tab = open_porch()
  save_unheard(tab, :porch, two_lamps_in)
  look_away_and_back(tab)
  expect status(tab) == ["The Porch", "1 left", "2 of 18 marked"]
}

test "a tab that slept through a game in another window keeps the lamp that it lights" {
  tab = open_porch()
  tab.type("Orange", "4")
  save_unheard(tab, :chapel, Notes { seed: 1 })
  tab.click("Light the lamp")
  expect status(tab) == ["The Porch", "2 left", "0 of 18 marked"]
}

test "a tab that's looked at again shows the moves that it slept through" {
  tab = open_porch()
  tab.hide()
  save_unheard(tab, :porch, two_lamps_in)
  tab.show()
  expect status(tab) == ["The Porch", "1 left", "2 of 18 marked"]
}

// The last press in each list is the one that's tried. The others lead up to it.
const presses: List<List<Text>> = [
  ["Light the lamp"],
  ["Gold 3, unmarked"],
  ["Mark the rest"],
  ["Start over"],
  ["Mark the rest", "Hand it in"],
  ["Mark the rest", "Hand it in", "New glass"],
  ["Mark the rest", "Hand it in", "Next window"],
]

const newer_games: List<Notes> = [
  two_lamps_in,
  Notes { ..two_lamps_in, seed: 4 },
  Notes { ..two_lamps_in, marks: List.filled(18, Mark.square), is_handed_in: true },
]

test "no press in a tab that slept undoes a newer game, and the tab then shows that game" {
  set_time_limit(300s)
  (steps, newer) = (presses[each(0..presses.size)], newer_games[each(0..newer_games.size)])
  tab = open_porch()
  tab.type("Orange", "4")
  for control in steps[..steps.size - 1] { tab.click(control) }
  save_unheard(tab, :porch, newer)
  tab.click(steps[steps.size - 1])
  look_at(tab, :porch)
  expect saved_by(tab, :porch).notes?.replay(:porch) == newer.replay(:porch)

  shown = tab.texts(css(".ledger, .sorting, .nave"))
  tab.reload()
  expect tab.texts(css(".ledger, .sorting, .nave")) == shown
}

test "with no room to save, a game outlasts a look at another tab and another window" {
  tab = open_porch()
  tab.set_storage_full(true)
  light_lamp(tab, [:orange])
  tab.hide()
  tab.show()
  tab.click("Mark the rest")
  look_away_and_back(tab)
  expect status(tab) == ["The Porch", "2 left", "18 of 18 marked"]
}

test "a game that there was no room for is saved once there is, from whichever window" {
  tab = open_porch()
  tab.set_storage_full(true)
  light_lamp(tab, [:orange])
  look_at(tab, :chapel)
  tab.set_storage_full(false)
  tab.click("Mark the rest")
  tab.reload()
  look_at(tab, :porch)
  expect status(tab) == ["The Porch", "2 left", "0 of 18 marked"]
}

test "a half-built lamp is still there after a look at another window, and after a reload" {
  tab = open_porch()
  tab.type("Lime", "3")
  look_away_and_back(tab)
  expect tab.value("Lime") == "3"
  tab.reload()
  expect tab.value("Lime") == "3"
}

type Step = shutter(Band, Level) | press(Text)

// The mark in hand and the light that's being looked at are all that this leaves out. The curves'
// readings follow that light, so it always looks at the last one.
fn work_shown(tab: BrowserTab) -> List<Text> {
  tab.click(css(".nave [role=tab]:last-of-type"))
  tab.texts(css(".case, .lantern, .sorting, .nave [role=tab]")) + [shutters(tab)]
}

// These steps use every control that changes a game, before the verdict and after it.
test "whatever the player has made outlasts another window and a reload" {
  set_time_limit(300s)
  tab = open_porch()
  steps: List<Step> = [
    :shutter(:blue, 1),
    :press("Light the lamp"),
    :press("Ruby 2, reads 2, unmarked"),
    :shutter(:red, 4),
    :press("Mark the rest"),
    :press("Hand it in"),
    :shutter(:lime, 2),
    :press("Key lamp"),
    :press("New glass"),
    :press("Start over"),
  ]

  for step in steps {
    match step {
      :shutter(band, level) => tab.type(band.label, "{level}")
      :press(control) => tab.click(control)
    }

    made = work_shown(tab)
    look_away_and_back(tab)
    expect work_shown(tab) == made
    tab.reload()
    expect work_shown(tab) == made
  }
}

fn game_and_stars(tab: BrowserTab) -> (List<Text>, Int) {
  (tab.texts(css(".case, .lantern, .sorting")), tab.count(css("nav [aria-current=true] .won")))
}

type Play = open_link | light_lamp | mark_pane | hand_in | start_over

fn play(tab: BrowserTab, place: Place, move: Play) {
  if move != :open_link { look_at(tab, place) }
  match move {
    :open_link => {
      tab.visit("/?{Link { place, seed: 4 }.query()}")
      tab.click("Open the link")
    }
    :light_lamp => {
      tab.type(css(".shutter:nth-child(1 of :not(.jammed)) input"), "4")
      tab.click("Light the lamp")
    }
    :mark_pane => tab.click(css("[aria-label^='Gold 1,']"))
    :hand_in => tab.click("Hand it in")
    :start_over => for control in ["Start over", "Deal new glass"] { tab.click(control) }
  }
}

// A browser has no lock. So at worst, each tab starts from the same storage and sees none of the
// others' writes, and the last write to each key wins.
test "tabs that play in all five windows at once keep all of their games and stars" {
  set_time_limit(300s)
  turn = each(0..Play.all.size)
  tab = open_porch()

  // Handing in any of these wins three stars.
  begun = Place.all.map(place => (place, Notes { seed: 3, marks: true_marks(place, 3) }))
  if each(true, false) {
    games = begun.map(((place, game)) => "[\"{place.name}\",{json.encode(game)}]").join(",")
    reload_with_old_save(tab, `{"place":"west_front","notes":[GAMES]}`.replace("GAMES", games))
  } else {
    for (place, game) in begun { save_elsewhere(tab, place, game) }
    look_at(tab, :west_front)
  }

  before = everything_stored(tab)
  var after = copy before, shown = List<(List<Text>, Int)>()

  // Each tab opens at the Great Rose, so the others pass through it after it has been played.
  for place in Place.all.reversed() {
    reload_with(tab, before)
    play(tab, place, Play.all[(Int(place) + turn) % Play.all.size])
    shown.insert(0, game_and_stars(tab))
    for key, text in everything_stored(tab) {
      if before.get(key) != some(text) { after[key] = text }
    }
  }

  reload_with(tab, after)
  for i, place in Place.all {
    look_at(tab, place)
    expect game_and_stars(tab) == shown[i]
  }
}

test "an old save's games and stars are all kept, as each window is played in turn" {
  set_time_limit(120s)
  tab = open_porch()
  reload_with_old_save(
    tab,
    `{"place":"chapel","notes":[["chapel",{"seed":75,"marks":["square"]}],["porch",{"seed":3,"lamps":[{"levels":[0,0,0,0,0,0,4,0]}]}]],"best_stars":[["porch",2],["chapel",1],["library",3]]}`,
  )
  expect status(tab) == ["The Chapel", "2 left", "1 of 21 marked"]
  tab.click("Mark the rest")
  look_at(tab, :library)
  look_at(tab, :porch)
  tab.reload()
  expect status(tab) == ["The Porch", "2 left", "0 of 18 marked"]
  look_at(tab, :chapel)
  expect status(tab) == ["The Chapel", "2 left", "21 of 21 marked"]
  expect [1, 2, 3, 4].map(at => tab.count(css("nav button:nth-child({at}) .won"))) == [2, 1, 3, 0]
}
