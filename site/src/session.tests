import json
import test_tabs { BrowserTab, css, open_tab }
import ./commissions { Place }
import ./helpers {
  everything_stored, light_lamp, light_shown, look_at, look_away_and_back, mark_counts,
  mark_in_hand, open_porch, open_window, reload_with, reload_with_old_save, save_elsewhere,
  save_unheard, saved_by, stars_here, status, true_marks,
}
import ./judging { Mark }
import ./light { Lamp }
import ./link { Link }
import ./progress { SavedGame }

with test_tabs

// ## Tabs that hear each other

test "two tabs share one allowance of lamps, and one verdict" {
  (first, second) = (open_porch(), open_tab("/"))
  light_lamp(first, [:red])
  light_lamp(second, [:blue])
  expect first.texts(css(".lamps-left")) == ["1 left"]
  first.click("Mark the rest")
  second.click("Hand it in")
  expect first.texts(css("#verdict")) == ["7 of 18 panes right"]
}

test "a move in another tab leaves a half-built lamp alone, but new glass doesn't" {
  (first, second) = (open_porch(), open_tab("/"))
  first.type("Lime", "3")
  second.click("Mark the rest")
  expect first.texts(css(".tally")) == ["18 of 18 marked"] and first.value("Lime") == "3"
  second.click("Hand it in")
  second.click("New glass")
  expect first.texts(css(".tally")) == ["0 of 18 marked"] and first.value("Lime") == "0"
}

test "another tab's lamp is shown and leaves the mark in hand, but new glass puts that down" {
  (first, second) = (open_porch(), open_tab("/"))
  first.click("Square")
  light_lamp(second, [:red])
  expect light_shown(first) == ["Lamp 1"] and status(first)[1] == "2 left"
  expect mark_in_hand(first) == "Square"
  for control in ["Start over", "Deal new glass"] { second.click(control) }
  expect light_shown(first) == ["Daylight"] and status(first)[1] == "3 left"
  expect mark_in_hand(first) == "Circle"
}

// ## A tab that slept

const two_lamps_in = SavedGame {
  seed: 3,
  lamps: [Lamp.of([:red]), Lamp.of([:blue])],
  marks: [:circle, :square],
}

test "a tab that's looked at again shows the moves that it slept through" {
  tab = open_porch()
  tab.hide()
  save_unheard(tab, :porch, two_lamps_in)
  tab.show()
  expect status(tab) == ["The Porch", "1 left", "2 of 18 marked"]
}

test "in every window, a tab that's looked at again shows a mark that it didn't hear of" {
  set_time_limit(120s)
  place = Place.all[each(0..Place.all.size)]
  tab = open_window(place, 3)
  tab.hide()
  save_unheard(tab, place, SavedGame { seed: 3, marks: [:square] })
  tab.show()
  expect status(tab)[2].starts_with("1 of ") and mark_counts(tab)[2] == "1"
}

test "a tab that slept through another's moves doesn't wipe them by changing windows" {
  tab = open_porch()
  save_unheard(tab, :porch, two_lamps_in)
  look_away_and_back(tab)
  expect status(tab) == ["The Porch", "1 left", "2 of 18 marked"]
}

test "a tab that slept through a game in another window keeps the lamp that it lights" {
  tab = open_porch()
  tab.type("Orange", "4")
  save_unheard(tab, :chapel, SavedGame { seed: 1 })
  tab.click("Light the lamp")
  expect status(tab) == ["The Porch", "2 left", "0 of 18 marked"]
}

// The last press in each list is the one that's tried. The others lead up to it.
const presses: List<List<Text>> = [
  ["Light the lamp"],
  ["Gold 3, unmarked"],
  ["Mark the rest"],
  ["Start over"],
  ["Mark the rest", "Hand it in"],
  ["Mark the rest", "Hand it in", "New glass"],
  ["Mark the rest", "Hand it in", "Next window"],
]

const newer_games: List<SavedGame> = [
  two_lamps_in,
  SavedGame { ..two_lamps_in, seed: 4 },
  SavedGame { ..two_lamps_in, marks: List.filled(18, Mark.square), is_handed_in: true },
]

test "no press in a tab that slept undoes a newer game, and the tab then shows that game" {
  set_time_limit(300s)
  (steps, newer) = (presses[each(0..presses.size)], newer_games[each(0..newer_games.size)])
  tab = open_porch()
  tab.type("Orange", "4")
  for control in steps[..steps.size - 1] { tab.click(control) }
  save_unheard(tab, :porch, newer)
  tab.click(steps[steps.size - 1])
  look_at(tab, :porch)
  expect saved_by(tab, :porch).current?.replay(:porch) == newer.replay(:porch)

  shown = tab.texts(css(".ledger, .sorting, .nave"))
  tab.reload()
  expect tab.texts(css(".ledger, .sorting, .nave")) == shown
}

// ## Tabs that save at the same moment

fn game_and_stars(tab: BrowserTab) -> (List<Text>, Int) {
  (tab.texts(css(".case, .lantern, .sorting")), stars_here(tab))
}

type Move = open_link | light_lamp | mark_pane | hand_in | start_over

fn make_move(tab: BrowserTab, place: Place, move: Move) {
  if move != :open_link { look_at(tab, place) }
  match move {
    :open_link => {
      tab.visit("/?{Link { place, seed: 4 }.query()}")
      tab.click("Open the link")
    }
    :light_lamp => {
      tab.type(css(".shutter:nth-child(1 of :not(.jammed)) input"), "4")
      tab.click("Light the lamp")
    }
    :mark_pane => tab.click(css("[aria-label^='Gold 1,']"))
    :hand_in => tab.click("Hand it in")
    :start_over => for control in ["Start over", "Deal new glass"] { tab.click(control) }
  }
}

// A browser has no lock. So at worst, each tab starts from the same storage and sees none of the
// others' writes, and the last write to each key wins.
test "tabs that play in all five windows at once keep all of their games and stars" {
  set_time_limit(300s)
  turn = each(0..Move.all.size)
  tab = open_porch()

  // Handing in any of these wins three stars.
  begun = Place.all.map(place => (place, SavedGame { seed: 3, marks: true_marks(place, 3) }))
  if each(true, false) {
    games = begun.map(((place, game)) => "[\"{place.name}\",{json.encode(game)}]").join(",")
    reload_with_old_save(tab, `{"place":"west_front","notes":[GAMES]}`.replace("GAMES", games))
  } else {
    for (place, game) in begun { save_elsewhere(tab, place, game) }
    look_at(tab, :west_front)
  }

  before = everything_stored(tab)
  var after = copy before, shown = List<(List<Text>, Int)>()

  // Each tab opens at the Great Rose, so the others pass through it after it has been played.
  for place in Place.all.reversed() {
    reload_with(tab, before)
    make_move(tab, place, Move.all[(Int(place) + turn) % Move.all.size])
    shown.insert(0, game_and_stars(tab))
    for key, text in everything_stored(tab) {
      if before.get(key) != some(text) { after[key] = text }
    }
  }

  reload_with(tab, after)
  for i, place in Place.all {
    look_at(tab, place)
    expect game_and_stars(tab) == shown[i]
  }
}
