// What outlasts a reload, and what happens when the browser's storage lets the page down.
import test_tabs { BrowserTab, css, open_tab, role }
import ./commissions { Place }
import ./glass { Hue }
import ./helpers {
  give_up, light_lamp, light_shown, look_at, look_away_and_back, notebook_readings, open_porch,
  open_window, patch_color, play_the_example, reload_with, reload_with_old_save, shutters,
  stars_here, status,
}
import ./light { Band, Level }

with test_tabs

// ## A reload, and a look at another window

test "another window can be chosen, and is still there after a reload" {
  tab = open_tab("/")
  look_at(tab, :west_front)
  tab.reload()
  expect tab.texts(css(".case h2")) == ["The Great Rose"]
  expect patch_color(tab, :west_front, 16) == Hue.emerald.by_day()
}

test "on a first visit, the porch keeps its glass while another window is looked at" {
  tab = open_tab("/")
  ledger = tab.texts(css(".ledger dd"))
  look_away_and_back(tab)
  expect tab.texts(css(".ledger dd")) == ledger
}

test "a half-built lamp is still there after a look at another window, and after a reload" {
  tab = open_porch()
  tab.type("Lime", "3")
  look_away_and_back(tab)
  expect tab.value("Lime") == "3"
  tab.reload()
  expect tab.value("Lime") == "3"
}

test "spent lamps don't come back with a reload, or from a visit to another window" {
  tab = open_porch()
  for band in [Band.red, :blue, :lime] { light_lamp(tab, [band]) }
  tab.reload()
  look_at(tab, :chapel)
  expect tab.texts(css(".lamps-left")) == ["2 left"]
  look_at(tab, :porch)
  tab.type("Green", "4")
  expect tab.is_disabled("Light the lamp") and tab.texts(css(".lamps-left")) == ["0 left"]
  expect tab.texts(role(:tab)) == ["Daylight", "Lamp 1", "Lamp 2", "Lamp 3"]
}

test "a reload goes back to the last lamp that was lit, and keeps the trial lamp's shutters" {
  tab = open_porch()
  light_lamp(tab, [:red])
  light_lamp(tab, [:blue])
  give_up(tab)
  tab.type("Lime", "2")
  expect light_shown(tab) == ["Trial"]
  tab.reload()
  expect light_shown(tab) == ["Lamp 2"] and shutters(tab) == "04002000"
}

type Step = shutter(Band, Level) | press(Text)

// The mark in hand and the light that's being looked at are all that this leaves out. The curves'
// readings follow that light, so it always looks at the last one.
fn work_shown(tab: BrowserTab) -> List<Text> {
  tab.click(css(".nave [role=tab]:last-of-type"))
  tab.texts(css(".case, .lantern, .sorting, .nave [role=tab]")) + [shutters(tab)]
}

// These steps use every control that changes a game, before the verdict and after it.
test "whatever the player has made outlasts another window and a reload" {
  set_time_limit(300s)
  tab = open_porch()
  steps: List<Step> = [
    :shutter(:blue, 1),
    :press("Light the lamp"),
    :press("Ruby 2, reads 2, unmarked"),
    :shutter(:red, 4),
    :press("Mark the rest"),
    :press("Hand it in"),
    :shutter(:lime, 2),
    :press("Key lamp"),
    :press("New glass"),
    :press("Start over"),
  ]

  for step in steps {
    match step {
      :shutter(band, level) => tab.type(band.label, "{level}")
      :press(control) => tab.click(control)
    }

    made = work_shown(tab)
    look_away_and_back(tab)
    expect work_shown(tab) == made
    tab.reload()
    expect work_shown(tab) == made
  }
}

// ## Storage that's full or damaged

test "the game goes on when the browser has no room to save it" {
  tab = open_porch()
  tab.set_storage_full(true)
  light_lamp(tab, [:orange])
  give_up(tab)
  expect tab.texts(css("#verdict")) == ["7 of 18 panes right"]
  expect tab.is_visible(role(:tab, "Lamp 1"))
}

test "with no room to save, a game outlasts a look at another tab and another window" {
  tab = open_porch()
  tab.set_storage_full(true)
  light_lamp(tab, [:orange])
  tab.hide()
  tab.show()
  tab.click("Mark the rest")
  look_away_and_back(tab)
  expect status(tab) == ["The Porch", "2 left", "18 of 18 marked"]
}

test "a game that there was no room for is saved once there is, from whichever window" {
  tab = open_porch()
  tab.set_storage_full(true)
  light_lamp(tab, [:orange])
  look_at(tab, :chapel)
  tab.set_storage_full(false)
  tab.click("Mark the rest")
  tab.reload()
  look_at(tab, :porch)
  expect status(tab) == ["The Porch", "2 left", "0 of 18 marked"]
}

test "in every window, a save that failed is tried again on the way to another window" {
  set_time_limit(120s)
  (place, panes) = each<(Place, Int)>(
    (:porch, 18),
    (:chapel, 21),
    (:library, 24),
    (:transept, 27),
    (:west_front, 32),
  )
  tab = open_window(place, 3)
  tab.set_storage_full(true)
  tab.click("Mark the rest")
  tab.set_storage_full(false)
  look_at(tab, place.next() else :porch)
  tab.reload()
  look_at(tab, place)
  expect status(tab)[2] == "{panes} of {panes} marked"
}

test "a save that can't be read starts the player at the porch" {
  tab = open_tab("/")
  tab.store(:local, "replaced-panes", `{"place": "crypt"}`)
  tab.reload()
  expect tab.texts(css(".case h2")) == ["The Porch"]
}

test "a window whose save can't be read starts afresh, and the others keep their games" {
  set_time_limit(120s)
  tab = play_the_example()
  tab.visit("/?window=chapel&glass=75")
  light_lamp(tab, [:green], partly: [(:lime, 3)])
  tab.visit("/?window=library&glass=5")
  light_lamp(tab, [:azure])
  expect status(tab) == ["The Library", "2 left", "0 of 24 marked"]
  tab.store(:local, "replaced-panes/library", `{`, is_heard: false)
  tab.reload()
  expect status(tab) == ["The Library", "3 left", "0 of 24 marked"]
  look_at(tab, :chapel)
  expect status(tab) == ["The Chapel", "1 left", "0 of 21 marked"]
  look_at(tab, :porch)
  expect tab.texts(css("#verdict")) == ["18 of 18 panes right"] and stars_here(tab) == 3
}

// ## What's stored, by this release and earlier ones

test "a stored game that was left comes back by its link, and is stored in the same form" {
  tab = open_porch()
  key = "replaced-panes/west_front"
  save = `{"notes":{"seed":8},"stars":2,"put_aside":[{"seed":7,"lamps":[{"levels":[2,0,0,0,4,0,0,0]}],"marks":["cross"],"draft":{"levels":[2,0,0,0,0,3,0,0]}}]}`
  reload_with(tab, Map.of([save], text => (Text(key), some(Text(text)))))
  tab.visit("/?window=great-rose&glass=7")
  expect tab.count(css("dialog")) == 0
  expect status(tab) == ["The Great Rose", "2 left", "1 of 32 marked"]
  expect tab.is_visible("Gold 1, reads 7, cross")
  expect notebook_readings(tab, "Gold") == "7, 10, 10, 7, 7, 6, 7, 5"
  expect tab.value("Yellow") == "3" and stars_here(tab) == 2

  tab.visit("/?window=great-rose&glass=8")
  tab.click("Open the link")
  expect tab.stored_keys(:local).sorted() == ["replaced-panes", key]
  expect tab.stored(:local, "replaced-panes") == `{"place":"west_front","notes":[],"best_stars":[]}`
  expect tab.stored(:local, key)
    == `{"notes":{"seed":8,"lamps":[],"marks":[],"is_handed_in":false,"draft":{"levels":[0,0,0,0,0,0,0,0]}},"stars":2,"put_aside":[{"seed":7,"lamps":[{"levels":[2,0,0,0,4,0,0,0]}],"marks":["cross"],"is_handed_in":false,"draft":{"levels":[2,0,0,0,0,3,0,0]}}]}`
}

// The marks in these saves are the true groups of the glass that the first release dealt.
test "a game that the first release saved still has the glass that its player sorted" {
  set_time_limit(120s)
  tab = open_porch()
  for (place, workshops) in [
    ("porch", "212102102101212210"),
    ("chapel", "010000221220111122011"),
    ("library", "031003222220311002213031"),
    ("transept", "301320012103113202112031022"),
    ("west_front", "12231043331200412330341011020343"),
  ] {
    names = ["circle", "triangle", "square", "star", "cross"]
    marks = workshops.bytes.map(digit => "\"{names[digit - '0']}\"").join(",")
    save = `{"place":"PLACE","notes":[["PLACE",{"seed":987654321,"marks":[MARKS]}]]}`
    reload_with_old_save(tab, save.replace("PLACE", place).replace("MARKS", marks))
    tab.click("Hand it in")
    expect tab.texts(css("#verdict")) == ["{workshops.size} of {workshops.size} panes right"]
  }
}

test "an old save's games and stars are all kept, as each window is played in turn" {
  set_time_limit(120s)
  tab = open_porch()
  reload_with_old_save(
    tab,
    `{"place":"chapel","notes":[["chapel",{"seed":75,"marks":["square"]}],["porch",{"seed":3,"lamps":[{"levels":[0,0,0,0,0,0,4,0]}]}]],"best_stars":[["porch",2],["chapel",1],["library",3]]}`,
  )
  expect status(tab) == ["The Chapel", "2 left", "1 of 21 marked"]
  tab.click("Mark the rest")
  look_at(tab, :library)
  look_at(tab, :porch)
  tab.reload()
  expect status(tab) == ["The Porch", "2 left", "0 of 18 marked"]
  look_at(tab, :chapel)
  expect status(tab) == ["The Chapel", "2 left", "21 of 21 marked"]
  expect [1, 2, 3, 4].map(at => tab.count(css("nav button:nth-child({at}) .won"))) == [2, 1, 3, 0]
}
