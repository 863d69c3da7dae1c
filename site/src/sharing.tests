import test_tabs { BrowserTab, css, open_tab }
import ./commissions { Place }
import ./helpers {
  everything_stored, give_up, light_lamp, look_at, notebook_readings, open_as_newcomer,
  open_chapel_game, open_porch, open_window, reload_with_old_save, save_elsewhere, saved_by,
  shutters, sort_panes, stars_here, status, true_marks,
}
import ./light { Band, Lamp }
import ./progress { SavedGame }

with test_tabs

const copied_notice = "The link was copied."

fn copy_link(tab: BrowserTab) -> Text {
  tab.set_clipboard("")
  tab.click("Copy a link")
  tab.copied() else panic("the clipboard is empty")
}

// ## Copying a link

test "a link is the same before and after the verdict, and copying it changes nothing" {
  tab = open_window(:chapel, 75)
  light_lamp(tab, [:green], partly: [(:lime, 3)])
  tab.click(css("[aria-label^='Ruby 1,']"))
  saved = everything_stored(tab)
  expect not tab.is_visible(copied_notice)
  expect copy_link(tab) == "https://page.test/?window=chapel&glass=75"
  expect tab.is_visible(copied_notice) and tab.has_text(css("[aria-live]"), copied_notice)
  expect status(tab) == ["The Chapel", "1 left", "1 of 21 marked"]
    and everything_stored(tab) == saved
  expect tab.address() == "/"
  give_up(tab)
  expect copy_link(tab) == "https://page.test/?window=chapel&glass=75"
}

test "a link leaves out the other parts of the sender's address" {
  tab = open_window(:west_front, 7)
  tab.visit("/?from=chat#nave")
  expect copy_link(tab) == "https://page.test/?window=great-rose&glass=7"
}

test "on a first visit, the sender keeps the glass that was sent" {
  tab = open_tab("/")
  (ledger, link) = (tab.texts(css(".ledger dd")), copy_link(tab))
  tab.reload()
  expect tab.texts(css(".ledger dd")) == ledger and copy_link(tab) == link
}

type RefusingCopier {}

RefusingCopier is Copier {
  fn write(self, _text: Str) -> Copier.write { :refused }
}

test "if the browser won't copy, a phone shows the whole link" with Copier = RefusingCopier {} {
  tab = open_window(:west_front, 999_999_999)
  tab.resize(390, 660)
  tab.click("Copy a link")
  expect not tab.is_visible(copied_notice)
  field = css("#link")
  expect tab.value(field) == "https://page.test/?window=great-rose&glass=999999999"
  expect tab.is_focused(field) and tab.is_enabled(field)
  box = tab.bounding_box(css("dialog"))
  expect 0.0 <= box.x and box.x + box.width <= 390.0 and box.y + box.height <= 660.0
  for part in ["html", "dialog", "#link"] { expect not tab.overflows_horizontally(css(part)) }
  tab.click("Back to the window")
  expect tab.count(css("dialog")) == 0 and tab.is_focused("Copy a link")
}

test "the button shares the line of the longest name, and the notice is clear of a phone's marks" {
  set_time_limit(120s)
  (width, height) = each((1280, 800), (1088, 700), (390, 660), (340, 520))
  tab = open_window(:west_front, 7)
  tab.resize(width, height)
  tab.click("Light the lamp")
  tab.click("Copy a link")
  expect tab.bounding_box(css(".case header")).height <= 30.0
  expect not tab.overflows_horizontally(css(".case"))
  expect not tab.bounding_box(css(".toast")).overlaps(tab.bounding_box(css(".palette")))
}

// ## Opening a link

test "a friend gets the sender's glass and none of the play, and can win three stars" {
  set_time_limit(120s)
  sender = open_window(:chapel, 75)
  light_lamp(sender, [:green], partly: [(:lime, 3)])
  sender.click("Mark the rest")
  tab = open_as_newcomer(copy_link(sender).replace("https://page.test", ""))
  expect status(tab) == ["The Chapel", "2 left", "0 of 21 marked"]
  expect tab.texts(css(".ledger")) == sender.texts(css(".ledger"))
  for band in Band.all {
    expect tab.value(if band == :yellow { "Yellow, jammed" } else { band.label }) == "0"
  }

  light_lamp(tab, [:green], partly: [(:lime, 3)])
  expect notebook_readings(tab, "Ruby") == "1, 2, 4, 4, 2, 1, 1"
  sort_panes(tab, :chapel, true_marks(:chapel, 75))
  tab.click("Hand it in")
  tab.reload()
  expect tab.name_of(css(".outcome .rating")) == "3 of 3 stars"
  expect saved_by(tab, :chapel).stars == 3
}

test "a link opens whatever a chat program adds, with the ranges on the first screen" {
  tab = open_as_newcomer("/?window=great-rose&glass=7&from=chat")
  expect tab.value("Violet, jammed") == "2" and tab.value("Red, jammed") == "0"
  expect tab.texts(css(".ledger dd"))[4] == "This page is lost."
  light_lamp(tab, [:lime])
  expect notebook_readings(tab, "Gold") == "7, 10, 10, 7, 7, 6, 7, 5"
  tab.scroll_by(css(".shutters"), 0.0, -2000.0)
  expect tab.bounding_box(css(".masthead")).y == 0.0
  boxes = tab.bounding_boxes(css(".shutters, .ranges li"))
  expect boxes.size == 6 and boxes.all(box => 0.0 <= box.y and box.y + box.height <= 800.0)
}

test "the smallest and the largest glass both open" {
  link = "/?window=porch&glass={each(0, 999_999_999)}"
  tab = open_as_newcomer(link)
  expect not tab.is_visible(unreadable_notice) and copy_link(tab) == "https://page.test{link}"
  expect tab.address() == "/"
}

// By itself, a path that begins with two slashes would name another site.
test "a link keeps to the page's own path" {
  path = each("/index.html", "/.//")
  tab = open_as_newcomer("{path}?window=chapel&glass=75")
  expect tab.address() == path.replace("/./", "/")
  expect copy_link(tab) == "https://page.test{tab.address()}?window=chapel&glass=75"
}

test "a link opens when the browser has no room to save it" {
  tab = open_porch()
  tab.set_storage_full(true)
  tab.visit("/?window=chapel&glass=75")
  light_lamp(tab, [:green], partly: [(:lime, 3)])
  expect notebook_readings(tab, "Ruby") == "1, 2, 4, 4, 2, 1, 1"
}

const unreadable_notice = "That link can't be read."

test "a link that can't be read says so, and changes nothing" {
  set_time_limit(120s)
  tab = open_porch()
  tab.click("Mark the rest")
  look_at(tab, :chapel)
  before = everything_stored(tab)
  for query in [
    "window=crypt&glass=3",
    "window=porch",
    "glass=3",
    "window=porch&glass=-1",
    "window=porch&glass=3.5",
    "window=porch&glass=1000000000",
    "from=chat",
  ] {
    tab.visit("/?{query}")
    expect tab.is_visible(unreadable_notice) == (query != "from=chat")
    expect status(tab)[0] == "The Chapel" and everything_stored(tab) == before
  }
}

// ## A game that's in a link's way

fn saved_games(tab: BrowserTab) -> List<SavedGame?> {
  Place.all.map(place => saved_by(tab, place).current)
}

fn is_asking(tab: BrowserTab) -> Bool { tab.is_visible("Open the link's glass?") }

test "a link asks before it replaces a game that's under way, and leaves the other windows alone" {
  set_time_limit(120s)
  tab = open_window(:transept, 33)
  light_lamp(tab, [:orange])
  look_at(tab, :porch)
  tab.click("Mark the rest")
  before = saved_games(tab)
  tab.visit("/?window=transept&glass=116")
  expect is_asking(tab)
  if each(true, false) { tab.click("Cancel") } else { tab.press("escape") }
  expect status(tab) == ["The Transept", "1 left", "0 of 27 marked"]
  expect copy_link(tab).ends_with("glass=33") and saved_games(tab) == before
  tab.reload()
  expect not is_asking(tab) and status(tab)[0] == "The Transept"

  // A reload isn't an answer.
  tab.visit("/?window=transept&glass=116")
  tab.reload()
  expect saved_games(tab) == before
  tab.click("Open the link")
  expect tab.value("Lime, jammed") == "2" and status(tab)[1] == "2 left"
  expect shutters(tab) == "00002000"
  light_lamp(tab, [:red])
  expect notebook_readings(tab, "Emerald") == "5, 5, 5, 8, 8, 6, 5, 8, 5"
  look_at(tab, :porch)
  expect status(tab) == ["The Porch", "3 left", "18 of 18 marked"]
}

test "one mark is worth asking about, but a half-built lamp isn't" {
  tab = open_porch()
  tab.type("Lime", "3")
  tab.visit("/?window=porch&glass=4")
  expect not is_asking(tab) and tab.value("Lime") == "0"
  tab.click("Gold 1, unmarked")
  tab.visit("/?window=porch&glass=5")
  expect is_asking(tab)
}

test "a link replaces a finished game unasked and keeps its stars, and starting over leaves it" {
  set_time_limit(120s)
  tab = open_window(:library, 5)
  sort_panes(tab, :library, true_marks(:library, 5))
  tab.click("Hand it in")
  tab.visit("/?window=library&glass=3")
  expect not is_asking(tab) and stars_here(tab) == 3
  light_lamp(tab, [:azure, :orange])
  expect notebook_readings(tab, "Gold") == "8, 6, 3, 6, 8, 4, 3, 4"
  for control in ["Start over", "Deal new glass"] { tab.click(control) }
  seed = saved_by(tab, :library).current?.seed else panic("the library has no game")
  expect seed != 3 and copy_link(tab).ends_with("?window=library&glass={seed}")
  tab.reload()
  expect copy_link(tab).ends_with("?window=library&glass={seed}")
}

test "opening a link to the glass that I have asks nothing, and gives no lamp back" {
  tab = open_as_newcomer("/?window=chapel&glass=75")
  light_lamp(tab, [:green], partly: [(:lime, 3)])
  look_at(tab, :porch)
  tab.visit("/?window=chapel&glass=75")
  expect not is_asking(tab) and status(tab) == ["The Chapel", "1 left", "0 of 21 marked"]
  give_up(tab)
  tab.visit("/?window=chapel&glass=75")
  expect tab.is_visible(css("#verdict"))
}

test "a tab that's already open keeps its game until the link's tab has a yes" {
  first = open_porch()
  first.click("Mark the rest")
  second = open_tab("/?window=porch&glass=4")
  expect status(first)[2] == "18 of 18 marked"
  second.click("Open the link")
  expect status(first)[2] == "0 of 18 marked" and copy_link(first).ends_with("glass=4")
}

test "a yes doesn't cost the game that another tab has begun since the question" {
  set_time_limit(120s)
  tab = open_porch()
  tab.click("Mark the rest")
  tab.visit("/?window=porch&glass=4")
  newer = SavedGame { seed: 5, lamps: [Lamp.of([:red])] }
  save_elsewhere(tab, :porch, newer, is_heard: each(true, false))
  tab.click("Open the link")
  expect is_asking(tab) and saved_by(tab, :porch).current == newer
  is_agreed = each(true, false)
  tab.click(if is_agreed { "Open the link" } else { "Cancel" })
  expect not is_asking(tab) and status(tab)[1] == if is_agreed { "3 left" } else { "2 left" }
}

// ## Remembered games

test "after starting over, a link brings the old game back with its lamps still spent" {
  set_time_limit(120s)
  tab = open_chapel_game()
  light_lamp(tab, [:red])
  for control in ["Start over", "Deal new glass"] { tab.click(control) }
  tab.reload()
  tab.visit("/?window=chapel&glass=75")
  expect not is_asking(tab) and status(tab) == ["The Chapel", "0 left", "21 of 21 marked"]
  expect tab.texts(css(".palette small")) == ["0", "21", "0"]
  expect tab.texts(css("[aria-label=Ruby] .patch:nth-child(2)")).join(" ") == "1 2 4 4 2 1 1"
  expect tab.texts(css("[aria-label=Ruby] .patch:nth-child(3)")).join(" ") == "9 9 12 12 9 9 9"
  friend = open_as_newcomer("/?window=chapel&glass=75")
  expect status(friend) == ["The Chapel", "2 left", "0 of 21 marked"]
}

test "a link brings back a verdict, and a game that another link replaced" {
  set_time_limit(120s)
  tab = open_chapel_game()
  tab.click("Hand it in")
  tab.visit("/?window=chapel&glass=76")
  expect shutters(tab) == "00000000"
  light_lamp(tab, [:red])
  tab.visit("/?window=chapel&glass=75")
  expect is_asking(tab)
  tab.click("Open the link")
  expect tab.texts(css("#verdict")) == ["9 of 21 panes right"]
  expect tab.count(css(".won")) == 0 and not tab.is_visible("Hand it in")
  tab.visit("/?window=chapel&glass=76")
  expect not is_asking(tab) and status(tab) == ["The Chapel", "1 left", "0 of 21 marked"]
  expect tab.value("Red") == "4" and saved_by(tab, :chapel).current?.lamps == [Lamp.of([:red])]
  tab.visit("/?window=porch&glass=75")
  expect not is_asking(tab) and status(tab) == ["The Porch", "3 left", "0 of 18 marked"]
}

test "a verdict with no lamp, from an old save, is remembered after new glass in another tab" {
  set_time_limit(120s)
  tab = open_porch()
  marks = List.filled(18, `"circle"`).join(",")
  save = `{"notes":[["porch",{"seed":3,"marks":[MARKS],"is_handed_in":true}]]}`
  reload_with_old_save(tab, save.replace("MARKS", marks))
  open_tab("/").click("New glass")
  expect status(tab) == ["The Porch", "3 left", "0 of 18 marked"]
  tab.visit("/?window=porch&glass=3")
  expect tab.texts(css("#verdict")) == ["7 of 18 panes right"]
}

test "both questions say truly whether a link will bring the game back" {
  set_time_limit(120s)
  (has_lamp, is_by_link) = (each(true, false), each(true, false))
  tab = open_porch()
  tab.click("Mark the rest")
  if has_lamp { light_lamp(tab, [:red]) }
  if is_by_link { tab.visit("/?window=porch&glass=4") } else { tab.click("Start over") }
  expect tab.has_text(css("dialog"), "will bring back") == has_lamp
  expect tab.has_text(css("dialog"), "marks will be gone") == not has_lamp
  tab.click(if is_by_link { "Open the link" } else { "Deal new glass" })
  tab.visit("/?window=porch&glass=3")
  expect status(tab)[1..]
    == if has_lamp { ["2 left", "18 of 18 marked"] } else { ["3 left", "0 of 18 marked"] }
}
