import test_tabs { BrowserTab, css, open_tab }
import ./helpers { give_up, open_window, saved_by }

with test_tabs

const copied_notice = "The link was copied."

fn copy_link(tab: BrowserTab) -> Text {
  tab.set_clipboard("")
  tab.click("Copy a link")
  tab.copied() else panic("the clipboard is empty")
}

fn standing(tab: BrowserTab) -> List<Text> { tab.texts(css(".case h2, .lamps-left, .tally")) }

fn light_green_and_lime(tab: BrowserTab) {
  tab.type("Green", "4")
  tab.type("Lime", "3")
  tab.click("Light the lamp")
}

test "a link is the same before and after the verdict, and copying it changes nothing" {
  tab = open_window(:chapel, 75)
  light_green_and_lime(tab)
  tab.click(css("[aria-label^='Ruby 1,']"))
  saved = saved_by(tab)
  expect not tab.is_visible(copied_notice)
  expect copy_link(tab) == "https://page.test/?window=chapel&glass=75"
  expect tab.is_visible(copied_notice) and tab.has_text(css("[aria-live]"), copied_notice)
  expect standing(tab) == ["The Chapel", "1 left", "1 of 21 marked"] and saved_by(tab) == saved
  expect tab.address() == "/"
  give_up(tab)
  expect copy_link(tab) == "https://page.test/?window=chapel&glass=75"
}

test "a link leaves out the other parts of the sender's address" {
  tab = open_window(:west_front, 7)
  tab.visit("/?from=chat#nave")
  expect copy_link(tab) == "https://page.test/?window=great-rose&glass=7"
}

test "on a first visit, the sender keeps the glass that was sent" {
  tab = open_tab("/")
  (ledger, link) = (tab.texts(css(".ledger dd")), copy_link(tab))
  tab.reload()
  expect tab.texts(css(".ledger dd")) == ledger and copy_link(tab) == link
}

type RefusingCopier {}

RefusingCopier is Copier {
  fn write(self, _text: Str) -> Copier.write { :refused }
}

test "if the browser won't copy, a phone shows the whole link" with Copier = RefusingCopier {} {
  tab = open_window(:west_front, 999_999_999)
  tab.resize(390, 660)
  tab.click("Copy a link")
  expect not tab.is_visible(copied_notice)
  field = css("#link")
  expect tab.value(field) == "https://page.test/?window=great-rose&glass=999999999"
  expect tab.is_focused(field) and tab.is_enabled(field)
  box = tab.bounding_box(css("dialog"))
  expect 0.0 <= box.x and box.x + box.width <= 390.0 and box.y + box.height <= 660.0
  for part in ["html", "dialog", "#link"] { expect not tab.overflows_horizontally(css(part)) }
  tab.click("Back to the window")
  expect tab.count(css("dialog")) == 0 and tab.is_focused("Copy a link")
}

test "the button shares the line of the longest name, and the notice is clear of a phone's marks" {
  (width, height) = each((1280, 800), (1088, 700), (390, 660), (340, 520))
  tab = open_window(:west_front, 7)
  tab.resize(width, height)
  tab.click("Light the lamp")
  tab.click("Copy a link")
  expect tab.bounding_box(css(".case header")).height <= 30.0
  expect not tab.overflows_horizontally(css(".case"))
  expect not tab.bounding_box(css(".toast")).overlaps(tab.bounding_box(css(".palette")))
}
