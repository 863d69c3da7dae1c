import test_tabs { css }
import ./helpers { open_porch, open_window }

with test_tabs

test "the ledger gives each restorer's furthest bands" {
  tab = open_porch()
  expect tab.texts(css(".ledger dt"))[1] == "Abel Thorne, 1782"
  expect tab.texts(css(".ledger dd")) == [
    "The glass that the others matched.",
    "Passes less orange, and more yellow and red.",
    "Passes less azure and orange, and more green.",
  ]
}

test "a lost page says nothing about its workshop" {
  tab = open_window(:library, 1)
  pages = tab.texts(css(".ledger dd"))
  expect pages.map(page => page.starts_with("Passes")) == [false, true, true, false]
  expect pages[3] == "This page is lost."
}
