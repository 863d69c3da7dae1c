import test_tabs { BrowserTab, css, open_tab }
import ./helpers {
  build_lamp, click_at, give_up, light_lamp, open_porch, open_window, overlay_at, parting, porch,
  sort_panes, status, true_marks,
}
import ./judging { Mark }
import ./light { Band }
import ./tracery { Point }

with test_tabs

fn stars(tab: BrowserTab, within: Str) -> Int { tab.count(css("{within} .won")) }

test "a true sorting with a lamp to spare wins three stars, whichever marks it uses" {
  tab = open_porch()
  light_lamp(tab, [:azure, :orange])
  sort_panes(tab, :porch, true_marks(:porch, 3))
  tab.click("Hand it in")
  expect tab.texts(css("#verdict")) == ["18 of 18 panes right"] and tab.is_focused(css("#verdict"))
  expect stars(tab, ".outcome") == 3 and tab.count(css(".misplaced")) == 0
  tab.click("Next window")
  expect tab.texts(css(".case h2")) == ["The Chapel"]
  expect stars(tab, "nav button:first-child") == 3 and stars(tab, "nav") == 3
}

test "using every lamp costs the third star" {
  tab = open_porch()
  for band in [Band.red, :blue, :lime] { light_lamp(tab, [band]) }
  sort_panes(tab, :porch, true_marks(:porch, 3))
  tab.click("Hand it in")
  expect stars(tab, ".outcome") == 2 and tab.has_text(css(".remark"), "for the third star")
}

test "misplaced panes are named, and corrected in red" {
  tab = open_porch()
  var marks = true_marks(:porch, 3)
  marks[0] = :triangle
  marks[17] = :square
  sort_panes(tab, :porch, marks)
  tab.click("Hand it in")
  expect tab.texts(css("#verdict")) == ["16 of 18 panes right"] and stars(tab, ".outcome") == 1
  expect tab.texts(css(".misplaced")) == ["Corrected in red: Gold 1, Cobalt 6."]
  for pane, patch in porch.patches {
    disk = overlay_at(tab, patch.middle + Point { x: 7.5, y: 0.0 })
    expect (disk.r > 150 and disk.g < 60) == (pane is 0 | 17)
  }
}

test "a sorting can't be handed in half done, or changed afterward" {
  tab = open_porch()
  sort_panes(tab, :porch, true_marks(:porch, 3)[..17])
  expect tab.is_disabled("Hand it in")
  give_up(tab)
  click_at(tab, porch.panes[1].middle)
  tab.reload()
  expect tab.texts(css(".misplaced")) == ["Corrected in red: Cobalt 6."]
}

test "new glass starts afresh, and a worse try keeps the best stars" {
  tab = open_porch()
  light_lamp(tab, [:orange])
  sort_panes(tab, :porch, true_marks(:porch, 3))
  tab.click("Hand it in")
  ledger = tab.texts(css(".ledger dd"))
  tab.click("New glass")
  expect status(tab) == ["The Porch", "3 left", "0 of 18 marked"]
  expect tab.texts(css(".ledger dd")) != ledger
  give_up(tab)
  expect stars(tab, ".outcome") == 0 and stars(tab, "nav") == 3
}

test "starting over asks first, once there's something to lose" {
  tab = open_porch()
  tab.click("Start over")
  light_lamp(tab, [:orange])
  tab.click("Start over")
  tab.press("escape")
  expect tab.texts(css(".lamps-left")) == ["2 left"]
  tab.click("Start over")
  tab.click("Deal new glass")
  expect tab.texts(css(".lamps-left")) == ["3 left"]
}

test "the last window has no next, and its lost page turns up with the verdict" {
  tab = open_window(:west_front, 1)
  expect tab.is_visible("This page is lost.")
  give_up(tab)
  expect tab.texts(css(".outcome footer button")) == ["New glass"]
  expect not tab.is_visible("This page is lost.")
}

test "a long list of corrections is cut short" {
  tab = open_porch()
  var marks: List<Mark?> = List.filled(18, Mark.circle)
  for pane in [1, 2, 9] { marks[pane] = :square }
  sort_panes(tab, :porch, marks)
  tab.click("Hand it in")
  expect tab.texts(css(".misplaced"))
    == ["Corrected in red: Gold 6, Ruby 2, Ruby 5, Ruby 6, Cobalt 3, Cobalt 4 and 2 more."]
}

test "the verdict says that no lamp was lit, whatever is tried afterward" {
  tab = open_porch()
  build_lamp(tab, [:azure, :orange])
  expect parting(tab).is_empty()
  give_up(tab)
  expect parting(tab) == ["You lit no lamp."]
  tab.click("Key lamp")
  expect parting(tab) == ["You lit no lamp."]
}

test "the verdict says that the lamps parted every pair, even if the sorting was wrong" {
  tab = open_porch()
  light_lamp(tab, [:azure, :orange])
  give_up(tab)
  expect parting(tab) == ["Your lamps parted every pair of workshops."]
}

test "the verdict names each pair that the lit lamps didn't part, and where they read alike" {
  tab = open_porch()
  light_lamp(tab, [:blue])
  tab.type("Orange", "4")
  give_up(tab)

  // Neither restorer strayed in blue.
  expect parting(tab) == [
    "Your lamps didn't part:",
    "The first glaziers and Abel Thorne, who read alike in Gold, Ruby and Cobalt.",
    "The first glaziers and Marsh & Daughter, who read alike in Gold, Ruby and Cobalt.",
    "Abel Thorne and Marsh & Daughter, who read alike in Gold, Ruby and Cobalt.",
  ]
}
