import test_tabs { css, open_tab }
import ./glass { Hue }
import ./helpers { patch_color }

with test_tabs

test "by day, every patch in a ring is the same color" {
  tab = open_tab("/")
  for pane in 0..18 {
    expect patch_color(tab, :porch, pane) == [Hue.gold, Hue.ruby, Hue.cobalt][pane / 6].by_day()
  }
}

test "another window can be chosen, and is still there after a reload" {
  tab = open_tab("/")
  tab.click(css("nav button", showing: "The Great Rose"))
  tab.reload()
  expect tab.texts(css(".case h2")) == ["The Great Rose"]
  expect patch_color(tab, :west_front, 16) == Hue.emerald.by_day()
}

test "a save that can't be read starts the player at the porch" {
  tab = open_tab("/")
  tab.store(:local, "replaced-panes", `{"place": "crypt"}`)
  tab.reload()
  expect tab.texts(css(".case h2")) == ["The Porch"]
}
