import test_tabs { open_tab }
import ./glass { Hue }
import ./helpers { patch_color }

with test_tabs

test "by day, every patch in a ring is the same color" {
  tab = open_tab("/")
  for pane in 0..18 {
    expect patch_color(tab, :porch, pane) == [Hue.gold, Hue.ruby, Hue.cobalt][pane / 6].by_day()
  }
}
