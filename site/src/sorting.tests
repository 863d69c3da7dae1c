import test_tabs
import ./helpers { click_at, look_at, mark_counts, marked_panes, open_porch, open_window, porch }

with test_tabs

test "the rest can be marked at once, and the eraser takes marks off" {
  tab = open_porch()
  click_at(tab, porch.panes[0].middle)
  tab.click("Triangle")
  tab.click("Mark the rest")
  expect mark_counts(tab) == ["1", "17", "0"] and tab.is_disabled("Mark the rest")
  tab.click("Eraser")
  click_at(tab, porch.panes[5].middle)
  expect mark_counts(tab) == ["1", "16", "0"] and tab.is_disabled("Mark the rest")
  tab.reload()
  expect mark_counts(tab) == ["1", "16", "0"] and not marked_panes(tab).has(5)
}

test "a mark that the next window doesn't have is put down" {
  tab = open_window(:west_front, 1)
  tab.click("Cross")
  look_at(tab, :porch)
  tab.click("Mark the rest")
  expect mark_counts(tab) == ["18", "0", "0"]
}
