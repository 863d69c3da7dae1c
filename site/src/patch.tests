import test_tabs { css }
import ./helpers { open_window }

test "a reading is in black on a vivid green, and in white on a dark one" with test_tabs {
  tab = open_window(:west_front, 6)
  for control in ["Mark the rest", "Hand it in", "Key lamp 1"] { tab.click(control) }
  expect tab.texts(css(".patch.pale")) == ["5", "5", "7", "4"]
  expect tab.texts(css(".patch:not(.pale)")) == ["2"]
}
