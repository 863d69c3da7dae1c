import test_tabs { css, open_tab, role }
import ./helpers {
  give_up, light_lamp, light_shown, mark_in_hand, open_porch, open_window, play_the_example,
  stars_here,
}
import ./light { Band }

with test_tabs

test "the example in README.md wins three stars" {
  tab = play_the_example()
  expect tab.texts(css("#verdict")) == ["18 of 18 panes right"] and stars_here(tab) == 3
  expect tab.name_of(css(".outcome .rating")) == "3 of 3 stars"
}

test "keys pick up the window's marks, and go round the lights" {
  tab = open_porch()
  for (key, held) in [("3", "Square"), ("4", "Square"), ("e", "Eraser"), ("2", "Triangle")] {
    tab.press(key)
    expect mark_in_hand(tab) == held
  }

  light_lamp(tab, [:red])
  for shown in ["Daylight", "Lamp 1"] {
    tab.press("l")
    expect light_shown(tab) == [shown]
  }
}

test "the help opens by its button or its key, and closes again" {
  tab = open_porch()
  tab.click("How to play")
  expect tab.has_text(css("dialog"), "Study the floor.")
  expect tab.has_text(css("dialog"), "Check the forecast.")
  expect tab.has_text(css("dialog"), "Try partly raised bands")
  expect tab.has_text(css("dialog"), "The third star may take a good guess.")
  tab.click("Back to the window")
  expect tab.count(css("dialog")) == 0
  tab.press("?")
  expect tab.count(css("dialog")) == 1
  tab.press("escape")
  expect tab.count(css("dialog")) == 0
}

test "the largest window fits a phone and a tablet, before and after the verdict" {
  for width in [340, 768] {
    tab = open_window(:west_front, 6, browser: "{width}")
    tab.resize(width, 700)
    for band in [Band.red, :lime, :green] { light_lamp(tab, [band]) }

    // Lighting a lamp brings the floor into view.
    floor = tab.bounding_box(css("#scene"))
    expect 0.0 <= floor.y and floor.y + floor.height <= 700.0
    expect not tab.overflows_horizontally(css("html"))
    give_up(tab)
    expect not tab.overflows_horizontally(css("html"))
  }
}

test "clicking about at random breaks nothing" {
  set_time_limit(120s)
  open_porch().run_random_steps(150)
}
