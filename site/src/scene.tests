import test_tabs { BrowserTab, TestColor, css, open_tab }
import ./glass { Hue }
import ./helpers {
  click_at, give_up, light_lamp, on_canvas, open_porch, overlay_at, patch_color, point_at, porch,
}
import ./tracery { Point }

with test_tabs

test "by day, every patch in a ring is the same color" {
  tab = open_tab("/")
  for pane in 0..18 {
    expect patch_color(tab, :porch, pane) == [Hue.gold, Hue.ruby, Hue.cobalt][pane / 6].by_day()
  }
}

// Each sample is off to one side, where the pane's highlight doesn't wash it out.
fn window_colors(tab: BrowserTab) -> List<TestColor> {
  porch.panes.map(pane => {
    pixel = on_canvas(tab, (pane.middle + pane.outline[8]) * 0.5)
    tab.color_at(css("#scene"), pixel.x, pixel.y)
  })
}

test "the window keeps its daylight colors under a lamp, and gives nothing away" {
  tab = open_porch()
  before = window_colors(tab)
  expect before[0].r > before[0].g > 2 * before[0].b
  expect before[6].r > 2 * before[6].g and before[12].b > 2 * before[12].r
  light_lamp(tab, [:orange])
  expect window_colors(tab) == before
}

test "each mark is drawn in its own shape" {
  tab = open_porch()
  for i, mark in ["Circle", "Triangle", "Square"] {
    tab.click(mark)
    click_at(tab, porch.patches[i].middle)
  }

  // Of the three, only the triangle is too narrow to reach up and to the left of its middle.
  near = [0, 1, 2].map(i => overlay_at(tab, porch.patches[i].middle - Point { x: 3.0, y: 3.0 }).r)
  expect near[0] > 200 and near[1] < 100 and near[2] > 200
}

test "pointing at a pane outlines its patch" {
  tab = open_porch()
  expect overlay_at(tab, porch.patches[14].outline[8]).a == 0
  point_at(tab, porch.panes[14].middle)
  expect overlay_at(tab, porch.patches[14].outline[8]).a > 0
  tab.hover(css("h1"))
  expect overlay_at(tab, porch.patches[14].outline[8]).a == 0
}

test "before the verdict and after it, a key outlines each pane in turn with its patch" {
  set_time_limit(120s)
  tab = open_porch()
  if each(true, false) { give_up(tab) }

  // An outline's tip is shared with the next ring's panes, but not with any in its own ring.
  for presses in 0..=18 {
    tab.press("n")
    (pane, neighbor) = (presses % 18, (presses + 1) % 6 + presses % 18 / 6 * 6)
    for shapes in [porch.panes, porch.patches] {
      expect overlay_at(tab, shapes[pane].tip).a > 0
        and overlay_at(tab, shapes[neighbor].tip).a == 0
    }
  }
}
