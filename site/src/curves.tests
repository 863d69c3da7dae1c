import test_tabs { BrowserTab, TestColor, css, role }
import ./helpers { light_lamp, open_porch, sort_porch, true_sorting }

with test_tabs

// The color of Abel Thorne's chart, in the middle of a band and at the height of a percentage.
fn thorne_at(tab: BrowserTab, band: Band, percent: F64) -> TestColor {
  scale = tab.bounding_box(css("#curve-1")).width / 300.0
  (x, y) = (37.5 * F64(Int(band)) + 18.75, 51.0 - 0.48 * percent)
  tab.color_at(css("#curve-1"), x * scale, y * scale)
}

test "the curves are hidden until the verdict, and then each workshop has its own" {
  tab = open_porch()
  sort_porch(tab, true_sorting)
  expect tab.count(css(".curves")) == 0
  tab.click("Hand it in")
  expect tab.texts(css(".curves small")) == ["4 panes", "7 panes", "7 panes"]
  expect tab.texts(css("figcaption span")) == tab.texts(css(".ledger dt"))
  expect tab.attribute(css("figure:has(#curve-0) polygon"), "points")
    == "0.65,-0.65 0.65,0.65 -0.65,0.65 -0.65,-0.65"
  tab.click(role(:tab, "Ruby"))
  expect tab.name_of(css("#curve-0"))
    == "violet 32%, blue 24%, azure 24%, green 24%, lime 24%, yellow 26%, orange 62%, red 76%"
  expect tab.name_of(css("#curve-2"))
    == "violet 44%, blue 24%, azure 0%, green 48%, lime 24%, yellow 26%, orange 38%, red 88%"
  expect tab.texts(css("#curve-1 + .percents span")).join(" ") == "32 24 24 24 24 38 38 88"
  expect tab.texts(css("#curve-1 + .percents .changed")) == ["38", "38", "88"]
}

test "a curve is drawn at its glass's height, and is lit where the lamp is" {
  tab = open_porch()
  light_lamp(tab, ["Orange"])
  sort_porch(tab, true_sorting)
  tab.click("Hand it in")
  tab.click(role(:tab, "Ruby"))

  // Thorne's ruby passes 38% of orange and 88% of red.
  expect thorne_at(tab, :orange, 38.0).b == 255 and thorne_at(tab, :red, 88.0).b == 255
  expect thorne_at(tab, :orange, 50.0).r < 20
  expect thorne_at(tab, :orange, 20.0).r > 200 and thorne_at(tab, :red, 20.0).r < 80
  tab.click(role(:tab, "Daylight"))
  expect thorne_at(tab, :red, 20.0).r > 200
}
