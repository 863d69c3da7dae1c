import test_tabs { css }
import ./helpers { give_up, open_window }

test "a reading is in black on a vivid green, and in white on a dark one" with test_tabs {
  tab = open_window(:west_front, 6)
  give_up(tab)
  tab.click("Key lamp 1")
  expect tab.texts(css(".patch.pale")) == ["5", "5", "7", "4"]
  expect tab.texts(css(".patch:not(.pale)")) == ["2"]
}

// Relative luminance and contrast, as WCAG defines them.
fn luminance_by_wcag(color: Color) -> F64 {
  linear = [color.red, color.green, color.blue].map(channel => {
    share = F64(channel) / 255.0
    if share <= 0.04045 { share / 12.92 } else { ((share + 0.055) / 1.055).pow(2.4) }
  })

  0.2126 * linear[0] + 0.7152 * linear[1] + 0.0722 * linear[2]
}

fn contrast(one: Color, other: Color) -> F64 {
  (a, b) = (luminance_by_wcag(one), luminance_by_wcag(other))
  (max(a, b) + 0.05) / (min(a, b) + 0.05)
}

test "on any color, from black to white, a reading has a contrast of at least 4.5" {
  for red in 0..=255 by 15 {
    for green in 0..=255 by 5 {
      for blue in 0..=255 by 15 {
        color = Color { red, green, blue }
        ink = if is_pale(color) { Color {} } else { Color { red: 255, green: 255, blue: 255 } }
        expect contrast(color, ink) >= 4.5
      }
    }
  }
}
