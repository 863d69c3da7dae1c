import ./meter { meter_reading }

fn recipe_with(steps: [Step; band_count]) -> Recipe {
  restorers_recipes.first_where(recipe => recipe.steps == steps) else panic("no such recipe")
}

test "there are 46 recipes, and each has something to say in the ledger" {
  expect restorers_recipes.size == 46
  for recipe in restorers_recipes {
    expect not recipe.weakest_bands().is_empty() and not recipe.strongest_bands().is_empty()
  }
}

test "a recipe that trades orange for yellow and red shows under an orange lamp" {
  recipe = recipe_with([0, 0, 0, 0, 0, 1, -2, 1])
  ruby = recipe.glass(:ruby)
  expect ruby.curve == [32, 24, 24, 24, 24, 38, 38, 88]
  expect floor_color(daylight, ruby) == Hue.ruby.by_day()

  // The original passes 62% of orange, and this passes 38%.
  orange = Lamp.of([:orange])
  expect meter_reading(orange, original_recipe.glass(:ruby)) == 7
  expect meter_reading(orange, ruby) == 4
}

test "only a recipe's furthest steps are named" {
  recipe = recipe_with([1, 0, -2, 2, -2, 2, 0, -1])
  expect recipe.weakest_bands() == [:azure, :lime]
  expect recipe.strongest_bands() == [:green, :yellow]
  expect original_recipe.weakest_bands().is_empty()
}

test "each color looks like its name" {
  (ruby, emerald, cobalt) = (Hue.ruby.by_day(), Hue.emerald.by_day(), Hue.cobalt.by_day())
  expect ruby.red > 2 * max(ruby.green, ruby.blue)
  expect emerald.green > 2 * max(emerald.red, emerald.blue)
  expect cobalt.blue > 2 * max(cobalt.red, cobalt.green)
}

test "a lamp parts two workshops as far in one color as in another" (lamp: Lamp, i: u8, j: u8) {
  (one, other) = (restorers_recipes[i % 46], restorers_recipes[j % 46])
  gaps = Hue.all.map(hue => {
    floor_color(lamp, one.glass(hue)).brightness()
      - floor_color(lamp, other.glass(hue)).brightness()
  })

  // Each of the four colors in a comparison is rounded to what a screen can show.
  for gap in gaps { expect (gap - gaps[0]).abs() <= 3 }
}

test "rounding can make two gaps differ by as much as 3" {
  lamp = Lamp { levels: [3, 3, 2, 0, 1, 0, 0, 0] }
  gaps = [Hue.ruby, Hue.emerald].map(hue => {
    floor_color(lamp, restorers_recipes[39].glass(hue)).brightness()
      - floor_color(lamp, restorers_recipes[10].glass(hue)).brightness()
  })

  expect (gaps[0] - gaps[1]).abs() == 3
}
