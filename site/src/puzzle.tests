import ./glass { original_recipe, restorers_recipes }

// The original glass, and a recipe that differs from it only in yellow, orange and red.
fn two_recipes() -> List<Recipe> {
  [original_recipe] + restorers_recipes.filter(it => it.steps == [0, 0, 0, 0, 0, 1, -2, 1])
}

fn ruby(workshop: Workshop) -> Pane { Pane { hue: :ruby, workshop } }

fn is_fair(
  take key_lamps: List<Lamp>,
  take recipes: List<Recipe> = two_recipes(),
  take panes: List<Pane> = [ruby(0), ruby(1)],
  lantern: Lantern = Lantern {},
) -> Bool {
  Puzzle.if_fair(recipes, panes, lantern, 1, key_lamps) is not none
}

test "a window is fair if a lamp shows its repairs clearly" { expect is_fair([Lamp.of([:orange])]) }

test "a lamp that shows no difference, or a faint one, isn't enough" {
  expect not is_fair([])
  expect not is_fair([daylight])
  expect not is_fair([Lamp.of([:blue])])

  // Yellow takes back most of what orange shows, and leaves 11 of the 24 that are needed.
  expect not is_fair([Lamp.of([:yellow, :orange])])
}

test "the lamp has to be one that the player can build and afford" {
  jammed = Lantern { jams: [none, none, none, none, none, none, 0, none] }
  expect not is_fair([Lamp.of([:orange])], lantern: jammed)
  expect is_fair([Lamp.of([:red])], lantern: jammed)
  expect not is_fair([Lamp.of([:blue]), Lamp.of([:orange])])
}

test "two workshops can't share a recipe" {
  expect not is_fair([Lamp.of([:orange])], recipes: [original_recipe, original_recipe])
}

test "each color needs every workshop, and no pane is from elsewhere" {
  lamps: List<Lamp> = [Lamp.of([:orange])]
  expect not is_fair(lamps, panes: [ruby(0), ruby(1), Pane { hue: :gold, workshop: 0 }])
  expect not is_fair(lamps, panes: [ruby(0), ruby(1), ruby(2)])
}

test "a key can't have a lamp that the game would refuse to light" {
  fits = [Lamp.of([:red]), darkness, daylight, Lamp { levels: [0, 0, 0, 0, 0, 0, 2, 0] }].map(
    second => {
      Puzzle.if_fair(two_recipes(), [ruby(0), ruby(1)], Lantern {}, 2, [Lamp.of([:orange]), second])
        is not none
    }
  )

  expect fits == [true, false, false, false]
}

test "the first glaziers' glass comes first" {
  expect not is_fair([Lamp.of([:orange])], recipes: two_recipes().reversed())
}
