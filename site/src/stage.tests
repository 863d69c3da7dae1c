import ./commissions { Place }

test "each pane is found at its own middle, on the wall and on the floor" (place: Place) {
  stage = Stage.of(place.commission())
  for i, pane in stage.panes {
    expect stage.pane_at(pane.middle) == i and stage.pane_at(stage.patches[i].middle) == i
  }

  for stone in [window_center, pool_center, Point { x: 5.0, y: 5.0 }] {
    expect stage.pane_at(stone) is none
  }
}

test "no two panes overlap" {
  for place in Place.all {
    panes = Stage.of(place.commission()).panes
    for x in 150..450 by 7 {
      for y in 30..340 by 7 {
        expect panes.count(pane => pane.contains(Point { x: F64(x) + 0.3, y: F64(y) + 0.3 })) <= 1
      }
    }
  }
}

test "every patch lies on the floor, inside the picture" (place: Place) {
  for patch in Stage.of(place.commission()).patches {
    expect patch.outline.all(point => 0.0 < point.x < width and floor_line < point.y < height)
  }
}

test "a stroke has the panes that it runs over, and none that's off to one side" (
  place: Place,
  from_pane: u8,
  to_pane: u8,
) {
  stage = Stage.of(place.commission())
  shapes = stage.panes + stage.patches
  (from, to) = (shapes[from_pane % shapes.size].middle, shapes[to_pane % shapes.size].middle)
  crossed = stage.panes_along(from, to)

  // A corner that's only clipped may be missed, but not a pane that holds a 40th of the stroke.
  on_the_way = List.filled_by(81, i => stage.pane_at(from + (to - from) * (F64(i) / 80.0)))
  for i in 2..on_the_way.size {
    if on_the_way[i] is some(pane) and on_the_way[i - 2..i].all(other => other == pane) {
      expect crossed.has(pane)
    }
  }

  for pane in crossed {
    expect [stage.panes[pane], stage.patches[pane]].any(shape => {
      sides = shape.outline.map(it => (it - from).x * (to - from).y - (it - from).y * (to - from).x)
      sides.any(side => side <= 0.001) and sides.any(side => side >= -0.001)
    })
  }
}
