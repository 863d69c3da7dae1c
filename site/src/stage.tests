import ./commissions { Place }

test "each pane is found at its own middle, on the wall and on the floor" (place: Place) {
  stage = Stage.of(place.commission())
  for i, pane in stage.panes {
    expect stage.pane_at(pane.middle) == i and stage.pane_at(stage.patches[i].middle) == i
  }

  for stone in [window_center, pool_center, Point { x: 5.0, y: 5.0 }] {
    expect stage.pane_at(stone) is none
  }
}

test "no two panes overlap" {
  for place in Place.all {
    panes = Stage.of(place.commission()).panes
    for x in 150..450 by 7 {
      for y in 30..340 by 7 {
        expect panes.count(pane => pane.contains(Point { x: F64(x) + 0.3, y: F64(y) + 0.3 })) <= 1
      }
    }
  }
}

test "every patch lies on the floor, inside the picture" (place: Place) {
  for patch in Stage.of(place.commission()).patches {
    expect patch.outline.all(point => 0.0 < point.x < width and floor_line < point.y < height)
  }
}
