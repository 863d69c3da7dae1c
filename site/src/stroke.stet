// What one press of a mouse or a pen does to the marks, from when it goes down until it's let go.
import ./game { Game }
import ./judging { Mark }

// The mark that a click leaves on a pane. A tap and a notebook's button go by this too.
pub fn mark_after_click(had: Mark?, brush: Mark?) -> Mark? {
  // It gives the mark in hand, or rubs that out if it's already there.
  claim if had == brush { result is none } else { result == brush }

  if had == brush { none } else { brush }
}

pub type Stroke {
  // The mark that was in hand at the press, or none for the eraser.
  pub readonly brush: Mark?,
  pub readonly touched: Set<Int>,
  began_on_its_mark: Bool,
  is_let_go: Bool,
}

// `pane` is none for a press on stone.
pub fn Stroke.new(game: Game, brush: Mark?, pane: Int?) -> Stroke {
  claim result.brush == brush and not result.is_let_go
  claim every other: Int { result.touched.has(other) == (pane == other) }
  claim result.began_on_its_mark == (pane is some(first) and game.marks[first] == brush)

  var stroke = Stroke { brush, touched: Set(), began_on_its_mark: false, is_let_go: false }
  if pane is some(first) {
    stroke.touched.add(first)
    stroke.began_on_its_mark = game.marks[first] == brush
  }

  stroke
}

pub fn Stroke.cross(edit self, panes: Set<Int>, is_let_go: Bool) {
  claim every pane: Int {
    @touched.has(pane) == ((old @touched).has(pane) or panes.has(pane))
  }

  claim identical(self, Stroke { ..old self, touched: @touched, is_let_go })

  @touched.add_all(panes)
  @is_let_go = is_let_go
}

// The game as the stroke leaves it, so far. Rubbing out waits for the release, since until then a
// click may still become a drag.
pub fn Stroke.applied_to(self, game: Game) -> Game {
  require every pane in @touched { 0 <= pane < game.marks.size }

  // Only the marks on the panes that it touched can change, and only before the verdict.
  claim result.puzzle == game.puzzle and result.lamps == game.lamps
  claim result.is_handed_in == game.is_handed_in
  claim if game.is_handed_in { result.marks == game.marks }
  claim every pane, mark in result.marks { @touched.has(pane) or mark == game.marks[pane] }

  // A drag leaves its mark on all of its panes, whatever they had.
  claim if not game.is_handed_in {
    every pane in @touched {
      every other in @touched { other == pane or result.marks[pane] == @brush }
    }
  }

  // So does anything else, except a finished click on a pane that already had that mark.
  spec is_second_click = @is_let_go and @began_on_its_mark and @touched.size == 1
  claim if not game.is_handed_in {
    every pane in @touched {
      result.marks[pane]
        == if is_second_click and game.marks[pane] == @brush { none } else { @brush }
    }
  }

  // Only the eraser can leave a pane bare that had some other mark.
  claim every pane, mark in game.marks {
    @brush is none or mark is none or mark == @brush or result.marks[pane] is not none
  }

  rubs_out = @is_let_go and @began_on_its_mark and @touched.size == 1
  var marked = copy game
  for pane in @touched {
    marked.mark(pane, if rubs_out { mark_after_click(game.marks[pane], @brush) } else { @brush })
  }

  marked
}
