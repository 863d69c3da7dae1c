// The picture of the window and the floor, on which the player marks panes. The marks have a canvas
// of their own, so that following the pointer doesn't mean painting the whole church again.
import browser
import ./badges { draw_badge }
import ./bench
import ./church { Church }
import ./color { glow_color }
import ./gestures { hear }
import ./judging { Mark }
import ./painting { Picture }
import ./pen { Pen, fresh_pen, sharpness, stroke, trace_shape }
import ./stage

live picture = Picture {
  by_day: bench.by_day,
  floor: bench.floor,
  glow: glow_color(bench.shown_lamp),
}

fn draw_marks(pen: Pen) {
  if bench.pointed is some(pane) {
    for shape in [bench.layout.panes[pane], bench.layout.patches[pane]] {
      trace_shape(pen, shape.outline)
      stroke(pen, "#ffffff", 2.2)
    }
  }

  for pane, marked in bench.game.marks {
    mark = true_mark(pane) else marked else continue
    draw_badge(pen, mark, bench.layout.panes[pane].middle, 8.5, is_corrected: marked != mark)
    draw_badge(pen, mark, bench.layout.patches[pane].middle, 9.5, is_corrected: marked != mark)
  }
}

// This is none until there's a verdict.
fn true_mark(pane: Int) -> Mark? {
  (try bench.verdict).workshop_marks[bench.game.puzzle.panes[pane].workshop]
}

pub view Scene() {
  task redraw_marks {
    restart on bench.game, bench.pointed

    await next_draw()
    draw_marks(fresh_pen(document.element("canvas#marks")) else return)
  }

  <div class="scene">
    <Church
      layout={bench.layout}
      picture={@picture}
      label="The window by day, and the patches on the floor under {bench.source.label()}"
    />
    <canvas
      id="marks"
      width={stage.width * sharpness}
      height={stage.height * sharpness}
      role="presentation"
      aria-hidden="true"
      class.on-pane={bench.pointed is not none and bench.verdict is none}
      on.pointerdown={hear(:down, event)}
      on.pointermove={hear(:move, event)}
      on.pointerup={hear(:up, event)}
      on.click={hear(:click, event)}
      on.pointercancel={hear(:cancel, event)}
      on.lostpointercapture={hear(:cancel, event)}
      on.pointerleave={hear(:leave, event)}
    ></canvas>
    <p class="caption of-window" aria-hidden="true">"The window" <b>"Daylight"</b></p>
    <p class="caption of-floor" aria-hidden="true">"The floor" <b>{bench.source.label()}</b></p>
  </div>
}
