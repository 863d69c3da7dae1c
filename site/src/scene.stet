// The picture of the window and the floor, on which the player marks panes. The marks have a canvas
// of their own, so that following the pointer doesn't mean painting the whole church again.
import browser
import ./badges { draw_badge }
import ./bench
import ./church { Church }
import ./color { glow_color }
import ./judging { Mark }
import ./painting { Picture }
import ./pen { Pen, fresh_pen, sharpness, stroke, trace_shape }
import ./stage { Stage }
import ./tracery { Point }

// How far the stroke has got, since a quick pointer jumps over panes between two events.
var stroke_end = Point { x: 0.0, y: 0.0 }

// The two halves of a double click or tap are at most this far apart, in time and on the screen.
const double_press_ms = 500.0
const double_press_pixels = 30.0

data Press { x: F64, y: F64, time: F64 }

// The latest click or tap that wasn't on the picture.
var press_elsewhere: Press? = none

// Whether the latest press on the picture was a finger's, and no second half of a double press.
var may_be_tap = false

live layout = Stage.of(bench.commission)

live picture = Picture {
  by_day: bench.by_day,
  floor: bench.floor,
  glow: glow_color(bench.shown_lamp),
}

fn point_of(event: PointerEvent) -> Point {
  Point { x: event.x, y: event.y } * (stage.width / event.width)
}

fn pane_under(event: PointerEvent) -> Int? { @layout.pane_at(point_of(event)) }

pub fn note_press_elsewhere(event: PointerEvent) {
  @press_elsewhere = Press { x: event.client_x, y: event.client_y, time: event.time_stamp }
}

// The first half of a double press may close a dialog, or scroll the picture under the pointer.
fn is_second_half(event: PointerEvent) -> Bool {
  first = @press_elsewhere else return false
  event.time_stamp - first.time < double_press_ms
    and (event.client_x - first.x).hypot(event.client_y - first.y) < double_press_pixels
}

// A finger may be about to scroll the page, so it marks nothing until it has tapped.
fn press(event: PointerEvent) {
  if event.touch or event.button != 0 or is_second_half(event) { return }
  bench.begin_stroke(pane_under(event))
  @stroke_end = point_of(event)
  follow(event)
}

fn follow(event: PointerEvent, is_let_go: Bool = false) {
  if event.touch { return }
  bench.point_at(pane_under(event))
  if bench.stroke is none { return }
  bench.continue_stroke(@layout.panes_along(@stroke_end, point_of(event)), is_let_go)
  @stroke_end = point_of(event)
}

fn release(event: PointerEvent) {
  // Otherwise the page would take this for a press elsewhere.
  event.stop_propagation()
  follow(event, is_let_go: true)
  bench.end_stroke()
  @may_be_tap = event.touch and not is_second_half(event)
}

// Only the browser knows if a touch was a tap. It sends no click for one that stopped the page
// gliding, or had another finger anywhere on the screen.
fn tap(event: PointerEvent) {
  if @may_be_tap and pane_under(event) is some(pane) { bench.toggle(pane) }
}

fn draw_marks(pen: Pen) {
  if bench.pointed is some(pane) {
    for shape in [@layout.panes[pane], @layout.patches[pane]] {
      trace_shape(pen, shape.outline)
      stroke(pen, "#ffffff", 2.2)
    }
  }

  for pane, marked in bench.game.marks {
    mark = true_mark(pane) else marked else continue
    draw_badge(pen, mark, @layout.panes[pane].middle, 8.5, is_corrected: marked != mark)
    draw_badge(pen, mark, @layout.patches[pane].middle, 9.5, is_corrected: marked != mark)
  }
}

// This is none until there's a verdict.
fn true_mark(pane: Int) -> Mark? {
  (try bench.verdict).workshop_marks[bench.game.puzzle.panes[pane].workshop]
}

pub view Scene() {
  task redraw_marks {
    restart on bench.game, bench.pointed

    await next_draw()
    draw_marks(fresh_pen(document.element("canvas#marks")) else return)
  }

  <div class="scene">
    <Church
      layout={@layout}
      picture={@picture}
      label="The window by day, and the patches on the floor under {bench.source.label()}"
    />
    <canvas
      id="marks"
      width={stage.width * sharpness}
      height={stage.height * sharpness}
      role="presentation"
      aria-hidden="true"
      class.on-pane={bench.pointed is not none and bench.verdict is none}
      on.pointerdown={press(event)}
      on.pointermove={follow(event)}
      on.pointerup={release(event)}
      on.click={tap(event)}
      on.pointercancel={bench.end_stroke()}
      on.lostpointercapture={bench.end_stroke()}
      on.pointerleave={bench.point_at(none)}
    ></canvas>
    <p class="caption of-window" aria-hidden="true">"The window" <b>"Daylight"</b></p>
    <p class="caption of-floor" aria-hidden="true">"The floor" <b>{bench.source.label()}</b></p>
  </div>
}
