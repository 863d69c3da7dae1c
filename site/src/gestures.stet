// What counts as a click, a drag and a tap on the picture.
//
// - A mouse or a pen makes a stroke, from when its main button goes down until it's let go. That's
//   a click if it touches only the pane where it began, and otherwise a drag. stroke.stet has what
//   each does to the marks.
// - A finger only taps. That's when it's lifted, and the browser then sends a click.
// - Neither counts if it's the second half of a double press that began outside the picture.
import browser
import ./bench
import ./stage
import ./tracery { Point }

// The pointer's events on the picture.
pub type Signal = down | move | up | click | cancel | leave

// The latest gesture. A stroke keeps how far it has got, since a quick pointer jumps over panes
// between two events.
type Gesture = nothing | stroke(reached: Point) | finger_lifted

var gesture = Gesture.nothing

pub fn hear(signal: Signal, event: PointerEvent) {
  // Otherwise the page would take this for a press elsewhere.
  if signal == :up { event.stop_propagation() }

  match (signal, event.touch) {
    // A mouse or a pen.
    (:down, false) => if event.button == 0 and not is_second_half(event) { begin_stroke(event) }
    (:move, false) => track(event)
    (:up, false) => {
      track(event, is_let_go: true)
      end_in(:nothing)
    }

    // A finger may be about to scroll, and only the browser knows if it tapped. There's no click
    // for a touch that stopped the page gliding, or had another finger anywhere on the screen.
    (:down | :move, true) => {}
    (:up, true) => end_in(if is_second_half(event) { :nothing } else { :finger_lifted })
    (:click, _) => if @gesture is :finger_lifted { tap(event) }

    (:cancel, _) => bench.end_stroke()
    (:leave, _) => bench.point_at(none)
  }
}

fn point_of(event: PointerEvent) -> Point {
  Point { x: event.x, y: event.y } * (stage.width / event.width)
}

fn pane_under(event: PointerEvent) -> Int? { bench.layout.pane_at(point_of(event)) }

fn begin_stroke(event: PointerEvent) {
  bench.begin_stroke(pane_under(event))
  @gesture = :stroke(point_of(event))
  track(event)
}

// Outlines the pane under the pointer, and carries the stroke there, unless the bench has ended it.
fn track(event: PointerEvent, is_let_go: Bool = false) {
  bench.point_at(pane_under(event))
  if @gesture is :stroke(reached) and bench.stroke is not none {
    bench.continue_stroke(bench.layout.panes_along(reached, point_of(event)), is_let_go)
    @gesture = :stroke(point_of(event))
  }
}

fn end_in(gesture: Gesture) {
  bench.end_stroke()
  @gesture = gesture
}

fn tap(event: PointerEvent) { bench.toggle(pane_under(event) else return) }

// ## Double presses
// The first half of one may close a dialog, or scroll the picture under the pointer.

// The two halves of a double click or tap are at most this far apart, in time and on the screen.
const double_press_ms = 500.0
const double_press_pixels = 30.0

data Press { x: F64, y: F64, time: F64 }

// The latest click or tap that wasn't on the picture.
var press_elsewhere: Press? = none

pub fn note_press_elsewhere(event: PointerEvent) {
  @press_elsewhere = Press { x: event.client_x, y: event.client_y, time: event.time_stamp }
}

fn is_second_half(event: PointerEvent) -> Bool {
  first = @press_elsewhere else return false
  event.time_stamp - first.time < double_press_ms
    and (event.client_x - first.x).hypot(event.client_y - first.y) < double_press_pixels
}
