// The marks, as they're drawn on the canvas and in the page.
import browser
import ./judging { Mark }
import ./pen { Pen, around, fill, stroke, trace_circle, trace_shape }
import ./tracery { Point }

const origin = Point { x: 0.0, y: 0.0 }

// A mark's corners, within about 1 of the origin.
fn outline(mark: Mark) -> List<Point> {
  match mark {
    :circle => corners(24, [0.78])
    :triangle => corners(3, [1.0])
    :square => corners(4, [0.92], first: 0.125)
    :star => corners(10, [1.08, 0.46])
    :cross => corners(4, [1.0]).flat_map(arm => {
      side = Point { x: -arm.y, y: arm.x } * 0.28
      [arm * 0.28 - side, arm * 0.92 - side, arm * 0.92 + side]
    })
  }
}

// Goes around a circle in even steps, and takes the radii in turn.
fn corners(count: Size, radii: [F64], first: F64 = 0.0) -> List<Point> {
  List.filled_by(count, i => around(origin, radii[i % radii.size], first + F64(i) / F64(count)))
}

// A mark is white on a dark disk, so that it shows on any color. One that's been corrected is red,
// and has a rim for those who can't tell.
pub fn draw_badge(pen: Pen, mark: Mark, center: Point, radius: F64, is_corrected: Bool = false) {
  trace_circle(pen, center, if is_corrected { radius + 2.0 } else { radius })
  fill(pen, if is_corrected { "#d0121c" } else { "#120f15" })
  if is_corrected { stroke(pen, "#ffffff", 1.5) }
  trace_shape(pen, outline(mark).map(corner => center + corner * (radius * 0.68)))
  fill(pen, "#ffffff")
}

pub view MarkIcon(mark: Mark) {
  points = outline(mark).map(corner => "{corner.x.to_fixed(2)},{corner.y.to_fixed(2)}").join(" ")

  <svg class="mark" viewBox="-1.1 -1.1 2.2 2.2" aria-hidden="true"><polygon points={points}/></svg>
}
