// Draws the stone of the church: the wall, the floor, and the frame of the window.
import browser
import math { tau }
import random
import ./pen { Pen, around, fill, fill_along, fill_outward, stroke, trace_circle, trace_line }
import ./stage { floor_line, height, width, window_center, window_radius }
import ./tracery { Point, boss_radius }

const course_height = 31.0
const block_width = 68.0

pub fn draw_wall(pen: Pen) {
  pen.fill_style = "#100e14"
  pen.fill_rect(0, 0, width, floor_line)
  var rng = random.new(1)
  for course in 0..12 {
    for block in 0..10 {
      left = (F64(block) - F64(course % 2) / 2.0 - 0.1) * block_width
      pen.fill_style = "hsl({250 + rng.below(25)} 10% {12.0 + 3.5 * rng.float()}%)"
      pen.fill_rect(
        left,
        F64(course) * course_height - 12.0,
        block_width - 1.5,
        course_height - 1.5,
      )
    }
  }

  for x in [44.0, width - 44.0] { draw_pier(pen, x) }
  pen.begin_path()
  pen.rect(0, floor_line - 18.0, width, 18)
  fill_along(pen, Point { x: 0.0, y: floor_line - 18.0 }, Point { x: 0.0, y: floor_line }, [
    "#34303c",
    "#1d1a23",
    "#15131a",
  ])
}

// A pier is a cluster of three shafts, with the thickest in front.
fn draw_pier(pen: Pen, x: F64) {
  for (offset, radius) in [(-21.0, 9.0), (21.0, 9.0), (0.0, 15.0)] {
    left = Point { x: x + offset - radius, y: 0.0 }
    pen.begin_path()
    pen.rect(left.x, 0, 2.0 * radius, floor_line)
    fill_along(pen, left, left + Point { x: 2.0 * radius, y: 0.0 }, [
      "#100e14", "#35303e", "#100e14",
    ])
  }
}

pub fn draw_floor(pen: Pen) {
  pen.begin_path()
  pen.rect(0, floor_line, width, height - floor_line)
  fill_along(pen, Point { x: 0.0, y: floor_line }, Point { x: 0.0, y: height }, [
    "#131117",
    "#1e1b22",
    "#1a171e",
  ])
}

// The joints between the flagstones run to a vanishing point behind the wall.
pub fn draw_joints(pen: Pen, color: Str) {
  for joint in -5..=4 {
    offset = F64(joint) + 0.5
    trace_line(pen, [
      Point { x: width / 2.0 + 74.0 * offset, y: floor_line },
      Point { x: width / 2.0 + 136.0 * offset, y: height },
    ])

    stroke(pen, color, 1.0)
  }

  for depth in [34.0, 76.0, 127.0, 190.0, 268.0] {
    trace_line(pen, [
      Point { x: 0.0, y: floor_line + depth },
      Point { x: width, y: floor_line + depth },
    ])
    stroke(pen, color, 1.0)
  }
}

// The flagstones are pitted, which shows where the light falls on them.
pub fn draw_grain(pen: Pen) {
  var rng = random.new(3)
  pen.fill_style = "#00000014"
  for _ in 0..2600 {
    (x, y) = (width * rng.float(), floor_line + (height - floor_line) * rng.float())
    pen.fill_rect(x, y, 1.0 + 2.5 * rng.float(), 1.0)
  }
}

// Darkens the corners, so that the eye goes to the light.
pub fn draw_gloom(pen: Pen) {
  pen.begin_path()
  pen.rect(0, 0, width, height)
  fill_outward(pen, Point { x: width / 2.0, y: 320.0 }, 500.0, [
    "#0b0a0e00", "#0b0a0e22", "#0b0a0ee0",
  ])
}

pub fn draw_frame(pen: Pen) {
  trace_circle(pen, window_center, window_radius + 23.0)
  fill(pen, "#3a3440")
  stroke(pen, "#0e0c11", 2.0)
  for joint in 0..28 {
    turns = F64(joint) / 28.0
    trace_line(pen, [window_center, around(window_center, window_radius + 22.0, turns)])
    stroke(pen, "#1d1a22", 1.2)
  }

  trace_circle(pen, window_center, window_radius + 7.0)
  fill(pen, "#262029")
  stroke(pen, "#5d5463", 2.5)
}

// The carved flower where the petals meet.
pub fn draw_boss(pen: Pen) {
  radius = boss_radius * window_radius
  trace_circle(pen, window_center, radius - 2.0)
  fill(pen, "#2c2631")
  for lobe in 0..6 {
    trace_circle(pen, around(window_center, radius * 0.46, F64(lobe) / 6.0), radius * 0.24)
    fill(pen, "#685d6c")
  }

  trace_circle(pen, window_center, radius * 0.17)
  fill(pen, "#9a8b93")
}

// A trefoil, which is carved in the stone between two of the outer petals.
pub fn draw_eye(pen: Pen, center: Point) {
  outward = center - window_center
  turns = outward.x.atan2(-outward.y) / tau
  for (color, radius) in [("#564c5b", 4.4), ("#0b090d", 3.0)] {
    for lobe in 0..3 {
      trace_circle(pen, around(center, 3.4, turns + 0.5 + F64(lobe) / 3.0), radius)
      fill(pen, color)
    }
  }
}
