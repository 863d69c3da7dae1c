// Small things that all of the drawings do with a canvas.
import browser
import math { tau }
import ./tracery { Point }

pub type Pen = CanvasRenderingContext2D

// A canvas has this many pixels for each unit that's drawn, which keeps it sharp on fine screens.
pub const sharpness = 2.0

// Wipes a canvas, and returns its pen.
pub fn fresh_pen(canvas: HTMLCanvasElement) -> Pen? {
  pen = try canvas.get_context("2d")
  pen.set_transform(sharpness, 0, 0, sharpness, 0, 0)
  pen.clear_rect(0, 0, canvas.width, canvas.height)
  pen.line_join = :round
  pen.line_cap = :round
  pen
}

pub fn trace_line(pen: Pen, points: [Point]) {
  pen.begin_path()
  for point in points { pen.line_to(point.x, point.y) }
}

pub fn trace_shape(pen: Pen, points: [Point]) {
  trace_line(pen, points)
  pen.close_path()
}

pub fn trace_circle(pen: Pen, center: Point, radius: F64) {
  pen.begin_path()
  pen.arc(center.x, center.y, radius, 0, tau)
}

pub fn fill(pen: Pen, color: Str) {
  pen.fill_style = color
  pen.fill()
}

pub fn stroke(pen: Pen, color: Str, width: F64) {
  pen.stroke_style = color
  pen.line_width = width
  pen.stroke()
}

// Fills the traced shape with colors that are spread evenly outward from a point.
pub fn fill_outward(pen: Pen, center: Point, radius: F64, colors: [Text]) {
  gradient = pen.create_radial_gradient(center.x, center.y, 0, center.x, center.y, radius)
  fill_with(pen, gradient, colors)
}

// Fills the traced shape with colors that are spread evenly from one point to another.
pub fn fill_along(pen: Pen, from: Point, to: Point, colors: [Text]) {
  fill_with(pen, pen.create_linear_gradient(from.x, from.y, to.x, to.y), colors)
}

fn fill_with(pen: Pen, gradient: CanvasGradient, colors: [Text]) {
  for i, color in colors {
    gradient.add_color_stop(F64(i) / F64(colors.size - 1), color)
  }

  pen.fill_style = gradient
  pen.fill()
}

// The point that's this far from the center, and this many turns clockwise from the top.
pub fn around(center: Point, radius: F64, turns: F64) -> Point {
  center + Point { x: (turns * tau).sin(), y: -(turns * tau).cos() } * radius
}
