// Draws the window as it looks by day, and the light that falls through it.
import browser
import math { tau }
import random
import ./color { Color }
import ./masonry
import ./pen { Pen, fill, fill_along, fill_outward, stroke, trace_circle, trace_line, trace_shape }
import ./stage { Stage, pool_center, window_center, window_radius }
import ./tracery { Petal, Point }

// A picture has colors and no workshops, so it can't give away more than the light does.
pub data Picture { by_day: List<Color>, floor: List<Color>, glow: Color }

pub fn paint(pen: Pen, stage: Stage, picture: Picture) {
  masonry.draw_wall(pen)
  masonry.draw_floor(pen)
  masonry.draw_joints(pen, "#00000070")
  masonry.draw_gloom(pen)
  draw_spill(pen, picture.glow)
  masonry.draw_frame(pen)
  draw_shafts(pen, stage, picture)
  for eye in stage.eyes { masonry.draw_eye(pen, eye) }
  draw_window(pen, stage.panes, picture.by_day)
  draw_patches(pen, stage.patches, picture.floor)
  masonry.draw_joints(pen, "#00000030")
  masonry.draw_grain(pen)
}

// Some of the lamp's light spills onto the stone.
fn draw_spill(pen: Pen, glow: Color) {
  for (center, radius) in [(window_center, 2.0 * window_radius), (pool_center, 340.0)] {
    trace_circle(pen, center, radius)
    fill_outward(pen, center, radius, [glow.css(0.3), glow.css(0.12), glow.css(0.0)])
  }
}

// The shafts are drawn under the glass and the patches, so that they don't tint either.
fn draw_shafts(pen: Pen, stage: Stage, picture: Picture) {
  pen.global_composite_operation = :lighter
  for i, pane in stage.panes {
    (from, to) = (pane.middle, stage.patches[i].middle)
    for spread in [4.0, 11.0, 19.0, 28.0] {
      side = Point { x: spread, y: 0.0 }
      trace_shape(pen, [from - side, from + side, to + side * 2.0, to - side * 2.0])
      fill_along(pen, from, to, [picture.floor[i].css(0.026), picture.floor[i].css(0.01)])
    }
  }

  draw_dust(pen, picture.glow)
  pen.global_composite_operation = :source_over
}

fn draw_dust(pen: Pen, glow: Color) {
  var rng = random.new(2)
  for _ in 0..110 {
    along = 0.2 + 0.7 * rng.float()
    across = Point { x: (2.0 * rng.float() - 1.0) * (140.0 + 130.0 * along), y: 0.0 }
    trace_circle(
      pen,
      window_center + (pool_center - window_center) * along + across,
      0.4 + 0.7 * rng.float(),
    )
    fill(pen, glow.css(0.15 + 0.4 * rng.float()))
  }
}

fn draw_window(pen: Pen, panes: [Petal], colors: [Color]) {
  for i, pane in panes {
    trace_shape(pen, pane.outline)
    fill(pen, colors[i].css())
    fill_outward(pen, pane.middle, 50.0, ["#fff8e050", "#ffffff00", "#00000080"])
    draw_veins(pen, pane)
  }

  for (color, width) in [("#120f15", 6.0), ("#564c5b", 1.8)] {
    for pane in panes {
      trace_shape(pen, pane.outline)
      stroke(pen, color, width)
    }
  }

  masonry.draw_boss(pen)
}

// Each pane is painted like a leaf.
fn draw_veins(pen: Pen, pane: Petal) {
  trace_line(pen, [pane.foot, pane.middle, pane.tip])
  stroke(pen, "#1a0c0a48", 1.0)
  for (along, edge) in [(0.25, 1), (0.65, 5), (1.05, 10)] {
    fork = pane.foot + (pane.middle - pane.foot) * along
    (left, right) = (pane.outline[edge], pane.outline[pane.outline.size / 2 - 1 - edge])
    trace_line(pen, [fork + (left - fork) * 0.7, fork, fork + (right - fork) * 0.7])
    stroke(pen, "#1a0c0a38", 0.9)
  }
}

// A patch is one flat color, which is exactly the one that the rules gave. All of the halos go
// down first, so that no patch is tinted by its neighbor's.
fn draw_patches(pen: Pen, patches: [Petal], colors: [Color]) {
  fill_patches(pen, patches, colors, blur: 70.0)
  draw_tracery_shadow(pen, patches)
  fill_patches(pen, patches, colors, blur: 9.0)
  fill_patches(pen, patches, colors)
}

fn fill_patches(pen: Pen, patches: [Petal], colors: [Color], blur: F64 = 0.0) {
  pen.shadow_blur = blur
  for i, patch in patches {
    pen.shadow_color = colors[i].css()
    trace_shape(pen, inside_the_lead(patch))
    fill(pen, colors[i].css())
  }

  pen.shadow_blur = 0
}

fn draw_tracery_shadow(pen: Pen, patches: [Petal]) {
  for patch in patches {
    trace_shape(pen, patch.outline)
    fill(pen, "#0c0a0fc8")
  }

  pen.begin_path()
  pen.ellipse(pool_center.x, pool_center.y, 35, 20, 0, 0, tau)
  fill(pen, "#0c0a0fc8")
}

fn inside_the_lead(patch: Petal) -> List<Point> {
  patch.outline.map(point => {
    inward = patch.middle - point
    point + inward * (5.0 / inward.x.hypot(inward.y))
  })
}
