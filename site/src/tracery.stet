// The shapes of a rose window's panes. The window is a circle of radius 1 about (0, 0).
import math { pi, tau }

pub const boss_radius = 0.13

// An edge is drawn with this many straight pieces for each pane.
const edge_pieces = 32

pub data Point { x: F64, y: F64 }
pub Point is vector

pub type Arch = rounded | pointed | straight | ogee

// `twist` is how far the rim is turned against the middle, in radians.
pub data Style { arch: Arch, twist: F64 = 0.0 }

// A petal's spine runs from its foot, through its middle, to its tip.
pub data Petal { outline: List<Point>, foot: Point, middle: Point, tip: Point }

data Rose { style: Style, ring_count: Int, per_ring: Int }

// The petals go clockwise around each ring in turn, from the innermost.
pub fn rose_petals(style: Style, ring_count: Size, per_ring: Size) -> List<Petal> {
  rose = Rose { style, ring_count, per_ring }
  List.filled_by(ring_count * per_ring, i => rose.petal(i / per_ring, i % per_ring))
}

// Positions around the rose are measured in panes. Each ring is turned half a pane from the one
// inside it, so that its petals grow from between that ring's.
fn Rose.petal(self, ring: Int, place: Int) -> Petal {
  center = F64(place) + F64(ring) / 2.0
  var outline = List<Point>()
  for piece in 0..=edge_pieces {
    position = center - 0.5 + F64(piece) / F64(edge_pieces)
    outline.push(@point(position, @outer_radius(ring, position)))
  }

  for piece in 0..=edge_pieces {
    position = center + 0.5 - F64(piece) / F64(edge_pieces)
    outline.push(@point(position, @outer_radius(ring - 1, position)))
  }

  (foot, tip) = (@outer_radius(ring - 1, center), @outer_radius(ring, center))
  Petal {
    outline,
    foot: @point(center, foot),
    middle: @point(center, foot + 0.54 * (tip - foot)),
    tip: @point(center, tip),
  }
}

// Ring -1 is the stone boss in the middle.
fn Rose.outer_radius(self, ring: Int, position: F64) -> F64 {
  if ring < 0 { return boss_radius }
  (inner_tip, tip) = (@tip_radius(ring - 1), @tip_radius(ring))
  off_center = (2.0 * (position - F64(ring) / 2.0 + 0.5).floor_mod(1.0) - 1.0).abs()
  rise = (tip - inner_tip) * if ring == 0 { 0.4 } else { 0.72 }
  tip - rise * (1.0 - @style.arch.height(off_center))
}

fn Rose.tip_radius(self, ring: Int) -> F64 {
  boss_radius + (1.0 - boss_radius) * (F64(ring + 1) / F64(@ring_count)).pow(0.88)
}

fn Rose.point(self, position: F64, radius: F64) -> Point {
  angle = position * tau / F64(@per_ring) + @style.twist * radius
  Point { x: radius * angle.sin(), y: -radius * angle.cos() }
}

// An arch has a height of 1 in the middle, where `off_center` is 0, and of 0 at its sides.
fn Arch.height(self, off_center: F64) -> F64 {
  match self {
    :rounded => (1.0 - off_center * off_center).sqrt()
    :pointed => ((4.0 - (1.0 + off_center).powi(2)) / 3.0).sqrt()
    :straight => 1.0 - off_center
    :ogee => 1.0 - off_center - 0.11 * (2.0 * pi * off_center).sin()
  }
}

// A point is inside if a line from it to the right crosses the outline an odd number of times.
pub fn Petal.contains(self, point: Point) -> Bool {
  var is_inside = false
  for i, a in @outline {
    b = @outline[(i + 1) % @outline.size]
    if (a.y > point.y) == (b.y > point.y) { continue }
    if point.x < a.x + (b.x - a.x) * (point.y - a.y) / (b.y - a.y) { is_inside = not is_inside }
  }

  is_inside
}

pub fn Petal.moved(self, move: fn(Point) -> Point) -> Petal {
  Petal { outline: @outline.map(move), foot: move(@foot), middle: move(@middle), tip: move(@tip) }
}
