// Where things are in the picture: the window on the wall, and its patches of light on the floor.
import ./commissions { Commission }
import ./tracery { Petal, Point, rose_petals }

pub const width = 600.0
pub const height = 720.0
pub const floor_line = 376.0
pub const window_center = Point { x: 300.0, y: 184.0 }
pub const window_radius = 146.0
pub const pool_center = Point { x: 300.0, y: 526.0 }

// The patches are in the order of their panes. The eyes are carvings around the rim.
pub data Stage { panes: List<Petal>, patches: List<Petal>, eyes: List<Point> }

pub fn Stage.of(commission: Commission) -> Stage {
  petals = rose_petals(commission.style, commission.rings.size, commission.panes_per_ring)
  Stage {
    panes: petals.map(petal => petal.moved(on_wall)),
    patches: petals.map(petal => petal.moved(on_floor)),
    eyes: petals.last_items(commission.panes_per_ring).map(petal => on_wall(beside(petal))),
  }
}

// The point near the rim that's straight out from where a petal meets its neighbor.
fn beside(petal: Petal) -> Point {
  corner = petal.outline[0]
  corner * (0.955 / corner.x.hypot(corner.y))
}

fn on_wall(point: Point) -> Point { window_center + point * window_radius }

// Light from the top of the window lands furthest from the wall, where it's nearest to us.
fn on_floor(point: Point) -> Point {
  nearness = 1.0 / (1.0 + 0.14 * point.y)
  pool_center + Point { x: 268.0 * point.x, y: -150.0 * point.y } * nearness
}

// The pane at a point of the picture, or the one whose patch is there.
pub fn Stage.pane_at(self, point: Point) -> Int? {
  shapes = if point.y < floor_line { @panes } else { @patches }
  shapes.find_where(shape => shape.contains(point))
}

// The panes that a straight stroke passes over, on the wall or on the floor.
pub fn Stage.panes_along(self, from: Point, to: Point) -> Set<Int> {
  // This looks at about every pixel, or at 1,000 points if the stroke ends far outside the picture.
  steps = (to.x - from.x).hypot(to.y - from.y).to_int_clamped(1, 1000)
  points = List.filled_by(steps + 1, step => from + (to - from) * (F64(step) / F64(steps)))
  Set.of(points.filter_map(point => @pane_at(point)))
}
