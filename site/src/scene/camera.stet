// Where each part of the land appears on the screen. The camera looks along the ship from the aft
// wall, and the land can be unrolled by degrees into a flat map.
import math { tau }

import ../rules/ring { Plot }

const circumference = F64(ring.columns)
pub const length = F64(ring.rows)

// Distances in the ship are in plots.
pub const radius = circumference / tau
pub const hull_thickness = 0.3

// Each row looks smaller than the one before by the same factor. True perspective would squash the
// far rows until they were hard to click.
const shrink_per_plot = 0.125

// The eye is above the axis, to show more of the floor.
const eye_height = 1.22 * radius

pub data Point { x: F64, y: F64 }

pub fn Point.distance_to(self, other: Point) -> F64 { (@x - other.x).hypot(@y - other.y) }

pub data Camera {
  width: F64,
  height: F64,
  // The place round the ring that's underfoot. The middle of the first column is 0.
  turn: F64 = 0.0,
  // 0 for the cylinder, and 1 for the map.
  flatness: F64 = 0.0,
}

pub fn mix(from: F64, to: F64, share: F64) -> F64 { from + (to - from) * share }

// The same distance round the ring, taken the short way.
pub fn short_way(around: F64) -> F64 {
  (around + circumference / 2.0).floor_mod(circumference) - circumference / 2.0
}

// What a camera works out once for each picture.
pub type Lens {
  pub readonly camera: Camera,
  // The near edge of the floor, and how many pixels a plot is there.
  origin: Point,
  unit: F64,
  curvature: F64,
  // How much things shrink, and how far up the screen they go, with each plot of distance.
  shrink: F64,
  rise: F64,
}

pub fn Lens.new(camera: Camera) -> Lens {
  rolled_unit = min(camera.width, camera.height) / (2.0 * (radius + hull_thickness) + 0.15)

  // The map runs off both sides of the screen, unless it would then be too tall to fit.
  endless_unit = max(camera.width / (circumference - 2.0), camera.height / (length + 5.0))
  flat_unit = min(endless_unit, camera.height / (length + 1.0))
  unit = mix(rolled_unit, flat_unit, camera.flatness)
  below_middle = mix(radius, length / 2.0, camera.flatness) * unit
  Lens {
    camera,
    origin: Point { x: camera.width / 2.0, y: camera.height / 2.0 + below_middle },
    unit,
    curvature: (1.0 - camera.flatness) / radius,
    shrink: (1.0 - camera.flatness) * shrink_per_plot,
    rise: mix(eye_height * shrink_per_plot, 1.0, camera.flatness),
  }
}

// The pixels in one plot, this far from the aft wall.
pub fn Lens.scale_at(self, along: F64) -> F64 { @unit * (-along * @shrink).exp() }

// A place in the ship's space, measured from the near edge of the floor.
pub fn Lens.project(self, right: F64, up: F64, along: F64) -> Point {
  scale = @scale_at(along)
  distance = if @shrink < 0.0001 { @unit * along } else { (@unit - scale) / @shrink }
  Point { x: @origin.x + scale * right, y: @origin.y - scale * up - distance * @rise }
}

pub fn Lens.axis_at(self, along: F64) -> Point { @project(0.0, radius, along) }

// A place on the land and the directions there, in which things can be drawn as if it were level.
pub data Frame { lens: Lens, right: F64, up: F64, along: F64, cos: F64, sin: F64 }

// `offset` is how far round the ring the place is from what's underfoot.
pub fn Lens.frame(self, offset: F64, along: F64) -> Frame {
  if @curvature < 0.0001 {
    return Frame { lens: self, right: offset, up: 0.0, along, cos: 1.0, sin: 0.0 }
  }

  (cos, sin) = ((offset * @curvature).cos(), (offset * @curvature).sin())
  Frame { lens: self, right: sin / @curvature, up: (1.0 - cos) / @curvature, along, cos, sin }
}

pub fn Frame.at(self, across: F64, up: F64, back: F64) -> Point {
  @lens.project(@right + across * @cos - up * @sin, @up + across * @sin + up * @cos, @along + back)
}

pub fn Frame.scale(self) -> F64 { @lens.scale_at(@along) }

pub fn Lens.offset_of(self, around: F64) -> F64 { short_way(around - @camera.turn) }

pub fn Lens.on_land(self, offset: F64, along: F64) -> Point {
  @frame(offset, along).at(0.0, 0.0, 0.0)
}

// The middle of a plot, as distances round the ring and along the ship.
pub fn middle_of(plot: Plot) -> (F64, F64) {
  (F64(ring.column_of(plot)), F64(ring.row_of(plot)) + 0.5)
}

pub fn Lens.frame_of(self, plot: Plot) -> Frame {
  (around, along) = middle_of(plot)
  @frame(@offset_of(around), along)
}

// A plot's edge, anticlockwise from its near left corner. It follows the curve of the land.
pub fn Lens.outline(self, plot: Plot, inset: F64 = 0.0) -> List<Point> {
  (around, along) = middle_of(plot)
  (offset, half) = (@offset_of(around), 0.5 - inset)
  [
    @on_land(offset - half, along - half),
    @on_land(offset, along - half),
    @on_land(offset + half, along - half),
    @on_land(offset + half, along + half),
    @on_land(offset, along + half),
    @on_land(offset - half, along + half),
  ]
}

// Whether a shape's corners go anticlockwise on the screen, which means that we see its front.
pub fn faces_us(corners: [Point]) -> Bool {
  var area = 0.0
  for i, corner in corners {
    next = corners[(i + 1) % corners.size]
    area += corner.x * next.y - next.x * corner.y
  }

  area < 0.0
}

pub fn encloses(corners: [Point], point: Point) -> Bool {
  var is_inside = false
  for i, a in corners {
    b = corners[(i + 1) % corners.size]
    if (a.y > point.y) != (b.y > point.y)
        and point.x < a.x + (b.x - a.x) * (point.y - a.y) / (b.y - a.y) {
      is_inside = not is_inside
    }
  }

  is_inside
}

pub fn Lens.plot_under(self, point: Point) -> Plot? {
  for plot in 0..ring.plot_count {
    outline = @outline(plot)
    if faces_us(outline) and encloses(outline, point) { return plot }
  }

  none
}

// How far round the ring a pointer goes in moving between two points.
pub fn Lens.columns_swept(self, from: Point, to: Point) -> F64 {
  if @camera.flatness > 0.5 { return (to.x - from.x) / @unit }
  axis = @axis_at(length / 2.0)
  before = (from.x - axis.x).atan2(from.y - axis.y)
  after = (to.x - axis.x).atan2(to.y - axis.y)
  short_way((after - before) * radius)
}
