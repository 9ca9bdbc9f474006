// Boxes and roofs, which stand on the land at a frame. Their fronts face the camera.
import browser

import ./camera { Frame, Point }
import ./paint { Color, Pen }
import ./shapes { Shape }

pub data Block { left: F64, right: F64, front: F64, back: F64, bottom: F64 = 0.0, top: F64 }

pub fn centered(half_width: F64, half_depth: F64, top: F64) -> Block {
  Block { left: -half_width, right: half_width, front: -half_depth, back: half_depth, top }
}

pub data Sketch {
  frame: Frame,
  // A building's shapes, in the order that they're painted.
  shapes: List<Shape> = [],
  // The corners, as (across, up), of any part that's all timbers and gaps. It isn't painted.
  openwork: List<(F64, F64)> = [],
}

pub fn Sketch.covers(self, point: Point) -> Bool { @shapes.any(shape => shape.covers(point)) }

pub fn Sketch.has_in_openwork(self, point: Point) -> Bool {
  camera.encloses(@openwork.map(((across, up)) => @frame.at(across, up, 0.0)), point)
}

pub fn Sketch.block(edit self, block: Block, color: Color) {
  Block { left, right, front, back, bottom, top } = block
  for (from, to, lighter) in [
    ((left, bottom), (left, top), -12.0),
    ((right, top), (right, bottom), -12.0),
    ((left, top), (right, top), 7.0),
  ] {
    @slope(from, to, (front, back), color.css(lighter: lighter))
  }

  @panel((left, right), (bottom, top), front, color.css())
}

// A surface that runs back along the ship from the edge between two points, which are given as
// (across, up). Going from `from` to `to`, its outside is on the left. It's left out if that faces
// away.
fn Sketch.slope(edit self, from: (F64, F64), to: (F64, F64), depth: (F64, F64), color: Str) {
  corners = [
    @frame.at(from.0, from.1, depth.0),
    @frame.at(to.0, to.1, depth.0),
    @frame.at(to.0, to.1, depth.1),
    @frame.at(from.0, from.1, depth.1),
  ]
  if camera.faces_us(corners) { @shapes.push(:polygon(corners, color)) }
}

// An upright rectangle that faces the camera, such as a wall or a door.
pub fn Sketch.panel(edit self, across: (F64, F64), up: (F64, F64), at: F64, color: Str) {
  corners = [(across.0, up.0), (across.1, up.0), (across.1, up.1), (across.0, up.1)]
  @shapes.push(:polygon(corners.map(((x, y)) => @frame.at(x, y, at)), color))
}

// A pitched roof on top of a block, with its gable toward the camera.
pub fn Sketch.roof(edit self, block: Block, ridge: F64, wall: Color, roof: Color) {
  middle = (block.left + block.right) / 2.0
  left = (block.left - 0.05, block.top - 0.04)
  peak = (middle, ridge + 0.02)
  right = (block.right + 0.05, block.top - 0.04)
  depth = (block.front, block.back + 0.04)
  gable = [(block.left, block.top - 0.01), (block.right, block.top - 0.01), (middle, ridge)]
  @slope(left, peak, depth, roof.css(lighter: 5.0))
  @slope(peak, right, depth, roof.css(lighter: -6.0))
  @shapes.push(:polygon(gable.map(((x, y)) => @frame.at(x, y, block.front)), wall.css()))
  for eave in [left, right] {
    @timber(eave, peak, block.front, roof.css(lighter: -12.0), width: 0.05)
  }
}

// A straight timber in the upright plane at `at`, between two points given as (across, up).
pub fn Sketch.timber(
  edit self,
  from: (F64, F64),
  to: (F64, F64),
  at: F64,
  color: Str,
  width: F64 = 0.042,
) {
  (start, end) = (@frame.at(from.0, from.1, at), @frame.at(to.0, to.1, at))
  @shapes.push(:line(start, end, @frame.scale() * width, color))
}

// An upright disc, whose center is given as (across, up).
pub fn Sketch.disc(edit self, center: (F64, F64), at: F64, radius: F64, color: Str) {
  @shapes.push(:disc(@frame.at(center.0, center.1, at), @frame.scale() * radius, color))
}

pub fn draw_shadow(pen: Pen, frame: Frame, half_width: F64, half_depth: F64) {
  corners = [(-1.0, -1.0), (1.0, -1.0), (1.0, 1.0), (-1.0, 1.0)].map(
    ((x, z)) => frame.at(x * half_width, 0.0, z * half_depth - 0.04)
  )
  paint.shape(pen, corners, "#1c3a1c38")
}
