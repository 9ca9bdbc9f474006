// Boxes and roofs, which stand on the land at a frame. Their fronts face the camera.
import browser

import ./camera { Frame }
import ./paint { Color, Pen }

pub data Block { left: F64, right: F64, front: F64, back: F64, bottom: F64 = 0.0, top: F64 }

pub fn centered(half_width: F64, half_depth: F64, top: F64) -> Block {
  Block { left: -half_width, right: half_width, front: -half_depth, back: half_depth, top }
}

pub fn draw_block(pen: Pen, frame: Frame, block: Block, color: Color) {
  Block { left, right, front, back, bottom, top } = block
  for (from, to, lighter) in [
    ((left, bottom), (left, top), -12.0),
    ((right, top), (right, bottom), -12.0),
    ((left, top), (right, top), 7.0),
  ] {
    draw_slope(pen, frame, from, to, (front, back), color.css(lighter: lighter))
  }

  draw_panel(pen, frame, (left, right), (bottom, top), front, color.css())
}

// A surface that runs back along the ship from the edge between two points, which are given as
// (across, up). Going from `from` to `to`, its outside is on the left.
pub fn draw_slope(
  pen: Pen,
  frame: Frame,
  from: (F64, F64),
  to: (F64, F64),
  depth: (F64, F64),
  color: Str,
) {
  corners = [
    frame.at(from.0, from.1, depth.0),
    frame.at(to.0, to.1, depth.0),
    frame.at(to.0, to.1, depth.1),
    frame.at(from.0, from.1, depth.1),
  ]
  paint.face(pen, corners, color)
}

// An upright rectangle that faces the camera, such as a wall or a door.
pub fn draw_panel(pen: Pen, frame: Frame, across: (F64, F64), up: (F64, F64), at: F64, color: Str) {
  corners = [(across.0, up.0), (across.1, up.0), (across.1, up.1), (across.0, up.1)]
  paint.shape(pen, corners.map(((x, y)) => frame.at(x, y, at)), color)
}

// A pitched roof on top of a block, with its gable toward the camera.
pub fn draw_roof(pen: Pen, frame: Frame, block: Block, ridge: F64, wall: Color, roof: Color) {
  middle = (block.left + block.right) / 2.0
  left = (block.left - 0.05, block.top - 0.04)
  peak = (middle, ridge + 0.02)
  right = (block.right + 0.05, block.top - 0.04)
  depth = (block.front, block.back + 0.04)
  gable = [(block.left, block.top - 0.01), (block.right, block.top - 0.01), (middle, ridge)]
  draw_slope(pen, frame, left, peak, depth, roof.css(lighter: 5.0))
  draw_slope(pen, frame, peak, right, depth, roof.css(lighter: -6.0))
  paint.shape(pen, gable.map(((x, y)) => frame.at(x, y, block.front)), wall.css())

  eaves = [left, peak, right].map(((x, y)) => frame.at(x, y, block.front))
  paint.line(pen, eaves, frame.scale() * 0.05, roof.css(lighter: -12.0))
}

// A straight timber in the upright plane at `at`, between two points given as (across, up).
pub fn draw_timber(pen: Pen, frame: Frame, from: (F64, F64), to: (F64, F64), at: F64, color: Str) {
  ends = [frame.at(from.0, from.1, at), frame.at(to.0, to.1, at)]
  paint.line(pen, ends, frame.scale() * 0.042, color)
}

pub fn draw_shadow(pen: Pen, frame: Frame, half_width: F64, half_depth: F64) {
  corners = [(-1.0, -1.0), (1.0, -1.0), (1.0, 1.0), (-1.0, 1.0)].map(
    ((x, z)) => frame.at(x * half_width, 0.0, z * half_depth - 0.04)
  )
  paint.shape(pen, corners, "#1c3a1c38")
}
