// The flat shapes that a building is made of. The same ones are painted and pointed at.
import browser

import ./camera { Point }
import ./paint { Pen }

pub type Shape =
  | polygon(corners: List<Point>, color: Text)
  | line(from: Point, to: Point, width: F64, color: Text)
  | disc(center: Point, radius: F64, color: Text)

pub fn Shape.draw(self, pen: Pen) {
  match self {
    :polygon(corners, color) => paint.shape(pen, corners, color)
    :line(from, to, width, color) => paint.line(pen, [from, to], width, color)
    :disc(center, radius, color) => paint.disc(pen, center, radius, color)
  }
}

pub fn Shape.covers(self, point: Point) -> Bool {
  match self {
    :polygon(corners, _) => camera.encloses(corners, point)
    :line(from, to, width, _) => point.distance_to(nearest_between(from, to, point)) <= width / 2.0
    :disc(center, radius, _) => point.distance_to(center) <= radius
  }
}

fn nearest_between(from: Point, to: Point, point: Point) -> Point {
  (x, y) = (to.x - from.x, to.y - from.y)
  reach = (point.x - from.x) * x + (point.y - from.y) * y
  if reach <= 0.0 { return from }
  share = min(reach / (x * x + y * y), 1.0)
  Point { x: from.x + x * share, y: from.y + y * share }
}
