// Routes along the ground, and the labels that float over it.
import browser

import ../rules/ring { Plot }
import ./camera { Lens, Point }
import ./paint { Pen }

pub data Route { plots: List<Plot>, minutes: Int, is_met: Bool }

// A few signs or words over a house.
pub data Bubble { plot: Plot, text: Text }

const ink = "#141b38"
const bubble_size = 11.0

// How far from a bubble's center a point still means it, in pixels. Measuring its words would take
// a pen, which pointing doesn't have, so every bubble gets about the room that "+18" takes.
const bubble_reach_across = 17.0
const bubble_reach_up = 10.0

pub table color_for(is_met: Bool) -> Literal {
  true  => "#17683a"
  false => "#c92f22"
}

// Each step is drawn from its own plot, so that a route which leaves one edge of the map comes in
// at the other.
pub fn draw_route(pen: Pen, lens: Lens, route: Route) {
  pen.begin_path()
  for i in 1..route.plots.size {
    (from, to) = (route.plots[i - 1], route.plots[i])
    (around, along) = camera.middle_of(from)
    (offset, across) = (lens.offset_of(around), F64(ring.columns_between(from, to)))
    back = F64(ring.row_of(to) - ring.row_of(from))
    step = [0.0, 0.5, 1.0].map(share => lens.on_land(offset + across * share, along + back * share))
    paint.trace_line(pen, step)
  }

  paint.stroke(pen, 7.0, "#ffffffdd")
  paint.stroke(pen, 3.5, color_for(route.is_met))
}

pub fn draw_route_time(pen: Pen, lens: Lens, route: Route) {
  end = route.plots.last() else return
  at = lens.frame_of(end).at(0.0, 0.0, -0.55)
  draw_tag(pen, "{route.minutes} min", at, 11.0, color_for(route.is_met), "#ffffff")
}

// `rise` is in pixels.
pub fn Bubble.center(self, lens: Lens, rise: F64 = 0.0) -> Point {
  frame = lens.frame_of(@plot)
  frame.at(0.0, 0.72 + (10.0 + rise) / frame.scale(), -0.2)
}

pub fn Bubble.is_under(self, lens: Lens, point: Point) -> Bool {
  center = @center(lens)
  (point.x - center.x).abs() < bubble_reach_across and (point.y - center.y).abs() < bubble_reach_up
}

// The room that a tag takes up.
pub data Extent { center: Point, width: F64, height: F64 }

pub fn extent_of(pen: Pen, text: Str, center: Point, size: F64) -> Extent {
  paint.set_font(pen, size)
  Extent { center, width: pen.measure_text(text).width + size + 2.0, height: size * 1.7 + 2.0 }
}

fn Extent.overlaps(self, other: Extent) -> Bool {
  (@center.x - other.center.x).abs() < (@width + other.width) / 2.0
    and (@center.y - other.center.y).abs() < (@height + other.height) / 2.0
}

// A bubble rises on its stalk until it's clear of the given tags.
pub fn Bubble.place(self, pen: Pen, lens: Lens, clear_of: [Extent]) -> Extent {
  var extent = extent_of(pen, @text, @center(lens), bubble_size), rise = 0.0
  while clear_of.any(other => other.overlaps(extent)) {
    rise += 3.0
    extent.center = @center(lens, rise: rise)
  }

  extent
}

// The stalks come first, so that none crosses another bubble's words.
pub fn draw_bubbles(pen: Pen, lens: Lens, bubbles: [Bubble], places: [Extent]) {
  for i, bubble in bubbles {
    roof = lens.frame_of(bubble.plot).at(0.0, 0.62, -0.2)
    paint.line(pen, [roof, places[i].center], 2.0, "#fffdf2")
  }

  for i, bubble in bubbles {
    draw_tag(pen, bubble.text, places[i].center, bubble_size, "#fffdf2", ink)
  }
}

pub fn draw_tag(pen: Pen, text: Str, at: Point, size: F64, ground: Str, color: Str) {
  paint.set_font(pen, size)
  half_length = max(pen.measure_text(text).width / 2.0 - size * 0.35, 0.1)
  ends = [Point { x: at.x - half_length, y: at.y }, Point { x: at.x + half_length, y: at.y }]
  paint.line(pen, ends, size * 1.7 + 2.0, "#141b3866")
  paint.line(pen, ends, size * 1.7, ground)
  paint.label(pen, text, at, size, color)
}
