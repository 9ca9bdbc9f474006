// A few strokes that every part of the picture uses.
import browser
import math { tau }

import ./camera { Point }

pub type Pen = CanvasRenderingContext2D

// All of the picture's text goes through this port, so that a test can read it back.
pub port Lettering {
  write(pen: Pen, text: Str, at: Point)
}

pub data CanvasLettering {}

pub CanvasLettering is Lettering {
  fn write(self, pen: Pen, text: Str, at: Point) { pen.fill_text(text, at.x, at.y) }
}

pub data Color { hue: F64, saturation: F64, lightness: F64 }

pub fn hsl(hue: F64, saturation: F64, lightness: F64) -> Color {
  Color { hue, saturation, lightness }
}

pub fn Color.css(self, lighter: F64 = 0.0) -> Text {
  "hsl({@hue} {@saturation}% {@lightness + lighter}%)"
}

// A number from 0 to 1 that looks random, and is always the same for the same arguments.
pub fn scatter(index: Int, salt: Int) -> F64 {
  wave = (F64(index) * 12.9898 + F64(salt) * 78.233).sin() * 43758.5453
  wave - wave.floor()
}

pub fn one_of<T: Copy>(choices: [T], index: Int, salt: Int) -> T {
  choices[(scatter(index, salt) * F64(choices.size)).to_int_clamped(0, choices.size - 1)]
}

pub fn trace_line(pen: Pen, points: [Point]) {
  for i, point in points {
    if i == 0 { pen.move_to(point.x, point.y) } else { pen.line_to(point.x, point.y) }
  }
}

pub fn shape(pen: Pen, corners: [Point], color: Str) {
  pen.begin_path()
  trace_line(pen, corners)
  pen.fill_style = color
  pen.fill()
}

pub fn line(pen: Pen, points: [Point], width: F64, color: Str) {
  pen.begin_path()
  trace_line(pen, points)
  stroke(pen, width, color)
}

pub fn stroke(pen: Pen, width: F64, color: Str) {
  pen.line_width = width
  pen.stroke_style = color
  pen.stroke()
}

pub fn trace_circle(pen: Pen, center: Point, radius: F64) {
  pen.begin_path()
  pen.arc(center.x, center.y, radius, 0, tau)
}

pub fn disc(pen: Pen, center: Point, radius: F64, color: Str) {
  trace_circle(pen, center, radius)
  pen.fill_style = color
  pen.fill()
}

// A disc whose color changes from its center to its edge.
pub fn glow(pen: Pen, center: Point, radius: F64, stops: [(F64, Str)]) {
  gradient = pen.create_radial_gradient(center.x, center.y, 0, center.x, center.y, radius)
  for (at, color) in stops { gradient.add_color_stop(at, color) }
  trace_circle(pen, center, radius)
  pen.fill_style = gradient
  pen.fill()
}

pub fn set_font(pen: Pen, size: F64) { pen.font = "700 {size.to_fixed(1)}px system-ui, sans-serif" }

pub fn label(pen: Pen, text: Str, at: Point, size: F64, color: Str) {
  set_font(pen, size)
  pen.text_align = :center
  pen.text_baseline = :middle
  pen.fill_style = color
  Lettering.write(pen, text, Point { x: at.x, y: at.y + size * 0.05 })
}
