// The stars outside, the hull, and the sky that the village is wrapped round.
import browser
import math { tau }

import ../rules/ring
import ./camera { Lens, Point }
import ./paint { Pen, scatter }

const night = "#0b1026"
const seconds_per_turn = 150.0

fn orbit(center: Point, distance: F64, angle: F64) -> Point {
  Point { x: center.x + distance * angle.sin(), y: center.y + distance * angle.cos() }
}

// We turn with the ship, so it's the stars that seem to go round.
fn star_angle(lens: Lens, seconds: F64) -> F64 {
  -tau * seconds / seconds_per_turn - lens.camera.turn / camera.radius
}

fn draw_stars(pen: Pen, center: Point, reach: F64, count: Int, angle: F64) {
  for star in 0..count {
    at = orbit(center, reach * scatter(star, 1).sqrt(), angle + tau * scatter(star, 2))
    size = 0.7 + 1.5 * scatter(star, 3).powi(3)
    pen.fill_style = paint.one_of(["#ffffff", "#aebfee", "#7f8fc4", "#f5dfb8"], star, 4)
    pen.fill_rect(at.x, at.y, size, size)
  }
}

pub fn draw_space(pen: Pen, lens: Lens, seconds: F64) {
  (width, height) = (lens.camera.width, lens.camera.height)
  center = Point { x: width / 2.0, y: height / 2.0 }
  reach = width.hypot(height) / 2.0 + 2.0
  paint.glow(pen, center, reach, [(0.4, "#1f2a5a"), (1.0, night)])
  draw_stars(pen, center, reach, 420, star_angle(lens, seconds))
}

// The fore wall is painted like a sky. In its middle is a window, with the ship's sun round it.
pub fn draw_fore_wall(pen: Pen, lens: Lens, seconds: F64, progress: F64) {
  center = lens.axis_at(camera.length)
  size = camera.radius * lens.scale_at(camera.length) + 1.0
  window_size = size * 0.5
  paint.glow(pen, center, size, [(0.5, "#fff6d8"), (0.66, "#a9d6f0"), (1.0, "#dff0ea")])
  paint.glow(pen, center, window_size, [(0.0, "#1f2a5a"), (1.0, night)])
  draw_stars(pen, center, window_size - 2.0, 50, star_angle(lens, seconds))
  draw_destination(pen, center, window_size, star_angle(lens, seconds), progress)
  paint.trace_circle(pen, center, window_size)
  paint.stroke(pen, size * 0.07, "#ffe9a3")
  paint.stroke(pen, size * 0.025, "#fffdf2")
}

// For most of the voyage it's only a bright star. It swells into a world in the last few decades.
fn draw_destination(pen: Pen, center: Point, window_size: F64, angle: F64, progress: F64) {
  size = window_size * (0.03 + 0.08 * progress + 0.62 * progress.powi(9))
  halo = min(size * 1.25 + window_size * 0.14, window_size)
  paint.glow(pen, center, halo, [(0.0, "#d5f4ff"), (size / halo, "#7fd0ff88"), (1.0, "#7fd0ff00")])
  if size < 6.0 { return paint.disc(pen, center, size, "#eafcff") }

  pen.save()
  paint.disc(pen, center, size, "#2f86c9")
  pen.clip()
  for patch in 0..26 {
    at = orbit(center, size * (0.25 + 0.7 * scatter(patch / 4, 5)), angle + F64(patch) * 0.26)
    color = if patch % 7 == 6 { "#ffffff99" } else { "#6fbf73" }
    paint.disc(pen, at, size * (0.08 + 0.14 * scatter(patch, 6)), color)
  }

  lit_side = orbit(center, size * 0.45, angle)
  paint.glow(pen, lit_side, size * 1.5, [
    (0.0, "#ffffff33"), (0.55, "#0b102600"), (1.0, "#0b1026dd"),
  ])
  pen.restore()
}

// The air makes the far end of the ship paler.
pub fn draw_haze(pen: Pen, lens: Lens) {
  size = camera.radius * lens.scale_at(camera.length)
  paint.glow(pen, lens.axis_at(camera.length), size * 2.0, [
    (0.24, "#fff3c400"),
    (0.27, "#fff3c488"),
    (0.38, "#e6f4f01a"),
    (0.5, "#e6f4f05c"),
    (1.0, "#e6f4f000"),
  ])
}

// Clouds ring the axis, with their flat sides toward the land.
pub fn draw_clouds(pen: Pen, lens: Lens, seconds: F64) {
  for cloud in 0..6 {
    around =
      F64(cloud) * 4.0 + 2.0 * scatter(cloud, 7) + seconds * (0.05 + 0.04 * scatter(cloud, 8))
    frame = lens.frame(lens.offset_of(around), camera.length - 0.3)
    height = 0.75 + 0.5 * scatter(cloud, 9)
    pen.begin_path()
    for (across, size) in [(-0.34, 0.13), (-0.14, 0.21), (0.12, 0.26), (0.38, 0.14)] {
      puff = frame.at(across, height + size, 0.0)
      pen.move_to(puff.x, puff.y)
      pen.arc(puff.x, puff.y, size * frame.scale(), 0, tau)
    }

    pen.fill_style = "#ffffffd9"
    pen.fill()
  }
}

// The cut edge of the hull, nearest to us, with each column's letter on it.
pub fn draw_hull(pen: Pen, lens: Lens) {
  unit = lens.scale_at(0.0)
  for column in 0..ring.columns {
    offset = lens.offset_of(F64(column))
    frames = [-0.505, -0.17, 0.17, 0.505].map(across => lens.frame(offset + across, 0.0))
    top = frames.map(frame => frame.at(0.0, 0.0, 0.0))
    soil = frames.map(frame => frame.at(0.0, -0.07, 0.0))
    bottom = frames.map(frame => frame.at(0.0, -camera.hull_thickness, 0.0))
    paint.shape(pen, top + bottom.reversed(), if column % 2 == 0 { "#39446b" } else { "#323c61" })
    paint.shape(pen, top + soil.reversed(), "#6b4a34")
    paint.line(pen, bottom, 1.5, "#7684b8")

    letter_at = lens.frame(offset, 0.0).at(0.0, -0.185, 0.0)
    paint.label(pen, "{ring.column_letter(column)}", letter_at, max(unit * 0.14, 8.0), "#c3cdf0")
  }
}
