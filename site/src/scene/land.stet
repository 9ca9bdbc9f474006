// The fields and the lanes.
import browser

import ../rules/ring { Plot, Way }
import ./camera { Lens, Point }
import ./paint { Color, Pen, hsl }
import ./scenery { Scenery }

const crops: List<Color> = [
  hsl(88.0, 42.0, 56.0),
  hsl(100.0, 38.0, 52.0),
  hsl(76.0, 46.0, 59.0),
  hsl(112.0, 33.0, 50.0),
  hsl(94.0, 42.0, 60.0),
  hsl(50.0, 62.0, 64.0),
  hsl(64.0, 48.0, 60.0),
]

const lawn = hsl(98.0, 40.0, 55.0)

pub fn draw_fields(pen: Pen, lens: Lens, scenery: Scenery) {
  for plot in reverse 0..ring.plot_count {
    outline = lens.outline(plot, inset: -0.008)
    if not camera.faces_us(outline) {
      // While the land is being unrolled, we see part of it from outside.
      paint.shape(pen, outline, "#323c61")
    } else if scenery.lots[plot] is not none {
      paint.shape(pen, outline, lawn.css())
    } else {
      crop = paint.one_of(crops, plot, 1)
      paint.shape(pen, outline, crop.css())
      draw_furrows(pen, lens, plot, crop)
    }
  }
}

fn draw_furrows(pen: Pen, lens: Lens, plot: Plot, crop: Color) {
  (around, along) = camera.middle_of(plot)
  offset = lens.offset_of(around)
  runs_along = paint.scatter(plot, 2) < 0.6
  pen.begin_path()
  for gap in [-0.3, -0.1, 0.1, 0.3] {
    furrow = [-0.4, 0.0, 0.4].map(reach => if runs_along {
      lens.on_land(offset + gap, along + reach)
    } else {
      lens.on_land(offset + reach, along + gap)
    })

    paint.trace_line(pen, furrow)
  }

  paint.stroke(pen, lens.scale_at(along) * 0.035, crop.css(lighter: -6.0))
}

// A lane reaches out to each neighbor that has something on it.
pub fn draw_lanes(pen: Pen, lens: Lens, scenery: Scenery) {
  for (half_width, color) in [(0.21, "#b79c6a"), (0.17, "#efdfb4")] {
    for plot in 0..ring.plot_count {
      if not scenery.ground.is_lane[plot] or not camera.faces_us(lens.outline(plot)) { continue }
      draw_paving(pen, lens, plot, (-half_width, half_width), (-half_width, half_width), color)
      for way in Way.all {
        next = ring.step(plot, way)
        if next == plot or scenery.lots[next] is none { continue }
        if scenery.ground.is_lane[next] {
          draw_arm(pen, lens, plot, way, half_width, 0.51, color)
        } else {
          draw_arm(pen, lens, plot, way, half_width - 0.1, 0.8, color)
        }
      }
    }
  }
}

fn draw_arm(pen: Pen, lens: Lens, plot: Plot, way: Way, half_width: F64, reach: F64, color: Str) {
  sides = (-half_width, half_width)
  match way {
    :spinward => draw_paving(pen, lens, plot, (0.0, reach), sides, color)
    :antispinward => draw_paving(pen, lens, plot, (-reach, 0.0), sides, color)
    :fore => draw_paving(pen, lens, plot, sides, (0.0, reach), color)
    :aft => draw_paving(pen, lens, plot, sides, (-reach, 0.0), color)
  }
}

// `across` and `back` are ranges, measured from the middle of the plot.
pub fn draw_paving(
  pen: Pen,
  lens: Lens,
  plot: Plot,
  across: (F64, F64),
  back: (F64, F64),
  color: Str,
) {
  (around, along) = camera.middle_of(plot)
  offset = lens.offset_of(around)
  corners = [(across.0, back.0), (across.1, back.0), (across.1, back.1), (across.0, back.1)]
  paint.shape(pen, corners.map(((x, z)) => lens.on_land(offset + x, along + z)), color)
}

// The map has room for the rows' numbers, down its left edge.
pub fn draw_row_numbers(pen: Pen, lens: Lens) {
  for row in 0..ring.rows {
    at = Point { x: 14.0, y: lens.on_land(0.0, F64(row) + 0.5).y }
    paint.disc(pen, at, 9.0, "#323c61")
    paint.label(pen, "{row + 1}", at, 11.0, "#c3cdf0")
  }
}
