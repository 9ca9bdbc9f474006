// Paints one frame, from the farthest things to the nearest.
import browser

import ../rules/ring
import ../rules/voyage
import ./buildings
import ./camera { Lens }
import ./land
import ./marks { Marks }
import ./paint { Pen }
import ./scenery { Scenery }
import ./sky
import ./walkers { Figure, Walker }

pub fn draw(pen: Pen, lens: Lens, scenery: Scenery, walkers: [Walker], marks: Marks, seconds: F64) {
  pen.line_cap = :round
  pen.line_join = :round
  sky.draw_space(pen, lens, seconds)

  // The fore wall has no place on the map, so it fades as soon as the land begins to unroll.
  sky_alpha = max(1.0 - lens.camera.flatness * 6.0, 0.0)
  pen.global_alpha = sky_alpha
  sky.draw_fore_wall(pen, lens, seconds, F64(scenery.year) / F64(voyage.arrival_year))
  sky.draw_clouds(pen, lens, seconds)
  pen.global_alpha = 1.0

  land.draw_fields(pen, lens, scenery)
  land.draw_lanes(pen, lens, scenery)

  pen.global_alpha = sky_alpha
  sky.draw_haze(pen, lens)
  pen.global_alpha = 1.0
  marks.draw_on_land(pen, lens)
  figures = walkers.filter_map(walker => walker.figure_at(seconds))
  for row in reverse 0..ring.rows { draw_row(pen, lens, scenery, figures, row, seconds) }
  sky.draw_hull(pen, lens)
  if lens.camera.flatness == 1.0 { land.draw_row_numbers(pen, lens) }
  marks.draw_in_air(pen, lens)
}

// People are drawn before the row's buildings, so that they seem to go indoors.
fn draw_row(
  pen: Pen,
  lens: Lens,
  scenery: Scenery,
  figures: [Figure],
  row: ring.Row,
  seconds: F64,
) {
  for figure in figures {
    if figure.along.floor() == F64(row) { figure.draw(pen, lens, seconds) }
  }

  for structure in buildings.painted_in(scenery, row, lens) {
    buildings.draw(pen, lens.frame_of(structure.plot), structure, seconds)
  }
}
