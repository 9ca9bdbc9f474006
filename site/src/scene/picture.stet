// Paints one frame, from the farthest things to the nearest.
import browser

import ../rules/ring
import ../rules/village { Village }
import ../rules/voyage
import ./camera { Lens }
import ./land
import ./paint { Pen }
import ./sky

pub fn draw(pen: Pen, lens: Lens, village: Village, seconds: F64) {
  pen.line_cap = :round
  pen.line_join = :round
  sky.draw_space(pen, lens, seconds)

  // The fore wall has no place on the map, so it fades as soon as the land begins to unroll.
  sky_alpha = max(1.0 - lens.camera.flatness * 6.0, 0.0)
  pen.global_alpha = sky_alpha
  sky.draw_fore_wall(pen, lens, seconds, F64(village.year) / F64(voyage.arrival_year))
  sky.draw_clouds(pen, lens, seconds)
  pen.global_alpha = 1.0

  is_built = List.filled_by(ring.plot_count, plot => village.stock.standing_on(plot) is not none)
  land.draw_fields(pen, lens, is_built)
  land.draw_lanes(pen, lens, village.ground(), is_built)

  pen.global_alpha = sky_alpha
  sky.draw_haze(pen, lens)
  pen.global_alpha = 1.0
  sky.draw_hull(pen, lens)
}
