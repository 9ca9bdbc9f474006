// What's drawn over the village to help the player.
import browser

import ../rules/ring { Plot }
import ./camera { Lens }
import ./paint { Pen }

pub data Marks { selected: Plot?, hovered: Plot? }

// These lie on the ground, so buildings hide them.
pub fn Marks.draw_on_land(self, pen: Pen, lens: Lens) {
  if @hovered is some(plot) { highlight(pen, lens, plot, "#ffffff44", "#ffffffaa") }
  if @selected is some(plot) { highlight(pen, lens, plot, "#fff3c466", "#ffffff") }
}

fn highlight(pen: Pen, lens: Lens, plot: Plot, inside: Str, edge: Str) {
  outline = lens.outline(plot, inset: 0.03)
  if not camera.faces_us(outline) { return }
  paint.shape(pen, outline, inside)
  pen.close_path()
  paint.stroke(pen, 2.5, edge)
}
