// The canvas, and the loop that paints it.
import browser

import ./game
import ./scene/camera { Camera, Lens }
import ./scene/picture
import ./scene/scenery

live shown = scenery.scenery_in(game.current.village, game.current.village.year)

fn animate(canvas: HTMLCanvasElement) {
  pen = canvas.get_context("2d") else return
  loop {
    now = await Window.next_frame()
    (width, height) = (F64(canvas.client_width), F64(canvas.client_height))
    if width < 1.0 or height < 1.0 { continue }
    ratio = min(window.device_pixel_ratio, 2.0)
    fit(canvas, width * ratio, height * ratio)
    pen.set_transform(ratio, 0, 0, ratio, 0, 0)
    picture.draw(pen, Lens(Camera { width, height }), @shown, now / 1000.0)
  }
}

// Setting a canvas's size wipes it, so that's only done when it has changed.
fn fit(canvas: HTMLCanvasElement, width: F64, height: F64) {
  (columns, rows) = (width.round().to_int_clamped(1, 8192), height.round().to_int_clamped(1, 8192))
  if canvas.width != columns { canvas.width = columns }
  if canvas.height != rows { canvas.height = rows }
}

pub view Stage() {
  <canvas role="img" aria-label="The village" on.mount={await animate(element)}></canvas>
}
