// The canvas, and the loop that paints it.
import browser
import icons { Icon }
import extra/gestures

import ./arrival
import ./game
import ./guides
import ./hand
import ./scene/drift { Drift, berths_of }
import ./scene/marks { Marks }
import ./scene/picture
import ./scene/scenery { scenery_in }
import ./scene/walkers { walkers_for }
import ./tools
import ./viewpoint

live recalled = arrival.year_recalled.map(year => scenery_in(game.village, year))
live walkers = walkers_for(game.village, game.households)
live berths = berths_of(game.village.stock)

fn animate(canvas: HTMLCanvasElement) {
  pen = canvas.get_context("2d") else return
  var drift = Drift(), last_frame = await Window.next_frame()
  loop {
    now = await Window.next_frame()

    // For someone who has asked for less motion, the clock stands still and every move is instant.
    is_still = Window.matches_media("(prefers-reduced-motion: reduce)")
    seconds = if is_still { 0.0 } else { now / 1000.0 }
    elapsed = if is_still { F64.infinity() } else { (now - last_frame) / 1000.0 }
    last_frame = now
    viewpoint.advance(elapsed)
    drift.advance(@berths, seconds, elapsed)
    if not prepare(canvas, pen) { continue }

    lens = viewpoint.lens()
    if @recalled is some(past) {
      picture.draw(pen, lens, past, [], Marks {}, seconds)
    } else {
      picture.draw(pen, lens, game.scenery, @walkers, guides.marks, seconds)
      drift.draw(pen, lens, @berths, seconds)
    }
  }
}

// Sizes the canvas and zooms the pen. Returns false if there's no room to draw.
fn prepare(canvas: HTMLCanvasElement, pen: CanvasRenderingContext2D) -> Bool {
  (width, height) = (F64(canvas.client_width), F64(canvas.client_height))
  if width < 1.0 or height < 1.0 { return false }
  ratio = min(window.device_pixel_ratio, 2.0)
  fit(canvas, width * ratio, height * ratio)
  viewpoint.resize(width, height)
  zoom = viewpoint.zoom
  pen.set_transform(ratio * zoom.scale, 0, 0, ratio * zoom.scale, ratio * zoom.x, ratio * zoom.y)
  true
}

// Setting a canvas's size wipes it, so that's only done when it has changed.
fn fit(canvas: HTMLCanvasElement, width: F64, height: F64) {
  (columns, rows) = (width.round().to_int_clamped(1, 8192), height.round().to_int_clamped(1, 8192))
  if canvas.width != columns { canvas.width = columns }
  if canvas.height != rows { canvas.height = rows }
}

pub view Stage() {
  <canvas
    id="land"
    role="application"
    aria-label="The village. The arrow keys move from plot to plot, and Enter uses the tool."
    tabindex="0"
    class.working={tools.held != :look}
    on.mount={await animate(element)}
    on.pointerdown={hand.press(event)}
    on.pointermove={hand.follow(event)}
    on.pointerup={hand.lift(event)}
    on.pointercancel={hand.cancel()}
    on.pointerleave={hand.leave()}
    // Otherwise a click follows each tap, and may answer a question that the tap has just opened.
    on.touchend={event.prevent_default()}
    on.wheel.prevent={viewpoint.follow_zoom(gestures.wheel(event, always_zooms: true))}
    on.keydown={hand.press_key(event)}
  ></canvas>
  <p class="caption" role="status">{hand.caption}</p>
  if guides.advice is some(advice) { <p class="advice">{advice}</p> }
  if tools.picked is not none {
    <button
      class="let-go"
      on.click={
        tools.let_go()
        Window.focus("land")
      }
    >
      "Let go"
    </button>
  }
  <div class="view-buttons">
    <button on.click={viewpoint.toggle_map()}>
      if viewpoint.is_unrolled {
        <Icon name={icons.cylinder}/><span>"Roll up"</span>
      } else {
        <Icon name={icons.map}/><span>"Unroll"</span>
      }
    </button>
    <button class="icon" aria-label="Zoom in" on.click={viewpoint.zoom_in()}>
      <Icon name={icons.zoom_in}/>
    </button>
    <button class="icon" aria-label="Zoom out" on.click={viewpoint.zoom_out()}>
      <Icon name={icons.zoom_out}/>
    </button>
  </div>
}
