// How the player is looking at the ship: how it's turned, how far it's unrolled, and the zoom.
import extra/gestures { Motion, Placement }

import ./rules/ring { Plot }
import ./scene/camera { Camera, Lens, Point }

const closest_zoom = 3.0
const zoom_step = 1.45
const seconds_to_unroll = 1.1

pub var is_unrolled = false
pub var zoom = Placement {}

var width = 1.0
var height = 1.0
var turn = 0.0

// Where the ship is turning to by itself.
var heading: F64? = none
var unrolling = 0.0

pub fn lens() -> Lens {
  // The unrolling starts and ends gently.
  flatness = @unrolling * @unrolling * (3.0 - 2.0 * @unrolling)
  Lens(Camera { width: @width, height: @height, turn: @turn, flatness })
}

// The point of the picture that's at this place on the canvas.
pub fn point_under(x: F64, y: F64) -> Point {
  under = @zoom.point_under(x, y)
  Point { x: under.0, y: under.1 }
}

pub fn resize(new_width: F64, new_height: F64) {
  if (new_width, new_height) == (@width, @height) { return }
  (@width, @height) = (new_width, new_height)
  keep_picture_in_frame()
}

pub fn toggle_map() {
  @is_unrolled = not @is_unrolled
  @zoom = Placement {}
}

pub fn plot_underfoot() -> Plot { ring.plot_at(@turn.round().to_int_clamped(), 0) }

pub fn turn_to(plot: Plot) {
  @heading = @turn + camera.short_way(F64(ring.column_of(plot)) - @turn)

  // If we're zoomed in on some other part of the picture, the plot would arrive out of sight.
  on_arrival = Lens(Camera { ..lens().camera, turn: F64(ring.column_of(plot)) })
  goal = on_arrival.frame_of(plot).at(0.0, 0.0, 0.0)
  @zoom.x = @width / 2.0 - goal.x * @zoom.scale
  @zoom.y = @height / 2.0 - goal.y * @zoom.scale
  keep_picture_in_frame()
}

pub fn zoom_in() { zoom_by(zoom_step) }

pub fn zoom_out() { zoom_by(1.0 / zoom_step) }

// Zooms toward the floor, since that's where `turn_to` brings things.
fn zoom_by(scale: F64) {
  follow_zoom(Motion { x: @width / 2.0, y: @height * if @is_unrolled { 0.5 } else { 0.85 }, scale })
}

pub fn follow_zoom(motion: Motion) {
  @zoom.follow(motion, min_scale: 1.0, max_scale: closest_zoom)
  keep_picture_in_frame()
}

fn keep_picture_in_frame() {
  @zoom.x = @zoom.x.clamp(@width * (1.0 - @zoom.scale), 0.0)
  @zoom.y = @zoom.y.clamp(@height * (1.0 - @zoom.scale), 0.0)
}

// One pointer turns the ship, so that the land stays under it. Two pan and zoom.
pub fn follow_drag(motion: Motion) {
  if motion.pointer_count != 1 { return follow_zoom(motion) }
  @heading = none
  from = point_under(motion.x - motion.dx, motion.y - motion.dy)
  @turn -= lens().columns_swept(from, point_under(motion.x, motion.y))
  if @is_unrolled { follow_zoom(Motion { ..motion, dx: 0.0 }) }
}

// Moves on whatever is in the middle of moving. An infinite time finishes it.
pub fn advance(seconds: F64) {
  change = seconds / seconds_to_unroll
  @unrolling = (@unrolling + if @is_unrolled { change } else { -change }).clamp(0.0, 1.0)
  goal = @heading else return
  @turn = camera.mix(goal, @turn, (-7.0 * seconds).exp())
  if @turn.is_near(goal, 0.002) { (@turn, @heading) = (goal, none) }
}
