// What the pointer and the arrow keys do on the land.
import extra/gestures

import ./game
import ./rules/ring { Plot, Way }
import ./viewpoint
import ./words/places

pub var selected: Plot? = none
pub var hovered: Plot? = none

var pointers = gestures.Pointers.new()

pub live caption = if @hovered is some(plot) {
  places.caption(game.village, plot)
} else if @selected is some(plot) {
  places.caption(game.village, plot)
} else {
  "Drag to turn the ship"
}

fn plot_under(event: PointerEvent) -> Plot? {
  game.scenery.plot_under(viewpoint.lens(), viewpoint.point_under(event.x, event.y))
}

pub fn press(event: PointerEvent) {
  if event.button == 0 { @pointers.press(event) }
}

pub fn move(event: PointerEvent) {
  if @pointers.move(event) is some(motion) { viewpoint.follow_drag(motion) }
  @hovered = if event.touch { none } else { plot_under(event) }
}

pub fn lift(event: PointerEvent) {
  if @pointers.lift(event) { @selected = plot_under(event) }
}

pub fn cancel(event: PointerEvent) { @pointers.cancel(event) }

pub fn leave() { @hovered = none }

// Selects a plot and brings it underfoot.
pub fn go_to(plot: Plot) {
  (@selected, @hovered) = (plot, none)
  viewpoint.turn_to(plot)
}

table way_of(key: Str) -> Way? {
  "ArrowRight" => :spinward
  "ArrowLeft"  => :antispinward
  "ArrowUp"    => :fore
  "ArrowDown"  => :aft
  else         => none
}

pub fn press_key(event: KeyEvent) {
  way = way_of(event.key) else return
  event.prevent_default()
  go_to(if @selected is some(plot) { ring.step(plot, way) } else { viewpoint.plot_underfoot() })
}
