// What the pointer and the arrow keys do on the land.
import extra/gestures

import ./arrival
import ./clock
import ./game
import ./guides
import ./rules/ring { Plot, Way }
import ./rules/stock { Kind }
import ./scene/camera { Point }
import ./scene/pointing
import ./side
import ./tools
import ./viewpoint
import ./words/places

pub var selected: Plot? = none

// Where the mouse is on the canvas. What's under it can change while it rests.
var mouse: Point? = none
live hovered: Plot? = if @mouse is some(at) { plot_at(at) } else { none }

// The plot that a click would act on, or failing that the one that Enter would.
pub live aimed_at = if @hovered is none { @selected } else { @hovered }

var pointers = gestures.Pointers.new()

// The two ends of a lane that's being dragged out.
var stroke: (Plot, Plot)? = none

// The plots that would be built on, if the player used the tool or let go now.
pub live footprint: List<Plot> = if @stroke is some((from, to)) {
  tools.open_plots(ring.line(from, to))
} else if tools.held.builds is not none and @aimed_at is some(plot) {
  tools.open_plots([plot])
} else {
  []
}

pub live caption = if arrival.year_recalled is some(year) {
  "The village in year {year}"
} else if @aimed_at is some(plot) {
  places.caption(game.village, plot)
} else if tools.held == :lane {
  "Drag to lay a lane"
} else if tools.picked is not none {
  if guides.destinations.is_empty() { "No move would be agreed to" } else { "Pick a marked home" }
} else if tools.held == :move {
  "Pick a family’s home"
} else {
  "Drag to turn the ship"
}

// A builder points at the ground, even behind a house. Anyone else points at the house or its sign,
// and a mover can point at a home that's behind an orchard or a school.
fn plot_at(on_canvas: Point) -> Plot? {
  (lens, point) = (viewpoint.lens(), viewpoint.point_under(on_canvas.x, on_canvas.y))
  if tools.held.builds is not none { return lens.plot_under(point) }
  if guides.bubbles.last_where(it => it.is_under(lens, point)) is some(bubble) {
    return bubble.plot
  }

  wanted = if tools.held == :move { some(Kind.home) } else { none }
  pointing.plot_meant(game.scenery, lens, point, wanted: wanted)
}

fn position_of(event: PointerEvent) -> Point { Point { x: event.x, y: event.y } }

fn plot_under(event: PointerEvent) -> Plot? { plot_at(position_of(event)) }

pub fn press(event: PointerEvent) {
  if event.button != 0 { return }
  @pointers.press(event)

  // A second finger means a pinch, and not a lane.
  is_drawing = tools.held == :lane and @pointers.count() == 1
  @stroke = if is_drawing { plot_under(event).map(plot => (plot, plot)) } else { none }
  if @stroke is not none { clock.pause() }
}

pub fn follow(event: PointerEvent) {
  motion = @pointers.move(event)
  if @stroke is some((from, to)) {
    @stroke = (from, plot_under(event) else to)
  } else if motion is some(drag) {
    viewpoint.follow_drag(drag)
  }

  @mouse = if event.touch { none } else { position_of(event) }
}

pub fn lift(event: PointerEvent) {
  is_tap = @pointers.lift(event)
  if @stroke.take() is some((from, to)) {
    tools.build(:lane, ring.line(from, to))
  } else if is_tap {
    act_on(plot_under(event))
  }
}

fn act_on(plot: Plot?) {
  if arrival.year_recalled is not none { return }
  if tools.held == :look {
    @selected = plot
    side.show(if plot is none { :families } else { :place })
  }

  if plot is some(target) { tools.use_on(target) }
}

// Drops whatever gesture is under way.
pub fn cancel() {
  @pointers = gestures.Pointers.new()
  @stroke = none
}

pub fn pick_up(tool: tools.Tool) {
  cancel()
  tools.pick_up(tool)
}

pub fn start_over() {
  pick_up(:look)
  @selected = none
  side.show(:families)
  viewpoint.turn_to(0)
}

pub fn leave() { @mouse = none }

// Selects a plot and brings it underfoot.
pub fn go_to(plot: Plot) {
  (@selected, @mouse) = (plot, none)
  viewpoint.turn_to(plot)
}

pub fn inspect(plot: Plot) {
  pick_up(:look)
  go_to(plot)
  side.show(:place)
}

table way_of(key: Str) -> Way? {
  "ArrowRight" => :spinward
  "ArrowLeft"  => :antispinward
  "ArrowUp"    => :fore
  "ArrowDown"  => :aft
  else         => none
}

pub fn press_key(event: KeyEvent) {
  if event.key == "Enter" and @selected is some(plot) {
    event.prevent_default()
    return act_on(plot)
  }

  way = way_of(event.key) else return
  event.prevent_default()
  go_to(if @selected is some(plot) { ring.step(plot, way) } else { viewpoint.plot_underfoot() })
}
