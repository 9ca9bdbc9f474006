// What's drawn over the village to help the player.
import browser

import ../rules/outlook { Site }
import ../rules/ring { Plot }
import ../rules/stock { Kind }
import ./buildings
import ./camera { Lens }
import ./land
import ./paint { Pen }
import ./scenery { Structure }
import ./signs { Bubble, Extent, Route }

const number_size = 10.0

// What the player is about to build.
pub data Plan { kind: Kind, plots: List<Plot>, is_affordable: Bool }

pub data Marks {
  selected: Plot? = none,
  aimed_at: Plot? = none,
  is_wrecking: Bool = false,
  plan: Plan? = none,
  routes: List<Route> = [],
  sites: List<Site> = [],
  // The homes that the family in hand would agree to move to.
  destinations: List<Plot> = [],
  bubbles: List<Bubble> = [],
}

// These lie on the ground, so buildings hide them.
pub fn Marks.draw_on_land(self, pen: Pen, lens: Lens) {
  for site in @sites { highlight(pen, lens, site.plot, "#ffffff55", "#ffffff00") }
  for plot in @destinations { highlight(pen, lens, plot, "#17683a99", "#ffffff") }
  if @aimed_at is some(plot) {
    if @is_wrecking { warn_of(pen, lens, plot) } else { point_out(pen, lens, plot) }
  }

  if @plan is some(plan) {
    for plot in plan.plots {
      if plan.is_affordable { point_out(pen, lens, plot) } else { warn_of(pen, lens, plot) }
    }
  }

  if @selected is some(plot) { highlight(pen, lens, plot, "#fff3c466", "#ffffff") }
  for route in @routes { signs.draw_route(pen, lens, route) }
}

pub fn Marks.draw_in_air(self, pen: Pen, lens: Lens) {
  if @plan is some(plan) { draw_ghosts(pen, lens, plan) }
  numbers = @sites.map(site => {
    signs.extent_of(pen, "{site.minutes}", lens.frame_of(site.plot).at(0.0, 0.0, 0.0), number_size)
  })

  // Bubbles only make way while sites are shown. At other times they can be clicked, and stay put.
  var places = List<Extent>(), in_the_way = copy numbers
  for bubble in @bubbles {
    place = bubble.place(pen, lens, in_the_way)
    places.push(place)
    if not @sites.is_empty() { in_the_way.push(place) }
  }

  signs.draw_bubbles(pen, lens, @bubbles, places)
  for i, site in @sites {
    ground = signs.color_for(site.is_near_enough)
    signs.draw_tag(pen, "{site.minutes}", numbers[i].center, number_size, ground, "#ffffff")
  }

  for route in @routes { signs.draw_route_time(pen, lens, route) }
}

fn draw_ghosts(pen: Pen, lens: Lens, plan: Plan) {
  pen.global_alpha = if plan.is_affordable { 0.75 } else { 0.3 }
  for plot in plan.plots {
    if plan.kind == :lane {
      land.draw_paving(pen, lens, plot, (-0.2, 0.2), (-0.2, 0.2), "#efdfb4")
    }

    ghost = Structure { id: 0, kind: plan.kind, plot, age: 10, timbers: [], is_vacant: false }
    buildings.draw(pen, lens.frame_of(plot), ghost, 0.0)
  }

  pen.global_alpha = 1.0
}

fn point_out(pen: Pen, lens: Lens, plot: Plot) {
  highlight(pen, lens, plot, "#ffffff44", "#ffffffaa")
}

fn warn_of(pen: Pen, lens: Lens, plot: Plot) { highlight(pen, lens, plot, "#e8493c66", "#e8493c") }

fn highlight(pen: Pen, lens: Lens, plot: Plot, inside: Str, edge: Str) {
  outline = lens.outline(plot, inset: 0.03)
  if not camera.faces_us(outline) { return }
  paint.shape(pen, outline, inside)
  pen.close_path()
  paint.stroke(pen, 2.5, edge)
}
