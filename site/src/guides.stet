// Works out the marks that are drawn over the village: walks, wishes, good sites and moves.
import ./advising
import ./game
import ./hand
import ./rules/offers
import ./rules/ring { Plot }
import ./rules/stock { Building }
import ./rules/walks { Walks }
import ./rules/wishes { Household }
import ./scene/marks { Marks, Plan }
import ./scene/signs { Bubble, Route }
import ./tools
import ./words/moves
import ./words/places
import ./words/wants

pub live destinations = if tools.picked is some(from) {
  offers.destinations(game.village, from).sorted()
} else {
  []
}

pub live advice: Text? = if tools.held == :take_down and not game.idle.is_empty() {
  "The marked things are standing idle, and would give that many beams."
} else if not advising.sites.is_empty() and advising.client is some(family) {
  "Each number is the combined walk from there to {game.village.census.household_name(family)}’s parents."
} else if tools.picked is not none {
  moves.marked(@destinations)
} else {
  none
}

// `is_met` is given the walk's minutes.
fn route_of(from: Plot, to: Plot, is_met: fn(Int) -> Bool) -> Route {
  walks = Walks(game.village.ground(), to)
  minutes = walks.minutes_from(from)
  Route { plots: walks.route_from(from), minutes, is_met: is_met(minutes) }
}

// The errands that start or end at a plot.
fn routes_at(plot: Plot) -> List<Route> {
  var found = List<Route>()
  for household in game.households {
    door = game.village.plot_of(household.home else continue)
    for wish in household.wishes {
      errand = wish.errand() else continue
      if door == plot {
        found.push(route_of(plot, errand.to, _ => wish.is_met()))
      } else if errand.to == plot {
        found.push(route_of(plot, door, _ => wish.is_met()))
      }
    }
  }

  found
}

fn routes_to_parents(site: Plot) -> List<Route> {
  advising.calls.map(call => route_of(site, call.to, minutes => minutes <= call.limit))
}

live routes = if not advising.calls.is_empty() {
  hand.footprint.flat_map(routes_to_parents)
} else if hand.selected is some(plot) {
  routes_at(plot)
} else {
  []
}

fn wish_bubble(household: Household) -> Bubble? {
  signs = Set.of(household.unmet().map(wants.sign_of)).keys()
  if signs.is_empty() { return none }
  Bubble { plot: game.village.plot_of(try household.home), text: signs.join("") }
}

fn salvage_bubble(building: Building) -> Bubble {
  Bubble { plot: building.plot, text: "+{building.kind.beams}" }
}

pub live bubbles = if game.has_arrived {
  @name_tag
} else if tools.held == :take_down {
  game.idle.map(id => salvage_bubble(game.village.stock.buildings[id]))
} else if tools.picked is some(from) {
  [Bubble { plot: from, text: "🚚" }] + @destinations.map(plot => Bubble { plot, text: "✅" })
} else if advising.calls.is_empty() {
  game.households.filter_map(wish_bubble)
} else {
  advising.calls.map(call => Bubble { plot: call.to, text: "{call.partner}’s parents" })
}

live plan = tools.held.builds.map(kind => {
  Plan {
    kind,
    plots: hand.footprint,
    is_affordable: kind.beams * hand.footprint.size <= game.spare_beams,
  }
})

// After the arrival there's nothing left to wish for, and the house that's speaking is named
// instead.
live name_tag: List<Bubble> = if hand.selected is some(plot)
    and game.scenery.lots[plot] is some(there) {
  [Bubble { plot, text: places.title_of(game.village.stock, there.id) }]
} else {
  []
}

pub live marks = Marks {
  selected: hand.selected,
  aimed_at: hand.aimed_at,
  is_wrecking: tools.held == :take_down,
  plan: @plan,
  routes: if game.has_arrived { [] } else { @routes },
  sites: advising.sites,
  destinations: @destinations,
  bubbles: @bubbles,
}
