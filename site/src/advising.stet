// Which waiting family the Home tool advises, and the sites that it shows for them.
import ./game
import ./hand
import ./rules/census { FamilyId }
import ./rules/outlook
import ./tools
import ./viewpoint

const sites_shown = 10

// The family that Find a site was pressed for, until a home is built or the year turns.
var asked_for: FamilyId? = none

live homes_built = game.village.stock.buildings.count(it => it.kind == :home)
var homes_seen = 0

// These watch the village and not the tools, since another tab can play too.
task forget_when_a_home_is_built {
  restart on @homes_built

  // Undo takes the count down, which ends nothing.
  if @homes_built > @homes_seen { @asked_for = none }
  @homes_seen = @homes_built
}

task forget_when_the_year_turns {
  restart on game.village.year, game.current.seed

  @asked_for = none
}

// The family that the player is building for, while Home is in hand.
pub live client = if tools.held == :home {
  outlook.family_to_advise(game.prospects, @asked_for)
} else {
  none
}

pub live calls = if @client is some(family) {
  outlook.calls_ahead(game.village, family)
} else {
  []
}

pub live sites = if @client is some(family) {
  outlook.best_sites(game.village, family, sites_shown)
} else {
  []
}

pub fn find_a_site(family: FamilyId) {
  @asked_for = family
  hand.pick_up(:home)
  if @sites.first() is some(site) { viewpoint.turn_to(site.plot) }
}
