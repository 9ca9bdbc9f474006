// What one more home does to the year's choosing. None of this runs. It shows that the advice can
// tell who would take a new home without building it.
import ./census { FamilyId }
import ./choosing { Housing }
import ./ring { Plot }
import ./stock { Stock }
import ./village

// Whether the plot is strictly better for the family than every vacant home.
pub spec fn is_preferred(housing: Housing, family: FamilyId, plot: Plot) -> Bool {
  every id, building in housing.stock.buildings {
    for_parents =
      housing.walk_to_parents(family, plot) - housing.walk_to_parents(family, building.plot)
    for_children =
      housing.walk_to_children(family, plot) - housing.walk_to_children(family, building.plot)
    if housing.is_vacant(id) { for_parents < 0 or (for_parents == 0 and for_children < 0) }
  }
}

// The first in the queue who prefer the plot to the homes that are left at their turn.
pub spec fn taker_among(housing: Housing, queue: [FamilyId], plot: Plot) -> FamilyId? {
  last = try queue.last()
  ahead = queue[..queue.size - 1]
  if taker_among(housing, ahead, plot) is some(family) { return family }
  if is_preferred(housing.after_turns_of(ahead), last, plot) { last } else { none }
}

// `built` is the same stock with one more home, on this plot, and nobody lives in that yet.
pub spec fn adds_a_home(housing: Housing, built: Stock, plot: Plot) -> Bool {
  id = housing.stock.buildings.size
  built.buildings.size == id + 1
    and built.buildings[..id] == housing.stock.buildings
    and built.buildings[id].kind == :home
    and built.buildings[id].stands_on(plot)
    and every _, home in housing.homes { home < id }
}

proof fn leaves_the_lanes(housing: Housing, built: Stock, plot: Plot) {
  require adds_a_home(housing, built, plot)
  claim village.ground_of(built) == village.ground_of(housing.stock)
}

proof fn leaves_the_walks(housing: Housing, built: Stock, plot: Plot, family: FamilyId) {
  spec after = Housing { ..housing, stock: built }

  require adds_a_home(housing, built, plot)

  claim every from: Plot {
    after.walk_to_parents(family, from) == housing.walk_to_parents(family, from)
  }

  claim every from: Plot {
    after.walk_to_children(family, from) == housing.walk_to_children(family, from)
  }

  leaves_the_lanes(housing, built, plot)
  prove every couple: FamilyId { after.door_of(couple) == housing.door_of(couple) }
}

// A family takes the new home if they prefer it, and otherwise the one that they would have taken.
proof fn changes_one_turn(housing: Housing, built: Stock, plot: Plot, family: FamilyId) {
  spec after = Housing { ..housing, stock: built }
  spec id = housing.stock.buildings.size

  require adds_a_home(housing, built, plot)

  claim if is_preferred(housing, family, plot) {
    after.best_home(family) == id
  } else {
    after.best_home(family) == housing.best_home(family)
  }

  leaves_the_walks(housing, built, plot, family)
  if is_preferred(housing, family, plot) {
    choosing.is_the_only_best(after, family, id)
  } else if housing.best_home(family) is some(best) {
    choosing.is_the_only_best(after, family, best)
  } else if after.best_home(family) is some(best) {
    choosing.is_the_only_best(housing, family, best)
  }
}

// Everyone ahead of the taker chooses as they would have without the new home.
proof fn changes_the_turns(housing: Housing, built: Stock, plot: Plot, queue: [FamilyId]) {
  spec without = housing.after_turns_of(queue)
  spec after = Housing { ..housing, stock: built }.after_turns_of(queue)

  require adds_a_home(housing, built, plot) and queue.strictly_sorted((a, b) => a < b)

  claim identical(without, Housing { ..housing, homes: without.homes })
  claim identical(after, Housing { ..housing, stock: built, homes: after.homes })
  claim adds_a_home(without, built, plot)
  claim if taker_among(housing, queue, plot) is some(taker) {
    queue.has(taker)
      and after.homes.get(taker) == housing.stock.buildings.size
      and every other in 0..taker { after.homes.get(other) == without.homes.get(other) }
  } else {
    identical(after.homes, without.homes)
  }

  last = queue.last() else return
  ahead = queue[..queue.size - 1]
  changes_the_turns(housing, built, plot, ahead)
  changes_one_turn(housing.after_turns_of(ahead), built, plot, last)
}

// The taker gets the new home. Their parents chose before them, so are where the forecast had them.
pub proof fn goes_to_its_taker(
  housing: Housing,
  built: Stock,
  plot: Plot,
  family: FamilyId,
  year: Int,
) {
  spec forecast = housing.after_choosing()
  spec after = Housing { ..housing, stock: built }.after_choosing()

  require adds_a_home(housing, built, plot)
  require taker_among(housing, housing.queue(), plot) == family

  claim after.homes.get(family) == housing.stock.buildings.size
  claim after.walk_to_parents(family, plot) == forecast.walk_to_parents(family, plot)
  claim after.is_near_parents(family, plot, year) == forecast.is_near_parents(family, plot, year)

  prove Housing { ..housing, stock: built }.queue() == housing.queue()
  changes_the_turns(housing, built, plot, housing.queue())
  leaves_the_lanes(housing, built, plot)
  prove every couple in 0..family { after.door_of(couple) == forecast.door_of(couple) }
}
