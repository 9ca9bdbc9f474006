// What each order may do, written out for the claims. None of this runs. It's kept apart from the
// code in voyage.stet on purpose, so that one slip can't change both.
import ./agreeing
import ./census { FamilyId }
import ./ring { Plot }
import ./stock
import ./village { Village }
import ./voyage { Order }

pub spec fn is_allowed(village: Village, order: Order) -> Bool {
  village.year < 200 and match order {
    :raise(kind, plot) =>
      kind is :home | :school | :orchard | :lane and village.stock.can_raise(kind, plot)
    :take_down(plot) => village.stock.can_take_down(plot)
    :wait => true
    :move(from, to) => agreeing.is_agreed(village, from, to)
    :move_in(family) =>
      village.housing().is_waiting(family) and village.housing().after_choosing().homes.has(family)
  }
}

// An order builds or takes down just what it says, and only waiting turns the year.
pub spec fn is_carried_out(order: Order, before: Village, after: Village) -> Bool {
  year = before.year
  match order {
    :raise(kind, plot) =>
      after.year == year and stock.is_raising(before.stock, after.stock, kind, plot, year)
    :take_down(plot) =>
      after.year == year and stock.is_taking_down(before.stock, after.stock, plot, year)
    :wait => after.year == year + 1 and identical(after.stock, before.stock)
    :move(_, _) | :move_in(_) => after.year == year and identical(after.stock, before.stock)
  }
}

// When the year turns, those who are waiting choose in order, and then the families that have ended
// give up their homes. Otherwise a family's home only changes if it's taken down, if they're on one
// of the two plots of a move, or if they take their forecast home early.
pub spec fn is_housed_by_the_rules(order: Order, before: Village, after: Village) -> Bool {
  match order {
    :raise(_, _) => identical(after.homes, before.homes)
    :take_down(plot) => every family: FamilyId {
      was = before.homes.get(family)
      is_lost = was is some(home) and before.stock.buildings[home].plot == plot
      after.homes.get(family) == if is_lost { none } else { was }
    }
    :wait => every family: FamilyId {
      chosen = before.housing().after_choosing().homes.get(family)
      after.homes.get(family) == if after.census.is_living(family) { chosen } else { none }
    }
    :move(from, to) => every family: FamilyId {
      agreeing.address_of(after.housing(), family)
        == agreeing.address_after(before.housing(), family, from, to)
    }
    :move_in(family) => before.housing().after_choosing().homes.get(family) is some(home)
      and identical(after.housing(), before.housing().with_home(family, home))
  }
}

// The years that a family waits are counted from its real moves and losses, and from nothing else.
pub spec fn is_remembered(order: Order, before: Village, after: Village) -> Bool {
  every family: FamilyId {
    has_moved = order is :move(from, to) and agreeing.is_mover(before.housing(), family, from, to)
    has_lost = order is :take_down(plot) and agreeing.address_of(before.housing(), family) == plot
    after.moved.get(family) == (if has_moved { before.year } else { before.moved.get(family) })
      and after.uprooted.get(family)
        == if has_lost { before.year } else { before.uprooted.get(family) }
  }
}

// No living family loses its home or is moved, unless the player's order names that home.
pub spec fn turns_nobody_out(order: Order, before: Village, after: Village) -> Bool {
  every family, home in before.homes {
    after.homes.get(family) == home
      or not after.census.is_living(family)
      or order == :take_down(before.stock.buildings[home].plot)
      or (order is :move(from, to) and agreeing.is_mover(before.housing(), family, from, to))
  }
}

// A family that moves in early takes a home that nobody else lived in, or was going to get.
pub spec fn takes_nobodys_home(family: FamilyId, before: Village, after: Village) -> Bool {
  after.homes.get(family) is some(home)
    and before.housing().is_vacant(home)
    and every other, theirs in before.housing().after_choosing().homes {
      other == family or theirs != home
    }
}

// A plot that was going to be near enough to a family's parents is, whoever has died meanwhile.
pub spec fn stays_near_enough(before: Village, after: Village) -> Bool {
  every family in 0..before.census.families.size {
    every plot: Plot {
      if before.housing().after_choosing().is_near_parents(family, plot, after.year) {
        after.housing().is_near_parents(family, plot, after.year)
      }
    }
  }
}
