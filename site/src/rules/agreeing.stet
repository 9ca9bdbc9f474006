// The rules for moving house, written out for the claims. None of this runs. It's kept apart from
// the code in moving.stet on purpose, so that one slip can't change both.
import ./census { FamilyId, PersonId }
import ./choosing { Housing }
import ./ring { Plot }
import ./village { Village }
import ./walks

pub spec fn address_of(housing: Housing, family: FamilyId) -> Plot? {
  housing.stock.buildings.get(try housing.homes.get(family))?.plot
}

// Where a family lives once those on the two plots have changed places.
pub spec fn address_after(housing: Housing, family: FamilyId, from: Plot, to: Plot) -> Plot? {
  was = address_of(housing, family)
  if was == from { to } else if was == to { from } else { was }
}

pub spec fn is_mover(housing: Housing, family: FamilyId, from: Plot, to: Plot) -> Bool {
  address_of(housing, family) == from or address_of(housing, family) == to
}

// Whether someone has paired off and has a home, which is too far from their parents this year.
pub spec fn is_too_far(village: Village, person: PersonId) -> Bool {
  opaque

  family = village.census.people.get(person)?.pairing else return false
  door = address_of(village.housing(), family) else return false
  not village.housing().is_near_parents_of(person, door, village.year)
}

pub spec fn would_be_too_far(village: Village, person: PersonId, from: Plot, to: Plot) -> Bool {
  opaque

  housing = village.housing()
  walker = village.census.people.get(person) else return false
  family = walker.pairing else return false
  parents = walker.parents else return false
  door = address_after(housing, family, from, to) else return false
  goal = address_after(housing, parents, from, to) else return false
  walker.is_alive
    and housing.door_of(parents) is not none
    and walks.shortest_walk(village.ground(), door, goal)
      > if housing.has_old_partner(parents, village.year) { 14 } else { 28 }
}

pub spec fn has_two_homes(village: Village, from: Plot, to: Plot) -> Bool {
  from != to
    and (any family, _ in village.homes { address_of(village.housing(), family) == from })
    and any building in village.stock.buildings {
      building.kind == :home and building.stands_on(to)
    }
}

// Whether the family moved, or had its home taken down, less than six years ago.
pub spec fn is_unsettled(village: Village, family: FamilyId) -> Bool {
  (village.moved.get(family) is some(year) and village.year - year < 6)
    or (village.uprooted.get(family) is some(year) and village.year - year < 6)
}

pub spec fn is_too_soon(village: Village, from: Plot, to: Plot) -> Bool {
  any family, _ in village.homes {
    is_mover(village.housing(), family, from, to) and is_unsettled(village, family)
  }
}

pub spec fn would_spoil(village: Village, person: PersonId, from: Plot, to: Plot) -> Bool {
  not is_too_far(village, person) and would_be_too_far(village, person, from, to)
}

pub spec fn would_mend(village: Village, person: PersonId, from: Plot, to: Plot) -> Bool {
  is_too_far(village, person) and not would_be_too_far(village, person, from, to)
}

pub spec fn spoils_a_walk(village: Village, from: Plot, to: Plot) -> Bool {
  any person in 0..village.census.people.size { would_spoil(village, person, from, to) }
}

pub spec fn mends_a_walk(village: Village, from: Plot, to: Plot) -> Bool {
  any person in 0..village.census.people.size { would_mend(village, person, from, to) }
}

pub spec fn is_agreed(village: Village, from: Plot, to: Plot) -> Bool {
  has_two_homes(village, from, to)
    and not is_too_soon(village, from, to)
    and not spoils_a_walk(village, from, to)
    and mends_a_walk(village, from, to)
}

// Those on the two plots have changed places and noted the year, and nothing else is different.
pub spec fn have_changed_places(before: Village, after: Village, from: Plot, to: Plot) -> Bool {
  after.year == before.year
    and identical(after.stock, before.stock)
    and identical(after.census, before.census)
    and identical(after.uprooted, before.uprooted)
    and every family: FamilyId {
      has_moved = is_mover(before.housing(), family, from, to)
      address_of(after.housing(), family) == address_after(before.housing(), family, from, to)
        and (has_moved or after.homes.get(family) == before.homes.get(family))
        and after.moved.get(family)
          == if has_moved { before.year } else { before.moved.get(family) }
    }
}

pub proof fn turns_out_as_foreseen(
  before: Village,
  after: Village,
  person: PersonId,
  from: Plot,
  to: Plot,
) {
  require have_changed_places(before, after, from, to)
  claim is_too_far(after, person) == would_be_too_far(before, person, from, to)
}

// This compares the villages as they really are, so it doesn't rest on `would_be_too_far`.
pub spec fn is_for_the_better(before: Village, after: Village) -> Bool {
  people = before.census.people.size
  (any person in 0..people { is_too_far(before, person) and not is_too_far(after, person) })
    and (every person in 0..people { is_too_far(before, person) or not is_too_far(after, person) })
    and every family: FamilyId { after.homes.has(family) == before.homes.has(family) }
}
