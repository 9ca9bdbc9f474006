// Moving house: whether the families would agree to a move, and carrying it out.
import ./census { FamilyId, PersonId }
import ./ring { Plot }
import ./stock { BuildingId }
import ./village { Village }
import ./walks { Walks }
import ./wishes

pub const years_between_moves = 6

// A family goes from one home to another. If `other` lives there, they go the opposite way.
pub data Removal { family: FamilyId, from: BuildingId, to: BuildingId, other: FamilyId? }

// A family that won't move before this year.
pub data Stay { family: FamilyId, until: Int }

// Someone's walk to their parents, in minutes, as it is and as it would be after a move.
pub data Change { person: PersonId, family: FamilyId, limit: Int, before: Int, after: Int }

fn Change.mends(self) -> Bool { @after <= @limit < @before }

fn Change.spoils(self) -> Bool { @before <= @limit < @after }

pub type Objection =
  | nobody_there
  | not_another_home
  | too_soon(List<Stay>)
  | spoils(Change)
  | mends_nothing

pub data Agreement { removal: Removal, mended: List<Change> }

// Fails with the first objection that applies.
pub fn agree(village: Village, from: Plot, to: Plot) -> Agreement {
  removal = removal_between(village, from, to)
  stays = [some(removal.family), removal.other].filter_map(it => stay_of(village, try it))
  if not stays.is_empty() { fail Objection.too_soon(stays) }
  changes = changes_from(village, from, to)
  if changes.first_where(it => it.spoils()) is some(change) { fail Objection.spoils(change) }
  mended = changes.filter(it => it.mends())
  if mended.is_empty() { fail Objection.mends_nothing }
  Agreement { removal, mended }
}

pub fn carry_out(edit village: Village, from: Plot, to: Plot) -> Removal {
  removal = agree(village, from, to).removal
  village.exchange(removal.from, removal.to)
  removal
}

pub fn family_on(village: Village, plot: Plot) -> FamilyId? {
  village.family_in(try village.stock.standing_on(plot))
}

fn removal_between(village: Village, from: Plot, to: Plot) -> Removal {
  here = village.stock.standing_on(from) else fail Objection.nobody_there
  family = village.family_in(here) else fail Objection.nobody_there
  there = village.stock.standing_on(to) else fail Objection.not_another_home
  if there == here or village.stock.buildings[there].kind != :home {
    fail Objection.not_another_home
  }

  Removal { family, from: here, to: there, other: village.family_in(there) }
}

fn stay_of(village: Village, family: FamilyId) -> Stay? {
  upheavals = [village.moved.get(family), village.uprooted.get(family)].filter_map(year => year)
  until = (try upheavals.max()) + years_between_moves
  if village.year < until { Stay { family, until } } else { none }
}

// The walks that start or end at either plot. The others stay as they are.
fn changes_from(village: Village, from: Plot, to: Plot) -> List<Change> {
  var changes = List<Change>()
  for person in 0..village.census.people.size {
    if change_for(village, person, from, to) is some(change) { changes.push(change) }
  }

  changes
}

fn change_for(village: Village, person: PersonId, from: Plot, to: Plot) -> Change? {
  family = try village.census.people[person].pairing
  door = village.plot_of(try village.homes.get(family))
  call = try wishes.call_to_pay(village, person, village.year)
  (new_door, new_goal) = (swapped(door, from, to), swapped(call.to, from, to))
  if new_door == door and new_goal == call.to { return none }
  ground = village.ground()
  Change {
    person,
    family,
    limit: call.limit,
    before: Walks(ground, call.to).minutes_from(door),
    after: Walks(ground, new_goal).minutes_from(new_door),
  }
}

// Where the family on a plot would be after the move.
fn swapped(plot: Plot, from: Plot, to: Plot) -> Plot {
  if plot == from { to } else if plot == to { from } else { plot }
}
