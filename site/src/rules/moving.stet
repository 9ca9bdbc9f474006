// Moving house: whether the families would agree to a move, and carrying it out.
import ./agreeing
import ./census { FamilyId, PersonId }
import ./ring { Plot }
import ./stock { BuildingId }
import ./village { Village }
import ./walks { Walks }
import ./wishes

pub const years_between_moves = 6

// A family goes from one home to another. If `other` lives there, they go the opposite way.
pub data Move { family: FamilyId, from: BuildingId, to: BuildingId, other: FamilyId? }

// A family that won't move before this year.
pub data Stay { family: FamilyId, until: Int }

// Someone's walk to their parents, in minutes, as it is and as it would be after a move.
pub data Change { person: PersonId, family: FamilyId, limit: Int, before: Int, after: Int }

fn Change.mends(self) -> Bool { @after <= @limit < @before }

fn Change.spoils(self) -> Bool { @before <= @limit < @after }

pub type Objection =
  | nobody_there
  | not_another_home
  | too_soon(List<Stay>)
  | spoils(Change)
  | mends_nothing

pub data Agreement { move: Move, mended: List<Change> }

// Fails with the first objection that applies.
pub fn agree(village: Village, from: Plot, to: Plot) -> Agreement {
  spec has_two_homes = agreeing.has_two_homes(village, from, to)
  spec is_too_soon = agreeing.is_too_soon(village, from, to)

  claim succeeds == agreeing.is_agreed(village, from, to)
  claim (fails :nobody_there or fails :not_another_home) == not has_two_homes
  claim (fails :too_soon(_)) == (has_two_homes and is_too_soon)
  claim (fails :spoils(_))
    == (has_two_homes and not is_too_soon and agreeing.spoils_a_walk(village, from, to))
  claim if succeeds { is_between(result.move, village, from, to) }
  claim if succeeds {
    every change in result.mended {
      village.census.people.get(change.person)?.pairing == change.family
        and agreeing.would_mend(village, change.person, from, to)
    }
  }

  move = move_between(village, from, to)
  stays = [some(move.family), move.other].filter_map(it => stay_of(village, try it))
  prove stays.is_empty() == not is_too_soon by { only_the_movers_count(move, village, from, to) }
  if not stays.is_empty() { fail Objection.too_soon(stays) }
  changes = changes_from(village, from, to)
  if changes.first_where(it => it.spoils()) is some(change) { fail Objection.spoils(change) }
  mended = changes.filter(it => it.mends())
  if mended.is_empty() { fail Objection.mends_nothing }
  Agreement { move, mended }
}

pub fn carry_out(edit village: Village, from: Plot, to: Plot) -> Move {
  claim succeeds == agreeing.is_agreed(old village, from, to)
  claim if fails { identical(village, old village) }
  claim if succeeds {
    agreeing.have_changed_places(old village, village, from, to)
      and agreeing.is_for_the_better(old village, village)
      and is_between(result, old village, from, to)
  }

  spec before = village
  move = agree(village, from, to).move
  village.exchange(move.from, move.to)
  prove every person in 0..before.census.people.size {
    agreeing.is_too_far(village, person) == agreeing.would_be_too_far(before, person, from, to)
  } by {
    agreeing.turns_out_as_foreseen(before, village, person, from, to)
  }

  move
}

pub fn family_on(village: Village, plot: Plot) -> FamilyId? {
  village.family_in(try village.stock.standing_on(plot))
}

// Whether the move is between the homes on these plots, and names the families that are in them.
pub spec fn is_between(move: Move, village: Village, from: Plot, to: Plot) -> Bool {
  (buildings, homes) = (village.stock.buildings, village.homes)
  here = buildings.get(move.from) else return false
  there = buildings.get(move.to) else return false
  here.stands_on(from)
    and there.stands_on(to)
    and there.kind == :home
    and homes.get(move.family) == move.from
    and every family: FamilyId { (homes.get(family) == move.to) == (move.other == family) }
}

proof fn only_the_movers_count(move: Move, village: Village, from: Plot, to: Plot) {
  require is_between(move, village, from, to)
  claim agreeing.is_too_soon(village, from, to)
    == (agreeing.is_unsettled(village, move.family)
      or (move.other is some(other) and agreeing.is_unsettled(village, other)))

  prove every family: FamilyId {
    agreeing.is_mover(village.housing(), family, from, to)
      == (family == move.family or move.other == family)
  }
}

fn move_between(village: Village, from: Plot, to: Plot) -> Move {
  claim succeeds == agreeing.has_two_homes(village, from, to)
  claim if succeeds { is_between(result, village, from, to) }
  claim succeeds or fails :nobody_there or fails :not_another_home

  here = village.stock.standing_on(from) else fail Objection.nobody_there
  family = village.family_in(here) else fail Objection.nobody_there
  there = village.stock.standing_on(to) else fail Objection.not_another_home
  if there == here or village.stock.buildings[there].kind != :home {
    fail Objection.not_another_home
  }

  Move { family, from: here, to: there, other: village.family_in(there) }
}

fn stay_of(village: Village, family: FamilyId) -> Stay? {
  claim (result is not none) == agreeing.is_unsettled(village, family)

  upheavals = [village.moved.get(family), village.uprooted.get(family)].filter_map(year => year)
  until = (try upheavals.max()) + years_between_moves
  if village.year < until { Stay { family, until } } else { none }
}

// The walks that start or end at either plot. The others stay as they are.
fn changes_from(village: Village, from: Plot, to: Plot) -> List<Change> {
  claim every change in result { is_true_of(change, village, from, to) }
  claim result.any(it => it.spoils()) == agreeing.spoils_a_walk(village, from, to)
  claim result.any(it => it.mends()) == agreeing.mends_a_walk(village, from, to)

  var changes = List<Change>()
  for person in 0..village.census.people.size {
    if change_for(village, person, from, to) is some(change) { changes.push(change) }
  }

  changes
}

spec fn is_true_of(change: Change, village: Village, from: Plot, to: Plot) -> Bool {
  village.census.people.get(change.person)?.pairing == change.family
    and (change.before > change.limit) == agreeing.is_too_far(village, change.person)
    and (change.after > change.limit) == agreeing.would_be_too_far(village, change.person, from, to)
}

fn change_for(village: Village, person: PersonId, from: Plot, to: Plot) -> Change? {
  claim match result {
    some(change) => change.person == person and is_true_of(change, village, from, to)
    none =>
      agreeing.would_be_too_far(village, person, from, to) == agreeing.is_too_far(village, person)
  }

  family = try village.census.people[person].pairing
  door = village.plot_of(try village.homes.get(family))
  call = try wishes.call_to_pay(village, person, village.year)
  (new_door, new_goal) = (swapped(door, from, to), swapped(call.to, from, to))
  if new_door == door and new_goal == call.to { return none }
  ground = village.ground()
  Change {
    person,
    family,
    limit: call.limit,
    before: Walks(ground, call.to).minutes_from(door),
    after: Walks(ground, new_goal).minutes_from(new_door),
  }
}

// Where the family on a plot would be after the move.
fn swapped(plot: Plot, from: Plot, to: Plot) -> Plot {
  if plot == from { to } else if plot == to { from } else { plot }
}
