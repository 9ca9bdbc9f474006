// The rule for choosing a home, written out for the claims. None of this runs. It's kept apart from
// the code in village.stet on purpose, so that one slip can't change both.
import ./census { Census, FamilyId, PersonId }
import ./ring { Plot }
import ./stock { BuildingId, Stock }
import ./village
import ./walks { shortest_walk }

// All that a choice depends on.
pub spec data Housing { stock: Stock, census: Census, homes: SpecMap<FamilyId, BuildingId> }

pub spec fn Housing.is_vacant(self, id: BuildingId) -> Bool {
  building = @stock.buildings.get(id) else return false
  building.kind == :home and building.lowered is none and every _, home in @homes { home != id }
}

// A couple can be visited if one of them is alive and they have a home.
pub spec fn Housing.door_of(self, couple: FamilyId) -> Plot? {
  partners = try @census.families.get(couple)?.partners
  if not @census.people[partners[0]].is_alive and not @census.people[partners[1]].is_alive {
    return none
  }

  @stock.buildings.get(try @homes.get(couple))?.plot
}

pub spec fn Housing.walk_to(self, couple: FamilyId?, from: Plot) -> Int {
  id = couple else return 0
  door = @door_of(id) else return 0
  shortest_walk(village.ground_of(@stock), from, door)
}

// A partner who has died has no parents to visit.
pub spec fn Housing.walk_to_parents_of(self, partner: PersonId, from: Plot) -> Int {
  person = @census.people.get(partner) else return 0
  if person.is_alive { @walk_to(person.parents, from) } else { 0 }
}

// The combined walk: to one partner's parents, plus to the other's.
pub spec fn Housing.walk_to_parents(self, family: FamilyId, from: Plot) -> Int {
  opaque

  partners = @census.families.get(family)?.partners else return 0
  @walk_to_parents_of(partners[0], from) + @walk_to_parents_of(partners[1], from)
}

pub spec fn Housing.has_old_partner(self, couple: FamilyId?, year: Int) -> Bool {
  id = couple else return false
  partners = @census.families.get(id)?.partners else return false
  any partner in partners {
    @census.people[partner].is_alive and year - @census.people[partner].born >= 65
  }
}

// Parents should be within 28 minutes, or 14 if one of them is at least 65 in the given year.
pub spec fn Housing.is_near_parents_of(self, partner: PersonId, from: Plot, year: Int) -> Bool {
  person = @census.people.get(partner) else return true
  @walk_to_parents_of(partner, from) <= if @has_old_partner(person.parents, year) { 14 } else { 28 }
}

pub spec fn Housing.is_near_parents(self, family: FamilyId, from: Plot, year: Int) -> Bool {
  opaque

  partners = @census.families.get(family)?.partners else return true
  @is_near_parents_of(partners[0], from, year) and @is_near_parents_of(partners[1], from, year)
}

// A death can only take away a walk, or allow a longer one.
pub proof fn deaths_leave_it_near(
  before: Housing,
  after: Housing,
  family: FamilyId,
  from: Plot,
  year: Int,
) {
  require identical(after.stock, before.stock) and after.census.carries_on_from(before.census)
  require every couple: FamilyId {
    not after.homes.has(couple) or after.homes.get(couple) == before.homes.get(couple)
  }

  require family < before.census.families.size
  claim if before.is_near_parents(family, from, year) { after.is_near_parents(family, from, year) }
}

pub spec fn Housing.walk_to_child(self, child: PersonId, from: Plot) -> Int {
  person = @census.people.get(child) else return 0
  if person.is_alive { @walk_to(person.pairing, from) } else { 0 }
}

pub spec fn Housing.walk_to_children(self, family: FamilyId, from: Plot) -> Int {
  opaque

  children = @census.families.get(family)?.children else return 0
  children.sum(child => @walk_to_child(child, from))
}

// The shorter walk to the parents wins, then the shorter walk to the children, then the older home.
pub spec fn Housing.prefers(self, family: FamilyId, a: BuildingId, b: BuildingId) -> Bool {
  here = @stock.buildings.get(a)?.plot else return false
  there = @stock.buildings.get(b)?.plot else return false
  for_parents = @walk_to_parents(family, here) - @walk_to_parents(family, there)
  for_children = @walk_to_children(family, here) - @walk_to_children(family, there)
  if for_parents != 0 {
    for_parents < 0
  } else if for_children != 0 {
    for_children < 0
  } else {
    a < b
  }
}

pub spec fn Housing.is_best_home(self, family: FamilyId, id: BuildingId) -> Bool {
  @is_vacant(id) and every other in 0..@stock.buildings.size {
    if other != id and @is_vacant(other) { @prefers(family, id, other) }
  }
}

pub spec fn Housing.best_home(self, family: FamilyId) -> BuildingId? {
  opaque

  id = try range_list(0, @stock.buildings.size).first_where(id => @is_best_home(family, id))
  id
}

// The ties leave no room for two best homes.
pub proof fn is_the_only_best(housing: Housing, family: FamilyId, home: BuildingId) {
  require housing.is_best_home(family, home)
  claim housing.best_home(family) == home
}

// The living families who have no home, in the order that they paired off.
pub spec fn Housing.queue(self) -> [Int] {
  opaque

  range_list(0, @census.families.size).filter(family => @is_waiting(family))
}

pub spec fn Housing.is_waiting(self, family: FamilyId) -> Bool {
  @census.is_living(family) and not @homes.has(family)
}

pub proof fn is_the_queue(housing: Housing, families: [FamilyId]) {
  require every family: FamilyId { families.has(family) == housing.is_waiting(family) }
  require families.strictly_sorted((a, b) => a < b)
  claim families == housing.queue()

  all = range_list(0, housing.census.families.size)
  prove every family in families { family < all.size and all[family] == family }
  same_members_sorted<Int>(families, housing.queue(), (a, b) => a < b)
}

pub spec fn Housing.with_home(self, family: FamilyId, home: BuildingId) -> Housing {
  Housing { ..self, homes: @homes.with_entry(family, home) }
}

pub spec fn Housing.after_turn_of(self, family: FamilyId) -> Housing {
  home = @best_home(family) else return self
  @with_home(family, home)
}

// Each family in turn takes the best of the homes that those before it have left.
pub spec fn Housing.after_turns_of(self, queue: [FamilyId]) -> Housing {
  last = queue.last() else return self
  @after_turns_of(queue[..queue.size - 1]).after_turn_of(last)
}

pub spec fn Housing.after_choosing(self) -> Housing { @after_turns_of(@queue()) }
