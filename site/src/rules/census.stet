// Everyone who has lived aboard, and how they grow up, pair off, have children and die.
import random { Rng }

import ./names

pub const school_age = 5
pub const grown_age = 18
pub const pairing_age = 21
pub const old_age = 65

const widest_age_gap = 14
const last_age_for_children = 46

// These are positions in the census's lists, from which nothing is ever removed.
pub type PersonId = Size
pub type FamilyId = Size

pub data Person {
  name: Text,
  born: Int,
  lifespan: Int,
  is_alive: Bool = true,
  // The founders left their parents on Earth.
  parents: FamilyId? = none,
  pairing: FamilyId? = none,
}

pub fn Person.age(self, year: Int) -> Int { year - @born }

// People live with their parents until they pair off.
pub fn Person.household(self) -> FamilyId? {
  if @pairing is none { @parents } else { @pairing }
}

pub data Family { partners: [PersonId; 2], paired: Int, children: List<PersonId> = [] }

pub type LifeEvent = died(PersonId) | paired(FamilyId) | born(PersonId)

pub type Census { pub readonly people: List<Person> = [], pub readonly families: List<Family> = [] }
  // Each family and its people point at one another.
  claim every id, family in @families {
    every partner in family.partners { partner < @people.size and @people[partner].pairing == id }
  }
  claim every id, family in @families {
    every child in family.children { child < @people.size and @people[child].parents == id }
  }
  claim every id, person in @people {
    if person.parents is some(family) {
      family < @families.size and @families[family].children.has(id)
    }
  }
  claim every id, person in @people {
    if person.pairing is some(family) {
      family < @families.size and @families[family].partners.has(id)
    }
  }
  // Parents paired off before their children did, so they choose a home first.
  claim every id, family in @families {
    every partner in family.partners {
      if @people[partner].parents is some(parents) { parents < id }
    }
  }
  claim every method { @carries_on_from(old self) }

// Nobody's parents, partner or year of birth change, the dead stay dead, and each new couple comes
// after all of the earlier ones.
pub spec fn Census.carries_on_from(self, earlier: Census) -> Bool {
  earlier.people.size <= @people.size
    and earlier.families.size <= @families.size
    and (every id, was in earlier.people {
      now = @people[id]
      now.parents == was.parents and now.born == was.born and (was.is_alive or not now.is_alive)
    })
    and every id, was in earlier.families {
      @families[id].partners == was.partners and @families[id].paired == was.paired
    }
}

// A family lasts while one of its partners is alive, or a child who hasn't paired off.
pub spec fn Census.is_living(self, family: FamilyId) -> Bool {
  any person in @people {
    person.is_alive
      and (person.pairing == family or (person.pairing is none and person.parents == family))
  }
}

spec fn Census.parents_of(self, id: PersonId) -> [PersonId] {
  family = @people.get(id)?.parents else return []
  @families[family].partners[..]
}

spec fn Census.are_siblings(self, a: PersonId, b: PersonId) -> Bool {
  family = @people.get(a)?.parents else return false
  @people.get(b)?.parents == family
}

// Whether `a` is a parent, a grandparent, a sibling, an aunt or uncle, or a first cousin of `b`.
pub spec fn Census.is_close_kin(self, a: PersonId, b: PersonId) -> Bool {
  @are_siblings(a, b) or any parent in @parents_of(b) {
    a == parent
      or @parents_of(parent).has(a)
      or @are_siblings(a, parent)
      or any other in @parents_of(a) { @are_siblings(other, parent) }
  }
}

pub spec fn Census.are_unrelated(self, a: PersonId, b: PersonId) -> Bool {
  a != b and not @is_close_kin(a, b) and not @is_close_kin(b, a)
}

// None of the couples from this one on are close kin.
pub spec fn Census.are_unrelated_from(self, first: FamilyId) -> Bool {
  every id in first..@families.size {
    @are_unrelated(@families[id].partners[0], @families[id].partners[1])
  }
}

proof fn kinship_never_changes(earlier: Census, later: Census) {
  require later.carries_on_from(earlier)
  claim every a in 0..earlier.people.size {
    every b in 0..earlier.people.size { later.are_unrelated(a, b) == earlier.are_unrelated(a, b) }
  }
}

pub fn Census.new() -> Census { Census {} }

pub fn Census.add_person(edit self, born: Int, parents: FamilyId?, edit rng: Rng) -> PersonId {
  id = @people.size
  lifespan = rng.between(72, 92)
  @people.push(Person { name: @unused_name(edit rng), born, lifespan, parents })
  if parents is some(family) { @families[family].children.push(id) }
  id
}

// Names come round again, but not while their last bearer is alive.
fn Census.unused_name(self, edit rng: Rng) -> Text {
  taken = Set.of(@living().map(person => person.name))
  rng.choice(names.people.filter(name => not taken.has(name))) else "Number {@people.size}"
}

pub fn Census.pair(edit self, first: PersonId, second: PersonId, year: Int) -> FamilyId {
  require @people[first].pairing is none and @people[second].pairing is none

  id = @families.size
  @families.push(Family { partners: [first, second], paired: year })
  @people[first].pairing = id
  @people[second].pairing = id
  id
}

pub fn Census.living(self) -> List<Person> { @people.filter(person => person.is_alive) }

pub fn Census.living_partners(self, family: FamilyId) -> List<Person> {
  @families[family].partners.map(id => @people[id]).filter(person => person.is_alive)
}

// The living partners, and then the children who haven't left.
pub fn Census.members(self, family: FamilyId) -> List<Person> {
  children = @families[family].children.map(id => @people[id])
  @living_partners(family) + children.filter(child => child.is_alive and child.pairing is none)
}

// The families that still have members, in the order that they paired off.
pub fn Census.households(self) -> List<FamilyId> {
  claim every family: FamilyId { result.has(family) == @is_living(family) }
  claim result.strictly_sorted((a, b) => a < b)

  var found = Set<FamilyId>()
  for at, person in @people {
    invariant every family: FamilyId {
      found.has(family) == any it in @people[..at] { it.is_alive and it.household() == family }
    }

    if person.is_alive and person.household() is some(family) { found.add(family) }
  }

  found.keys().sorted()
}

// A family goes by its living partners' names, or else by those of the children who are left.
pub fn Census.household_name(self, family: FamilyId) -> Text {
  partners = @living_partners(family)
  named = if partners.is_empty() { @members(family) } else { partners }
  named.map(person => person.name).join(" & ")
}

pub fn Census.couple_name(self, family: FamilyId) -> Text {
  @families[family].partners.map(id => @people[id].name).join(" & ")
}

// Brings everyone to the given year, and returns what happened on the way.
pub fn Census.live_through(edit self, year: Int, edit rng: Rng) -> List<LifeEvent> {
  // Close kin never pair off.
  claim @are_unrelated_from(old @families.size)

  @bury_the_dead(year) + @pair_off(year, edit rng) + @have_children(year, edit rng)
}

fn Census.bury_the_dead(edit self, year: Int) -> List<LifeEvent> {
  claim @families.size == old @families.size

  var events = List<LifeEvent>()
  for id, edit person in @people {
    if person.is_alive and person.age(year) >= person.lifespan {
      person.is_alive = false
      events.push(:died(id))
    }
  }

  events
}

fn Census.pair_off(edit self, year: Int, edit rng: Rng) -> List<LifeEvent> {
  claim @are_unrelated_from(old @families.size)

  var events = List<LifeEvent>()
  for id in @singles(year) {
    invariant @carries_on_from(old self) and @are_unrelated_from(old @families.size)

    if @people[id].pairing is not none or not rng.chance(0.2) { continue }
    suitors = @singles(year).filter(other => @could_pair(id, other))
    other = rng.choice(suitors) else continue
    prove @are_unrelated(id, other)
    spec before = self
    events.push(:paired(@pair(id, other, year)))
    proof kinship_never_changes(before, self)
  }

  events
}

fn Census.singles(self, year: Int) -> List<PersonId> {
  claim every id in result { id < @people.size and @people[id].pairing is none }

  var found = List<PersonId>()
  for id, person in @people {
    if person.is_alive and person.pairing is none and person.age(year) >= pairing_age {
      found.push(id)
    }
  }

  found
}

fn Census.could_pair(self, a: PersonId, b: PersonId) -> Bool {
  claim if result and @people[a].pairing is none and @people[b].pairing is none {
    @are_unrelated(a, b)
  }

  are_kin = @forebears(a).any(family => @forebears(b).has(family))
  a != b and not are_kin and (@people[a].born - @people[b].born).abs() <= widest_age_gap
}

// A person's parents and grandparents.
fn Census.forebears(self, id: PersonId) -> List<FamilyId> {
  parents = @people[id].parents else return []
  [parents] + @families[parents].partners.filter_map(parent => @people[parent].parents)
}

// The ship can only feed so many, so families are smaller when the young are numerous.
table children_allowed(young_people: Int) -> Int {
  0..=18  => 5
  19..=22 => 4
  23..=26 => 3
  27..=31 => 2
  else    => 1
}

fn Census.have_children(edit self, year: Int, edit rng: Rng) -> List<LifeEvent> {
  claim @families.size == old @families.size

  allowed = children_allowed(@living().count(person => person.age(year) < 40))
  var events = List<LifeEvent>()
  for family in @households() {
    if @families[family].children.size < allowed
        and @could_have_child(family, year)
        and rng.chance(0.3) {
      events.push(:born(@add_person(year, family, edit rng)))
    }
  }

  events
}

fn Census.could_have_child(self, id: FamilyId, year: Int) -> Bool {
  family = @families[id]
  partners = @living_partners(id)
  partners.size == 2
    and partners.any(partner => partner.age(year) <= last_age_for_children)
    and year - family.paired >= 2
    and family.children.all(child => @people[child].age(year) >= 2)
}
