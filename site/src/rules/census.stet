// Everyone who has lived aboard, and how they grow up, pair off, have children and die.
import random { Rng }

import ./names

pub const school_age = 5
pub const grown_age = 18
pub const pairing_age = 21
pub const old_age = 65

const widest_age_gap = 14
const last_age_for_children = 46

// These are positions in the census's lists, from which nothing is ever removed.
pub type PersonId = Size
pub type FamilyId = Size

pub data Person {
  name: Text,
  born: Int,
  lifespan: Int,
  is_alive: Bool = true,
  // The founders left their parents on Earth.
  parents: FamilyId? = none,
  pairing: FamilyId? = none,
}

pub fn Person.age(self, year: Int) -> Int { year - @born }

// People live with their parents until they pair off.
pub fn Person.household(self) -> FamilyId? {
  if @pairing is none { @parents } else { @pairing }
}

pub data Family { partners: [PersonId; 2], paired: Int, children: List<PersonId> = [] }

pub type LifeEvent = died(PersonId) | paired(FamilyId) | born(PersonId)

pub type Census { pub readonly people: List<Person> = [], pub readonly families: List<Family> = [] }

pub fn Census.new() -> Census { Census {} }

pub fn Census.add_person(edit self, born: Int, parents: FamilyId?, edit rng: Rng) -> PersonId {
  id = @people.size
  lifespan = rng.between(72, 92)
  @people.push(Person { name: @unused_name(edit rng), born, lifespan, parents })
  if parents is some(family) { @families[family].children.push(id) }
  id
}

// Names come round again, but not while their last bearer is alive.
fn Census.unused_name(self, edit rng: Rng) -> Text {
  taken = Set.of(@living().map(person => person.name))
  rng.choice(names.people.filter(name => not taken.has(name))) else "Number {@people.size}"
}

pub fn Census.pair(edit self, first: PersonId, second: PersonId, year: Int) -> FamilyId {
  id = @families.size
  @families.push(Family { partners: [first, second], paired: year })
  @people[first].pairing = id
  @people[second].pairing = id
  id
}

pub fn Census.living(self) -> List<Person> { @people.filter(person => person.is_alive) }

pub fn Census.living_partners(self, family: FamilyId) -> List<Person> {
  @families[family].partners.map(id => @people[id]).filter(person => person.is_alive)
}

// The living partners, and then the children who haven't left.
pub fn Census.members(self, family: FamilyId) -> List<Person> {
  children = @families[family].children.map(id => @people[id])
  @living_partners(family) + children.filter(child => child.is_alive and child.pairing is none)
}

// The families that still have members, in the order that they paired off.
pub fn Census.households(self) -> List<FamilyId> {
  var found = Set<FamilyId>()
  for person in @people {
    if person.is_alive and person.household() is some(family) { found.add(family) }
  }

  found.keys().sorted()
}

// A family goes by its living partners' names, or else by those of the children who are left.
pub fn Census.household_name(self, family: FamilyId) -> Text {
  partners = @living_partners(family)
  named = if partners.is_empty() { @members(family) } else { partners }
  named.map(person => person.name).join(" & ")
}

pub fn Census.couple_name(self, family: FamilyId) -> Text {
  @families[family].partners.map(id => @people[id].name).join(" & ")
}

// Brings everyone to the given year, and returns what happened on the way.
pub fn Census.live_through(edit self, year: Int, edit rng: Rng) -> List<LifeEvent> {
  @bury_the_dead(year) + @pair_off(year, edit rng) + @have_children(year, edit rng)
}

fn Census.bury_the_dead(edit self, year: Int) -> List<LifeEvent> {
  var events = List<LifeEvent>()
  for id, edit person in @people {
    if person.is_alive and person.age(year) >= person.lifespan {
      person.is_alive = false
      events.push(:died(id))
    }
  }

  events
}

fn Census.pair_off(edit self, year: Int, edit rng: Rng) -> List<LifeEvent> {
  var events = List<LifeEvent>()
  for id in @singles(year) {
    if @people[id].pairing is not none or not rng.chance(0.2) { continue }
    suitors = @singles(year).filter(other => @could_pair(id, other))
    if rng.choice(suitors) is some(other) { events.push(:paired(@pair(id, other, year))) }
  }

  events
}

fn Census.singles(self, year: Int) -> List<PersonId> {
  var found = List<PersonId>()
  for id, person in @people {
    if person.is_alive and person.pairing is none and person.age(year) >= pairing_age {
      found.push(id)
    }
  }

  found
}

fn Census.could_pair(self, a: PersonId, b: PersonId) -> Bool {
  are_kin = @forebears(a).any(family => @forebears(b).has(family))
  a != b and not are_kin and (@people[a].born - @people[b].born).abs() <= widest_age_gap
}

// A person's parents and grandparents.
fn Census.forebears(self, id: PersonId) -> List<FamilyId> {
  parents = @people[id].parents else return []
  [parents] + @families[parents].partners.filter_map(parent => @people[parent].parents)
}

// The ship can only feed so many, so families are smaller when the young are numerous.
table children_allowed(young_people: Int) -> Int {
  0..=18  => 5
  19..=22 => 4
  23..=26 => 3
  27..=31 => 2
  else    => 1
}

fn Census.have_children(edit self, year: Int, edit rng: Rng) -> List<LifeEvent> {
  allowed = children_allowed(@living().count(person => person.age(year) < 40))
  var events = List<LifeEvent>()
  for family in @households() {
    if @families[family].children.size < allowed
        and @could_have_child(family, year)
        and rng.chance(0.3) {
      events.push(:born(@add_person(year, family, edit rng)))
    }
  }

  events
}

fn Census.could_have_child(self, id: FamilyId, year: Int) -> Bool {
  family = @families[id]
  partners = @living_partners(id)
  partners.size == 2
    and partners.any(partner => partner.age(year) <= last_age_for_children)
    and year - family.paired >= 2
    and family.children.all(child => @people[child].age(year) >= 2)
}
