// What each household wants from the village, and whether it has it.
import ./census { FamilyId, Person, PersonId }
import ./ring { Plot }
import ./stock { Building, BuildingId, Kind }
import ./village { Village }
import ./walks { Walks, shortest_walk }

// The longest walks that people are happy with, in minutes.
pub const to_parents = 28
pub const to_old_parents = 14
pub const to_school = 24
pub const to_orchard = 16

pub const families_per_school = 5
pub const families_per_orchard = 4
pub const years_to_fruit = 3
pub const most_neighbors = 2
pub const years_to_settle = 6
pub const years_to_settle_after_moving = 2

pub data Errand { to: Plot, minutes: Int, limit: Int }

pub fn Errand.is_short(self) -> Bool { @minutes <= @limit }

// A household's place at a school or an orchard. If it has none, the errand is to the nearest one.
pub type Place = given(Errand) | full(Errand) | too_far(Errand) | missing

pub type Wish =
  | home
  | parents(of: Text, errand: Errand)
  | school(Place)
  | orchard(Place)
  | room(neighbors: Int)
  | roots(years_left: Int)

pub fn Wish.is_met(self) -> Bool {
  match self {
    :home | :roots(_) => false
    :parents(_, errand) => errand.is_short()
    :school(place) | :orchard(place) => place is :given(_)
    :room(neighbors) => neighbors <= most_neighbors
  }
}

pub fn Wish.errand(self) -> Errand? {
  match self {
    :parents(_, errand) => errand
    :school(place) | :orchard(place) => match place {
      :given(errand) | :full(errand) | :too_far(errand) => errand
      :missing => none
    }
    else => none
  }
}

pub data Household { key family: FamilyId, home: BuildingId?, wishes: List<Wish> }

pub fn Household.unmet(self) -> List<Wish> { @wishes.filter(wish => not wish.is_met()) }

// The wishes that take this household to a plot.
pub fn Household.wishes_for(self, plot: Plot) -> List<Wish> {
  @wishes.filter(wish => wish.errand()?.to == plot)
}

pub fn families_served(households: [Household], plot: Plot) -> Int {
  households.count(household => household.wishes_for(plot).any(wish => wish.is_met()))
}

// The percentage of its wishes that are met, averaged over the households and rounded down.
pub fn contentment(households: [Household]) -> Int {
  if households.is_empty() { return 100 }

  // Any number of wishes up to six divides this, so nothing is rounded until the end.
  whole = 60
  met = households.sum(it => whole * it.wishes.count(wish => wish.is_met()) / it.wishes.size)
  100 * met / (whole * households.size)
}

spec fn has_nothing(household: Household, family: FamilyId) -> Bool {
  household.family == family and household.wishes.size == 1 and not household.wishes[0].is_met()
}

// Every household's wishes. A couple who have just paired off are left out until they've had a
// home, or their turn to choose one.
pub fn survey(village: Village) -> List<Household> {
  // Nobody drops out of the count by losing their home.
  claim every family, _ in village.uprooted {
    if village.housing().is_waiting(family) { result.any(it => has_nothing(it, family)) }
  }

  ground = village.ground()
  var doors = Map<FamilyId, Walks>()
  for family, home in village.homes {
    invariant every it, _ in doors { village.homes.has(it) }

    doors[family] = Walks(ground, village.plot_of(home))
  }

  pupils = doors.keys().filter(family => has_pupils(village, family))
  schools =
    share_out(doors, pupils, working_plots(village, :school), families_per_school, to_school)
  orchards = share_out(
    doors,
    doors.keys(),
    working_plots(village, :orchard),
    families_per_orchard,
    to_orchard,
  )

  var households = List<Household>()
  living = village.census.households()
  for at, family in living {
    invariant every it in living[..at] {
      if village.uprooted.has(it) and not village.homes.has(it) {
        households.any(household => has_nothing(household, it))
      }
    }

    if doors.get(family) is some(door) {
      var wishes = visits(village, family, door, village.year)
      if schools.get(family) is some(place) { wishes.push(:school(place)) }
      if orchards.get(family) is some(place) { wishes.push(:orchard(place)) }
      wishes.append(comforts(village, family, door.goal))
      households.push(Household { family, home: village.homes.get(family), wishes })
    } else if not village.awaits_first_turn(family) {
      households.push(Household { family, home: none, wishes: [:home] })
    }
  }

  households
}

pub fn is_pupil(person: Person, year: Int) -> Bool {
  census.school_age <= person.age(year) < census.grown_age
}

fn has_pupils(village: Village, family: FamilyId) -> Bool {
  village.census.members(family).any(person => is_pupil(person, village.year))
}

// A new orchard has to grow before it feeds anyone.
pub fn is_working(building: Building, year: Int) -> Bool {
  building.kind != :orchard or year - building.raised >= years_to_fruit
}

// Where the schools are, or the orchards that are in fruit.
fn working_plots(village: Village, kind: Kind) -> List<Plot> {
  village.stock.buildings
    .filter(it => it.kind == kind and it.is_standing() and is_working(it, village.year))
    .map(it => it.plot)
}

// Where one partner's parents live, and the longest walk there that would do.
pub data Call { partner: Text, to: Plot, limit: Int }

// The limits go by the ages that the parents have in the given year.
pub fn calls_to_pay(village: Village, family: FamilyId, year: Int) -> List<Call> {
  claim every from: Plot {
    result.all(call => shortest_walk(village.ground(), from, call.to) <= call.limit)
      == village.housing().is_near_parents(family, from, year)
  }

  claim every from: Plot {
    village.walk_to_each(result.map(call => call.to), from)
      == village.housing().walk_to_parents(family, from)
  }

  village.census.families[family].partners.filter_map(id => call_to_pay(village, id, year))
}

pub fn call_to_pay(village: Village, id: PersonId, year: Int) -> Call? {
  claim every from: Plot {
    village.housing().walk_to_parents_of(id, from)
      == if result is some(call) { shortest_walk(village.ground(), from, call.to) } else { 0 }
  }

  claim if result is some(call) {
    call.limit
      == if village.housing().has_old_partner(village.census.people[id].parents, year) {
        14
      } else {
        28
      }
  }

  partner = village.census.people[id]
  if not partner.is_alive { return none }
  parents = try partner.parents
  to = try village.doorstep_of(parents)
  elders = village.census.living_partners(parents)
  is_old = elders.any(elder => elder.age(year) >= census.old_age)
  Call { partner: partner.name, to, limit: if is_old { to_old_parents } else { to_parents } }
}

pub fn visits(village: Village, family: FamilyId, door: Walks, year: Int) -> List<Wish> {
  claim if door.ground == village.ground() {
    result.all(wish => wish.is_met()) == village.housing().is_near_parents(family, door.goal, year)
  }

  claim every wish in result {
    wish is :parents(_, errand)
      and errand.minutes == shortest_walk(door.ground, door.goal, errand.to)
  }

  prove every to: Plot {
    door.minutes_from(to) == shortest_walk(door.ground, door.goal, to)
  } by {
    walks.is_the_shortest_walk(door, to)
  }

  calls_to_pay(village, family, year).map(call => {
    errand = Errand { to: call.to, minutes: door.minutes_from(call.to), limit: call.limit }
    Wish.parents(call.partner, errand)
  })
}

fn comforts(village: Village, family: FamilyId, plot: Plot) -> List<Wish> {
  neighbors = village.homes.count((_, home) => ring.are_touching(plot, village.plot_of(home)))
  var wishes: List<Wish> = [:room(neighbors)]
  settled_in = [
    village.uprooted.get(family).map(year => year + years_to_settle),
    village.moved.get(family).map(year => year + years_to_settle_after_moving),
  ]
  if settled_in.filter_map(year => year).max() is some(year) and village.year < year {
    wishes.push(:roots(year - village.year))
  }

  wishes
}

// Gives out the places at some schools or orchards, with the shortest walks served first.
fn share_out(
  doors: Map<FamilyId, Walks>,
  families: [FamilyId],
  plots: [Plot],
  capacity: Int,
  limit: Int,
) -> Map<FamilyId, Place> {
  var bids = List<(FamilyId, Errand)>()
  for family, door in doors {
    if not families.has(family) { continue }
    for to in plots {
      bids.push((family, Errand { to, minutes: door.minutes_from(to), limit }))
    }
  }

  bids.sort_by(((family, errand)) => (errand.minutes, family))
  var places = Map.of(families, family => (family, Place.missing)), taken = Map<Plot, Int>()
  for (family, errand) in bids {
    if places.get(family) is some(:given(_)) { continue }
    if errand.is_short() and (taken.get(errand.to) else 0) < capacity {
      taken.get_or_insert(errand.to, 0) += 1
      places[family] = :given(errand)
    } else if places.get(family) is some(:missing) {
      places[family] = if errand.is_short() { :full(errand) } else { :too_far(errand) }
    }
  }

  places
}
