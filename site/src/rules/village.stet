// The buildings and the people together: who lives where, and how a family chooses a home.
import random { Rng }

import ./census { Census, FamilyId, LifeEvent }
import ./choosing { Housing }
import ./new_home
import ./ring { Plot }
import ./stock { BuildingId, Kind, Stock }
import ./walks { Ground, Walks, shortest_walk }

// A family's time in a home, however it came there. `name` is what it was called as it came.
pub data Tenancy { family: FamilyId, home: BuildingId, name: Text }

pub type Unplaced = not_waiting | no_home_for_them

pub type Village {
  pub readonly year: Int = 0,
  pub readonly stock: Stock,
  pub readonly census: Census,
  pub readonly homes: Map<FamilyId, BuildingId> = Map(),
  // The last year in which each family had its home taken down.
  pub readonly uprooted: Map<FamilyId, Int> = Map(),
  // The last year in which each family moved house. A waiting family's taking a home doesn't count.
  pub readonly moved: Map<FamilyId, Int> = Map(),
}
  // Nobody lives in a school, or in a house that has been taken down.
  claim every _, home in @homes { is_standing_home(@stock, home) }
  // No home has two families.
  claim every family, home in @homes {
    every other, other_home in @homes { family == other or home != other_home }
  }

fn is_standing_home(stock: Stock, id: BuildingId) -> Bool {
  id < stock.buildings.size
    and stock.buildings[id].kind == :home
    and stock.buildings[id].is_standing()
}

pub spec fn Village.housing(self) -> Housing {
  Housing { stock: @stock, census: @census, homes: SpecMap.of(@homes) }
}

pub fn Village.new(take census: Census) -> Village { Village { stock: Stock(), census } }

pub fn Village.raise(edit self, kind: Kind, plot: Plot) -> BuildingId {
  @stock.raise(kind, plot, @year)
}

// The builders on Earth finished in good time, so their orchards are already in fruit.
pub fn Village.raise_before_launch(edit self, kind: Kind, plot: Plot) -> BuildingId {
  @stock.raise(kind, plot, -10)
}

// A family that lived there is left waiting for another.
pub fn Village.take_down(edit self, plot: Plot) -> BuildingId {
  id = @stock.take_down(plot, @year)
  for family, home in @homes {
    invariant every it: FamilyId {
      has_lost = @homes.get(it) == id and not _rest.has(it)
      @uprooted.get(it) == if has_lost { @year } else { (old @uprooted).get(it) }
    }

    if home == id { @uprooted[family] = @year }
  }

  @homes.retain((_, home) => home != id)
  id
}

// Whoever lives in either home goes to the other. moving.stet says whether they would agree to.
pub fn Village.exchange(edit self, here: BuildingId, there: BuildingId) {
  require is_standing_home(@stock, here) and is_standing_home(@stock, there)

  (leaving, coming) = (@family_in(here), @family_in(there))
  if leaving is some(family) { (@homes[family], @moved[family]) = (there, @year) }
  if coming is some(family) { (@homes[family], @moved[family]) = (here, @year) }
}

pub fn Village.plot_of(self, id: BuildingId) -> Plot { @stock.buildings[id].plot }

pub fn Village.family_in(self, home: BuildingId) -> FamilyId? {
  @homes.keys().first_where(family => @homes.get(family) == home)
}

pub fn Village.tenancy_of(self, family: FamilyId, home: BuildingId) -> Tenancy {
  Tenancy { family, home, name: @census.household_name(family) }
}

pub fn Village.is_vacant(self, id: BuildingId) -> Bool {
  claim result == @housing().is_vacant(id)

  is_standing_home(@stock, id) and not @homes.any((_, home) => home == id)
}

pub fn Village.ground(self) -> Ground { ground_of(@stock) }

pub fn ground_of(stock: Stock) -> Ground {
  claim every plot in 0..ring.plot_count {
    result.is_lane[plot] == any it in stock.buildings { it.kind == :lane and it.stands_on(plot) }
  }

  var ground = Ground {}
  for building in stock.buildings {
    if building.kind == :lane and building.is_standing() { ground.is_lane[building.plot] = true }
  }

  ground
}

// The families who have no home, in the order in which they'll choose.
pub fn Village.waiting(self) -> List<FamilyId> {
  claim result == @housing().queue()

  found = @census.households().filter(family => not @homes.has(family))
  proof choosing.is_the_queue(@housing(), found)
  found
}

// Families are numbered as they pair off, and choose in that order, even after losing a home.
pub fn is_ahead_in_line(family: FamilyId, other: FamilyId) -> Bool { family < other }

// The waiting families who will choose before this one, in their order.
pub fn Village.ahead_of(self, family: FamilyId) -> List<FamilyId> {
  @waiting().filter(other => is_ahead_in_line(other, family))
}

// Whether they paired off this year, whatever has become of them since.
pub fn Village.has_just_paired(self, family: FamilyId) -> Bool {
  @census.families[family].paired == @year
}

// Whether a waiting family has yet to have a home, or a turn to choose one.
pub fn Village.awaits_first_turn(self, family: FamilyId) -> Bool {
  @has_just_paired(family) and not @uprooted.has(family)
}

// Where a couple can be visited. A house in which only their children are left doesn't count.
pub fn Village.doorstep_of(self, couple: FamilyId) -> Plot? {
  claim result == @housing().door_of(couple)

  if @census.living_partners(couple).is_empty() { return none }
  @plot_of(try @homes.get(couple))
}

// The homes of each living partner's parents, for those who have parents to visit.
pub fn Village.parents_plots(self, family: FamilyId) -> List<Plot> {
  claim every from: Plot {
    @walk_to_each(result, from) == @housing().walk_to_parents(family, from)
  }

  @census.living_partners(family).filter_map(partner => @doorstep_of(try partner.parents))
}

// The homes of the living children who have paired off.
fn Village.childrens_plots(self, family: FamilyId) -> List<Plot> {
  claim every from: Plot {
    @walk_to_each(result, from) == @housing().walk_to_children(family, from)
  }

  children = @census.families[family].children
  var plots = List<Plot>()
  for at, id in children {
    invariant every from: Plot {
      @walk_to_each(plots, from) == children[..at].sum(it => @housing().walk_to_child(it, from))
    }

    child = @census.people[id]
    if child.is_alive and child.pairing is some(couple) and @doorstep_of(couple) is some(plot) {
      plots.push(plot)
    }
  }

  plots
}

pub spec fn Village.walk_to_each(self, plots: [Plot], from: Plot) -> Int {
  plots.sum(plot => shortest_walk(ground_of(@stock), from, plot))
}

pub fn Village.walks_to(self, plots: [Plot]) -> List<Walks> {
  claim result.size == plots.size
  claim every i, walks in result { walks.goal == plots[i] and walks.ground == @ground() }
  claim every from: Plot {
    result.sum(walks => walks.minutes_from(from)) == @walk_to_each(plots, from)
  }

  ground = @ground()
  plots.map(plot => Walks(ground, plot))
}

pub fn combined_walk(from: Plot, relatives: [Walks]) -> Int {
  relatives.sum(walks => walks.minutes_from(from))
}

// The walks to a family's parents, and to their grown children.
data Relatives { parents: List<Walks>, children: List<Walks> }

// What a family compares homes by.
fn Relatives.walks_from(self, plot: Plot) -> (Int, Int) {
  (combined_walk(plot, @parents), combined_walk(plot, @children))
}

fn Village.relatives_of(self, family: FamilyId) -> Relatives {
  claim every from: Plot {
    combined_walk(from, result.parents) == @housing().walk_to_parents(family, from)
  }

  claim every from: Plot {
    combined_walk(from, result.children) == @housing().walk_to_children(family, from)
  }

  Relatives {
    parents: @walks_to(@parents_plots(family)),
    children: @walks_to(@childrens_plots(family)),
  }
}

// The vacant home with the shortest combined walk to the family's parents. A tie goes to the home
// that's nearest to their grown children, and then to the oldest.
pub fn Village.choice_of(self, family: FamilyId) -> BuildingId? {
  claim (result is none) == every id in 0..@stock.buildings.size { not @housing().is_vacant(id) }
  claim if result is some(chosen) { @housing().is_best_home(family, chosen) }

  relatives = @relatives_of(family)
  @vacant_homes().min_by(id => relatives.walks_from(@plot_of(id)))
}

// Those of the plots on which the family would take a new home, if it were their turn to choose. It
// has to beat every vacant home outright, since a tie goes to the older.
pub fn Village.plots_preferred_by(self, family: FamilyId, plots: [Plot]) -> List<Plot> {
  claim every plot: Plot {
    result.has(plot) == (plots.has(plot) and new_home.is_preferred(@housing(), family, plot))
  }

  relatives = @relatives_of(family)
  vacant = @vacant_homes()
  plots.filter(plot => vacant.all(id => {
    relatives.walks_from(plot) < relatives.walks_from(@plot_of(id))
  }))
}

pub fn Village.vacant_homes(self) -> List<BuildingId> {
  claim every id in result { @is_vacant(id) }
  claim every id in 0..@stock.buildings.size {
    if @is_vacant(id) { result.has(id) }
  }

  claim every later in 0..result.size {
    every earlier in 0..later { result[earlier] < result[later] }
  }

  var found = List<BuildingId>()
  for id in 0..@stock.buildings.size {
    if @is_vacant(id) { found.push(id) }
  }

  found
}

// Gives a waiting family the home that it chooses, if any is vacant.
pub fn Village.settle(edit self, family: FamilyId) -> BuildingId? {
  require not @homes.has(family)
  claim result == (old self).housing().best_home(family)
  claim identical(@housing(), (old self).housing().after_turn_of(family))
  claim identical(self, Village { ..old self, homes: @homes })

  // The claims above would still hold if the rule never found a best home, and this wouldn't.
  claim (result is none) == every id in 0..@stock.buildings.size { not (old self).is_vacant(id) }

  home = try @choice_of(family)
  proof choosing.is_the_only_best(@housing(), family, home)
  @homes[family] = home
  home
}

pub fn Village.settle_everyone(edit self) -> List<Tenancy> {
  claim identical(@housing(), (old self).housing().after_choosing())
  claim identical(self, Village { ..old self, homes: @homes })
  claim every tenancy in result {
    @homes.get(tenancy.family) == tenancy.home and not (old @homes).has(tenancy.family)
  }

  // Nobody is turned out to make room, or left waiting while a home stands empty. The first claim
  // only says that the rule is followed, so these two stay in case the rule itself does such harm.
  claim every family, home in old @homes { @homes.get(family) == home }
  claim every family in (old self).waiting() {
    @homes.has(family) or every id in 0..@stock.buildings.size { not @is_vacant(id) }
  }

  var tenancies = List<Tenancy>()
  queue = @waiting()
  for at, family in queue {
    // Each family chooses from what those before it have left.
    invariant identical(@housing(), (old self).housing().after_turns_of(queue[..at]))

    if @settle(family) is some(home) { tenancies.push(@tenancy_of(family, home)) }
  }

  tenancies
}

// Who will live where when the year turns, unless something is built or taken down first.
pub fn Village.forecast(self) -> Village {
  claim identical(result.housing(), @housing().after_choosing())

  var trial = copy self
  _ = trial.settle_everyone()
  trial
}

// The home on a waiting family's card.
pub fn Village.forecast_for(self, family: FamilyId) -> BuildingId {
  claim succeeds
    == (@housing().is_waiting(family) and @housing().after_choosing().homes.has(family))
  claim if succeeds { @housing().after_choosing().homes.get(family) == result }

  if not @waiting().has(family) { fail Unplaced.not_waiting }
  @forecast().homes.get(family) else fail Unplaced.no_home_for_them
}

// One family's `move_in` order, which gives them their forecast home early. That's only sure to be
// their own choice of the vacant homes if they're first in line.
pub fn Village.move_in(edit self, family: FamilyId) -> Tenancy {
  home = @forecast_for(family)
  @homes[family] = home
  @tenancy_of(family, home)
}

// Everyone gets a year older, and a home falls vacant when the last of its family has gone.
pub fn Village.grow_older(edit self, edit rng: Rng) -> List<LifeEvent> {
  claim identical(@stock, old @stock) and @year == old @year + 1
  claim identical(@moved, old @moved) and identical(@uprooted, old @uprooted)
  claim @census.carries_on_from(old @census)
    and @census.are_unrelated_from(old @census.families.size)
  claim every family: FamilyId {
    @homes.get(family) == if @census.is_living(family) { (old @homes).get(family) } else { none }
  }

  @year += 1
  events = @census.live_through(@year, edit rng)
  households = @census.households()
  @homes.retain((family, _) => households.has(family))
  events
}
