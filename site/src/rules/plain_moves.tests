// A slow, plain model of moving house, written from the rules and sharing nothing with moving.stet.
import random

import ./census { FamilyId, PersonId }
import ./plain { plain_minutes }
import ./ring { Plot }
import ./village { Village }
import ./voyage { Voyage }
import ./steward

// The walk between each pair of homes, and where each family lives.
pub data Model { village: Village, minutes: Map<(Plot, Plot), Int>, doors: Map<FamilyId, Plot> }

pub fn home_plots(village: Village) -> List<Plot> {
  homes = village.stock.buildings.filter(it => it.kind == :home and it.lowered is none)
  homes.map(it => it.plot).sorted()
}

pub fn model_of(village: Village) -> Model {
  var minutes = Map<(Plot, Plot), Int>(), doors = Map<FamilyId, Plot>()
  for from in home_plots(village) {
    for to in home_plots(village) { minutes[(from, to)] = plain_minutes(village, from, to) }
  }

  for family, home in village.homes { doors[family] = village.stock.buildings[home].plot }
  Model { village, minutes, doors }
}

pub fn Model.families_on(self, plot: Plot) -> List<FamilyId> {
  @doors.keys().filter(family => @doors.get(family) == plot)
}

pub fn Model.doors_after(self, from: Plot, to: Plot) -> Map<FamilyId, Plot> {
  var doors = copy @doors
  for family in @families_on(from) { doors[family] = to }
  for family in @families_on(to) { doors[family] = from }
  doors
}

// Everyone whose walk to their parents is too long, with its minutes.
fn Model.long_walks(self, doors: Map<FamilyId, Plot>) -> Map<PersonId, Int> {
  (people, families) = (@village.census.people, @village.census.families)
  var found = Map<PersonId, Int>()
  for id, person in people {
    parents = person.parents else continue
    door = doors.get(person.pairing else continue) else continue
    goal = doors.get(parents) else continue
    living = families[parents].partners.filter(it => people[it].is_alive)
    eldest = living.map(it => @village.year - people[it].born).max() else continue
    minutes = @minutes.get((door, goal)) else panic("both are homes")
    if person.is_alive and minutes > if eldest >= 65 { 14 } else { 28 } { found[id] = minutes }
  }

  found
}

pub type Verdict =
  | nobody
  | no_home
  | wait_until(List<(FamilyId, Int)>)
  | spoiled(PersonId, minutes: Int)
  | no_use
  | mended(List<PersonId>)

// `upheavals` has the last year in which each family moved or had its home taken down.
pub fn Model.verdict(self, upheavals: Map<FamilyId, Int>, from: Plot, to: Plot) -> Verdict {
  if @families_on(from).is_empty() { return :nobody }
  if from == to or not home_plots(@village).has(to) { return :no_home }
  var waits = List<(FamilyId, Int)>()
  for family in @families_on(from) + @families_on(to) {
    year = upheavals.get(family) else continue
    if @village.year - year < 6 { waits.push((family, year + 6)) }
  }

  if not waits.is_empty() { return :wait_until(waits) }
  (before, after) = (@long_walks(@doors), @long_walks(@doors_after(from, to)))
  for person, minutes in after {
    if not before.has(person) { return :spoiled(person, minutes) }
  }

  mended = before.keys().filter(person => not after.has(person))
  if mended.is_empty() { :no_use } else { :mended(mended) }
}

// The moves that would be agreed to, with whose walks they'd mend. Each swap is there both ways.
pub fn agreed_moves(village: Village) -> List<(Plot, Plot, List<PersonId>)> {
  var upheavals = copy village.uprooted
  for family, year in village.moved { upheavals[family] = max(year, upheavals.get(family) else 0) }
  model = model_of(village)
  var found = List<(Plot, Plot, List<PersonId>)>()
  for from in home_plots(village) {
    for to in home_plots(village) {
      if model.verdict(upheavals, from, to) is :mended(people) { found.push((from, to, people)) }
    }
  }

  found
}

// A cared-for village some years out, in which a few families have just lost their homes, some
// new homes stand empty, and one move has been made if any could be.
pub fn restless_voyage(seed: u32) -> Voyage {
  var rng = random.new(seed), voyage = steward.stewarded(seed, 10 + rng.below(40))
  if rng.choice(agreed_moves(voyage.village)) is some((from, to, _)) {
    voyage.obey(:move(from, to))
  }

  for plot in home_plots(voyage.village) {
    if not rng.chance(0.15) { continue }
    voyage.obey(:take_down(plot))
  }

  for building in copy voyage.village.stock.buildings {
    if building.kind is :gantry | :cargo | :mast and building.is_standing() {
      voyage.obey(:take_down(building.plot))
    }
  }

  for _ in 0..10 {
    voyage.obey(:raise(:home, rng.below(ring.plot_count))) catch _ { continue }
  }

  voyage
}
