// The ship's material. Beams move between the buildings and the spare pile, and each one lists the
// buildings that it has been part of.
import json { Json }

import ./ring { Plot }

pub const beam_count = 240

// The last three kinds were only needed for the launch.
pub table Kind | label: Str      | beams: Size {
  home         | "Home"          | 6
  school       | "School"        | 12
  orchard      | "Orchard"       | 3
  lane         | "Lane"          | 1
  gantry       | "Launch gantry" | 18
  cargo        | "Cargo stack"   | 12
  mast         | "Signal mast"   | 9
}

pub Kind is Json

// A building's position in `Stock.buildings`, where it stays after it's taken down.
pub type BuildingId = Size

pub data Beam { key number: Int, uses: List<BuildingId> = [] }

pub data Building { kind: Kind, plot: Plot, raised: Int, lowered: Int? = none, beams: List<Beam> }

pub fn Building.is_standing(self) -> Bool { @lowered is none }

pub fn Building.stands_on(self, plot: Plot) -> Bool { @is_standing() and @plot == plot }

pub type Refusal = plot_is_taken | too_few_beams | nothing_there

pub type Stock {
  // The top of the pile is last, so what was just taken down is used first.
  pub readonly spare: List<Beam>,
  pub readonly buildings: List<Building>,
}
  // No beam is made, lost or in two places.
  claim @spare.size + @buildings.sum(building => building.beams.size) == beam_count
  claim every number in 0..beam_count { copies_of(number, @spare, @buildings) == 1 }
  // A building has all of its beams while it stands, and none afterward.
  claim every building in @buildings {
    building.beams.size == if building.is_standing() { building.kind.beams } else { 0 }
  }
  // No building is forgotten. As many beams remember it as it took to build.
  claim every id, building in @buildings {
    witnesses_of(id, @spare, @buildings) == building.kind.beams
  }
  claim every id: BuildingId {
    id < @buildings.size or witnesses_of(id, @spare, @buildings) == 0
  }
  // Each plot has one building at most.
  claim every later in 0..@buildings.size {
    every earlier in 0..later {
      not (@buildings[later].is_standing()
        and @buildings[earlier].stands_on(@buildings[later].plot))
    }
  }
  // A beam's history ends with the building that it's in.
  claim every id, building in @buildings {
    every beam in building.beams { beam.uses.last() == id }
  }
  claim every method { @remembers(old self) }

spec fn copies_of(number: Int, spare: [Beam], buildings: [Building]) -> Int {
  spare.count(beam => beam.number == number)
    + buildings.sum(building => building.beams.count(beam => beam.number == number))
}

spec fn witnesses_of(id: BuildingId, spare: [Beam], buildings: [Building]) -> Int {
  spare.count(beam => beam.uses.has(id))
    + buildings.sum(building => building.beams.count(beam => beam.uses.has(id)))
}

spec fn Stock.beams(self) -> [Beam] { @spare + @buildings.flat_map(building => building.beams) }

// Nothing of the past is lost or rewritten. Each beam's history begins with all that it had, and
// the buildings that it names are still what and where they were, with the same years.
pub spec fn Stock.remembers(self, earlier: Stock) -> Bool {
  keeps_beams = every was in earlier.beams() {
    any beam in @beams() {
      beam.number == was.number and beam.uses.starts_with(was.uses)
    }
  }

  keeps_buildings = earlier.buildings.size <= @buildings.size
    and every id, was in earlier.buildings {
      now = @buildings[id]
      (now.kind, now.plot, now.raised) == (was.kind, was.plot, was.raised)
        and (was.is_standing() or now.lowered == was.lowered)
    }

  keeps_beams and keeps_buildings
}

pub spec fn Stock.can_raise(self, kind: Kind, plot: Plot) -> Bool {
  @spare.size >= kind.beams and every other in @buildings { not other.stands_on(plot) }
}

pub spec fn Stock.can_take_down(self, plot: Plot) -> Bool {
  any building in @buildings { building.stands_on(plot) }
}

// The only change is one new building, made from the top of the pile. Each of those beams has added
// the building to its history.
pub spec fn is_raising(before: Stock, after: Stock, kind: Kind, plot: Plot, year: Int) -> Bool {
  (id, left) = (before.buildings.size, before.spare.size - kind.beams)
  if left < 0 or after.buildings.size != id + 1 { return false }
  built = after.buildings[id]
  after.spare == before.spare[..left]
    and after.buildings[..id] == before.buildings
    and built.kind == kind
    and built.stands_on(plot)
    and built.raised == year
    and every i, beam in built.beams {
      was = before.spare[left + i]
      beam.number == was.number and beam.uses == was.uses + [id]
    }
}

// The only change is that the building on this plot has come down, and its beams are on top of the
// pile, just as they were.
pub spec fn is_taking_down(before: Stock, after: Stock, plot: Plot, year: Int) -> Bool {
  after.buildings.size == before.buildings.size and every id, was in before.buildings {
    if was.stands_on(plot) {
      after.spare == before.spare + was.beams
        and after.buildings[id] == Building { ..was, lowered: year, beams: [] }
    } else {
      after.buildings[id] == was
    }
  }
}

pub fn Stock.new() -> Stock {
  claim result.buildings.is_empty() and every beam in result.spare { beam.uses.is_empty() }

  Stock { spare: List.filled_by(beam_count, number => Beam { number }), buildings: [] }
}

pub fn Stock.standing_on(self, plot: Plot) -> BuildingId? {
  @buildings.find_where(building => building.stands_on(plot))
}

fn Beam.used_in(self, id: BuildingId) -> Beam { Beam { number: @number, uses: @uses + [id] } }

// Builds from the top of the pile. Each of those beams adds the building to its history.
pub fn Stock.raise(edit self, kind: Kind, plot: Plot, year: Int) -> BuildingId {
  claim succeeds == (old self).can_raise(kind, plot)
  claim if fails { identical(self, old self) }
  claim if succeeds {
    is_raising(old self, self, kind, plot, year) and result == old @buildings.size
  }

  if @standing_on(plot) is not none { fail Refusal.plot_is_taken }
  if @spare.size < kind.beams { fail Refusal.too_few_beams }
  id = @buildings.size
  keep = @spare.size - kind.beams
  beams = @spare[keep..].map(beam => beam.used_in(id))
  @spare.truncate(keep)
  @buildings.push(Building { kind, plot, raised: year, beams })
  id
}

// Puts every beam of a building on the pile, just as it is.
pub fn Stock.take_down(edit self, plot: Plot, year: Int) -> BuildingId {
  claim succeeds == (old self).can_take_down(plot)
  claim if fails { identical(self, old self) }
  claim if succeeds { is_taking_down(old self, self, plot, year) }
  claim if succeeds { (old @buildings)[result].stands_on(plot) }

  id = @standing_on(plot) else fail Refusal.nothing_there
  was = copy @buildings[id]
  @spare.extend(was.beams)
  @buildings[id] = Building { ..was, lowered: year, beams: [] }
  id
}

// Every beam on the ship, in order of number.
pub fn Stock.all_beams(self) -> List<Beam> {
  claim is_permutation(result, @beams())

  (@spare + @buildings.flat_map(building => building.beams)).sorted_by(beam => beam.number)
}
