// What stands on each plot in some year, in the form that the picture needs.
import ../rules/ring { Plot }
import ../rules/stock { Beam, BuildingId, Kind }
import ../rules/village { Village }
import ../rules/walks { Ground }

pub data Structure {
  id: BuildingId,
  kind: Kind,
  plot: Plot,
  age: Int,
  // What each of its beams was part of just before, if anything.
  timbers: List<Kind?>,
  is_vacant: Bool,
}

pub data Scenery { year: Int, lots: List<Structure?>, ground: Ground }

// An earlier year is put together from the beams' histories, and all of its homes look lived in.
pub fn scenery_in(village: Village, year: Int) -> Scenery {
  beams = village.stock.all_beams()
  var lots = List<Structure?>.filled(ring.plot_count, none), ground = Ground {}
  for id, building in village.stock.buildings {
    if building.raised > year or (building.lowered is some(end) and end <= year) { continue }
    ground.is_lane[building.plot] = building.kind == :lane
    lots[building.plot] = Structure {
      id,
      kind: building.kind,
      plot: building.plot,
      age: year - building.raised,
      timbers: beams.filter(beam => beam.uses.has(id)).map(beam => use_before(village, beam, id)),
      is_vacant: year == village.year and village.is_vacant(id),
    }
  }

  Scenery { year, lots, ground }
}

fn use_before(village: Village, beam: Beam, id: BuildingId) -> Kind? {
  earlier = try beam.uses.last_where(use => use < id)
  village.stock.buildings[earlier].kind
}
