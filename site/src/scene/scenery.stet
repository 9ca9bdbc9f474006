// What stands on each plot in some year, in the form that the picture needs.
import ../rules/ring { Plot }
import ../rules/stock { Beam, BuildingId, Kind }
import ../rules/village { Village }
import ../rules/walks { Ground }
import ./camera { Lens, Point }

pub data Structure {
  id: BuildingId,
  kind: Kind,
  plot: Plot,
  age: Int,
  // What each of its beams was part of just before, if anything.
  timbers: List<Kind?>,
  is_vacant: Bool,
}

pub data Scenery { year: Int, lots: List<Structure?>, ground: Ground }

// An earlier year is put together from the beams' histories, and all of its homes look lived in.
pub fn scenery_in(village: Village, year: Int) -> Scenery {
  beams = village.stock.all_beams()
  var lots = List<Structure?>.filled(ring.plot_count, none), ground = Ground {}
  for id, building in village.stock.buildings {
    if building.raised > year or (building.lowered is some(end) and end <= year) { continue }
    ground.is_lane[building.plot] = building.kind == :lane
    lots[building.plot] = Structure {
      id,
      kind: building.kind,
      plot: building.plot,
      age: year - building.raised,
      timbers: beams.filter(beam => beam.uses.has(id)).map(beam => use_before(village, beam, id)),
      is_vacant: year == village.year and village.is_vacant(id),
    }
  }

  Scenery { year, lots, ground }
}

fn use_before(village: Village, beam: Beam, id: BuildingId) -> Kind? {
  earlier = try beam.uses.last_where(use => use < id)
  village.stock.buildings[earlier].kind
}

// The plot of the nearest building that's drawn over this point, or else of the land that's there.
// With `only`, the other kinds of building are seen through.
pub fn Scenery.plot_under(self, lens: Lens, point: Point, only: Kind? = none) -> Plot? {
  for lot in @lots {
    structure = lot else continue
    if only is some(kind) and structure.kind != kind { continue }
    frame = lens.frame_of(structure.plot)
    heights: List<F64> = match structure.kind {
      :lane => []
      :gantry | :mast | :school => [0.25, 0.7]
      else => [0.25]
    }

    if heights.any(up => frame.at(0.0, up, -0.1).distance_to(point) < frame.scale() * 0.32) {
      return structure.plot
    }
  }

  lens.plot_under(point)
}
