// What stands on each plot in some year, in the form that the picture needs.
import ../rules/ring { Plot }
import ../rules/stock { Beam, BuildingId, Kind }
import ../rules/village { Village }
import ../rules/walks { Ground }
import ./buildings
import ./camera { Lens, Point }

pub data Structure {
  id: BuildingId,
  kind: Kind,
  plot: Plot,
  age: Int,
  // What each of its beams was part of just before, if anything.
  timbers: List<Kind?>,
  is_vacant: Bool,
}

pub data Scenery { year: Int, lots: List<Structure?>, ground: Ground }

// An earlier year is put together from the beams' histories, and all of its homes look lived in.
pub fn scenery_in(village: Village, year: Int) -> Scenery {
  beams = village.stock.all_beams()
  var lots = List<Structure?>.filled(ring.plot_count, none), ground = Ground {}
  for id, building in village.stock.buildings {
    if building.raised > year or (building.lowered is some(end) and end <= year) { continue }
    ground.is_lane[building.plot] = building.kind == :lane
    lots[building.plot] = Structure {
      id,
      kind: building.kind,
      plot: building.plot,
      age: year - building.raised,
      timbers: beams.filter(beam => beam.uses.has(id)).map(beam => use_before(village, beam, id)),
      is_vacant: year == village.year and village.is_vacant(id),
    }
  }

  Scenery { year, lots, ground }
}

fn use_before(village: Village, beam: Beam, id: BuildingId) -> Kind? {
  earlier = try beam.uses.last_where(use => use < id)
  village.stock.buildings[earlier].kind
}

// The buildings that are painted in a row, in the order that they're painted.
pub fn Scenery.buildings_in(self, row: ring.Row, lens: Lens) -> List<Structure> {
  @lots[ring.plot_at(0, row)..][..ring.columns]
    .filter_map(lot => lot)
    .filter(it => it.kind != :lane and camera.faces_us(lens.outline(it.plot)))
}

// The plot of the front building that's painted over this point, or else of the land that's there.
// A building of the `wanted` kind is found even behind the others.
pub fn Scenery.plot_under(self, lens: Lens, point: Point, wanted: Kind? = none) -> Plot? {
  var painted = List<Structure>()
  for row in reverse 0..ring.rows { painted.append(@buildings_in(row, lens)) }
  here = painted.filter(it => buildings.covers(lens.frame_of(it.plot), it, point))
  if here.last_where(it => it.kind == wanted) is some(found) { return found.plot }
  if here.last() is some(front) { return front.plot }

  // Nobody could be sure to hit a thin timber, so the gaps between them count too.
  for it in reverse painted {
    if buildings.frames(lens.frame_of(it.plot), it.kind, point) { return it.plot }
  }

  lens.plot_under(point)
}
