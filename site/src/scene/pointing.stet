// Which plot a point of the picture means. It goes by the same sketches that are painted.
import ../rules/ring { Plot }
import ../rules/stock { Kind }
import ./buildings
import ./camera { Lens, Point }
import ./scenery { Scenery }

// The plot of the front building that's painted over this point, or else of the land that's there.
// A building of the `wanted` kind is found even behind the others.
pub fn plot_meant(scenery: Scenery, lens: Lens, point: Point, wanted: Kind? = none) -> Plot? {
  // The buildings come from the back to the front, so each one that's found replaces the last.
  var of_wanted_kind: Plot? = none, front: Plot? = none, seen_through: Plot? = none
  for row in reverse 0..ring.rows {
    for structure in buildings.painted_in(scenery, row, lens) {
      sketch = buildings.sketch_of(lens.frame_of(structure.plot), structure, 0.0)
      if sketch.covers(point) {
        front = structure.plot
        if structure.kind == wanted { of_wanted_kind = structure.plot }
      } else if sketch.has_in_openwork(point) {
        seen_through = structure.plot
      }
    }
  }

  if of_wanted_kind is not none { return of_wanted_kind }
  if front is not none { return front }

  // Nobody could be sure to hit a thin timber, so the gaps between them count too.
  if seen_through is not none { seen_through } else { lens.plot_under(point) }
}
