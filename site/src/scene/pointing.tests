import ../rules/samples { build, plot }
import ../rules/village { Village }
import ./camera { Camera }
import ./scenery { scenery_in }

// What's meant by a point of the map that's measured from the middle of a plot.
fn meant(village: Village, address: Str, across: F64, up: F64, wanted: Kind? = none) -> Text? {
  lens = Lens(Camera { width: 880.0, height: 520.0, flatness: 1.0 })
  point = lens.frame_of(plot(address)).at(across, up, 0.0)
  plot_meant(scenery_in(village, 0), lens, point, wanted: wanted).map(ring.address)
}

test "a home is found behind a school if it's wanted, and the school where there's none" {
  var village = samples.three_families()
  build(edit village, :school, "B1 D1")
  build(edit village, :home, "B2")
  expect meant(village, "B1", 0.0, 0.8) == "B1"
  expect meant(village, "B1", 0.0, 0.8, wanted: :home) == "B2"
  expect meant(village, "D1", 0.0, 0.8, wanted: :home) == "D1"
}

test "a gap in a gantry means the gantry, unless a building shows through it" {
  var village = samples.three_families()
  build(edit village, :gantry, "B1 D1")
  build(edit village, :lane, "B2")
  build(edit village, :home, "D2")
  expect meant(village, "B1", 0.0, 0.91) == "B1" and meant(village, "B1", -0.25, 0.91) == "B2"
  expect meant(village, "D1", 0.0, 0.89) == "D2" and meant(village, "D1", 0.0, 0.95) == "D1"
}

test "smoke is no part of a house" {
  var village = samples.three_families()
  samples.house(edit village, samples.couple, "B1")
  expect meant(village, "B1", 0.15, 0.7) == "B1" and meant(village, "B1", 0.27, 0.98) == "B2"
}
