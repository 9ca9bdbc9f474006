import random

import ../rules/outlook
import ../rules/samples { build, house, left_parents, right_parents }

fn reasons(village: Village) -> List<Text?> {
  outlook.prospects(village).map(prospect => why_no_site(village, prospect))
}

test "a ship with no open plot has no site to number" {
  var village = samples.three_families()
  house(edit village, left_parents, "A1")
  house(edit village, right_parents, "B1")
  for plot in 3..ring.plot_count { _ = village.raise(:lane, plot) }
  expect reasons(village) == [none]

  var paved = copy village
  build(edit paved, :lane, "C1")
  expect reasons(paved) == ["There’s no open plot to build on."]
  build(edit village, :home, "C1")
  expect reasons(village) == ["They’d still choose C1 over a new home."]
}

test "someone who lives alone chooses first, in the singular" {
  var village = samples.three_families(), rng = random.new(3)
  house(edit village, right_parents, "B1")
  while village.census.living_partners(left_parents).size == 2 { _ = village.grow_older(edit rng) }
  widow = village.census.living_partners(left_parents)[0]
  expect reasons(village)[..2]
    == [none, "{widow.name} chooses first, and would take the best site."]
}
