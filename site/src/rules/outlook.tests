import ./samples { build, couple, house, left_parents, right_parents }

fn with_parents_apart() -> Village {
  var village = samples.three_families(parents_age: 70)
  house(edit village, left_parents, "W1")
  house(edit village, right_parents, "C1")
  village
}

test "a prospect is good only if the home is near enough to both sets of parents" {
  var village = with_parents_apart()
  expect prospects(village).map(it => (it.home, it.is_good())) == [(none, false)]
  build(edit village, :home, "B1")
  expect prospects(village)[0].visits.map(visit => visit.is_met()) == [false, true]
  expect not prospects(village)[0].is_good()
  build(edit village, :lane, "X1 A1")
  expect prospects(village)[0].is_good()
}

test "the best sites are open, and near enough to both, before they're nearest overall" {
  var village = with_parents_apart()
  build(edit village, :orchard, "X1")
  sites = best_sites(village, couple, 3)
  expect sites.map(it => "{ring.address(it.plot)} {it.minutes} {it.is_near_enough}")
    == ["A1 24 true", "B1 24 false", "D1 36 false"]
  expect best_sites(village, left_parents, 3).is_empty()
}
