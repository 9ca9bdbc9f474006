import ./plain { plain_combined_walk, plain_minutes }
import ./samples { build, couple, house, left_parents, right_parents }

fn with_parents_apart() -> Village {
  var village = samples.three_families(parents_age: 70)
  house(edit village, left_parents, "W1")
  house(edit village, right_parents, "C1")
  village
}

test "a prospect is good only if the home is near enough to both sets of parents" {
  var village = with_parents_apart()
  expect prospects(village).map(it => (it.home, it.is_good())) == [(none, false)]
  build(edit village, :home, "B1")
  expect prospects(village)[0].visits.map(visit => visit.is_met()) == [false, true]
  expect not prospects(village)[0].is_good()
  build(edit village, :lane, "X1 A1")
  expect prospects(village)[0].is_good()
}

test "the best sites are open, and near enough to both, before they're nearest overall" {
  var village = with_parents_apart()
  build(edit village, :orchard, "X1")
  sites = best_sites(village, couple, 3)
  expect sites.map(it => "{ring.address(it.plot)} {it.minutes} {it.is_near_enough}")
    == ["A1 24 true", "B1 24 false", "D1 36 false"]
  expect best_sites(village, left_parents, 3).is_empty()
}

test "no open plot that's left out is better than a site that's shown" {
  (age, limit) = each((64, 28), (65, 14))
  var village = samples.three_families(parents_age: age)
  house(edit village, left_parents, "V2")
  house(edit village, right_parents, "B4")
  build(edit village, :lane, "V3 W3 X3 A3 B3 C3 D3")
  doors = [samples.plot("V2"), samples.plot("B4")]
  var ranks = Map<Plot, (Bool, Int)>()
  for plot in 0..ring.plot_count {
    if village.stock.buildings.any(it => it.plot == plot) { continue }
    is_far = doors.any(door => plain_minutes(village, plot, door) > limit)
    ranks[plot] = (is_far, plain_combined_walk(village, couple, plot))
  }

  sites = best_sites(village, couple, 10)
  shown = sites.map(site => (not site.is_near_enough, site.minutes))
  expect shown == ranks.values().sorted()[..10]
  expect shown == sites.filter_map(site => ranks.get(site.plot))
}

test "a site counts the walk to parents who are about to move in" {
  var village = samples.three_families(parents_age: 70)
  house(edit village, left_parents, "W1")
  build(edit village, :home, "C1")
  expect best_sites(village, couple, 1).map(it => "{ring.address(it.plot)} {it.minutes}")
    == ["A1 24"]
}
