import random

import ../rules/samples { build, plot }

test "the past shows what stood then, and a house shows where its timbers came from" {
  var village = samples.three_families(), rng = random.new(1)
  build(edit village, :orchard, "C3")
  build(edit village, :lane, "D3")
  _ = village.grow_older(edit rng)
  _ = village.take_down(plot("C3"))
  _ = village.take_down(plot("D3"))
  build(edit village, :home, "D3")

  then = scenery_in(village, 0)
  expect then.lots.filter_map(lot => lot?.kind) == [Kind.orchard, Kind.lane]
  expect then.ground.is_lane[plot("D3")]

  now = scenery_in(village, 1)
  expect now.lots[plot("C3")] is none and not now.ground.is_lane[plot("D3")]
  house = now.lots[plot("D3")] else panic("the house was built")
  expect house.is_vacant and house.timbers.count(it => it is none) == 2
  expect house.timbers.filter_map(it => it).map(it => it.name).sorted()
    == ["lane", "orchard", "orchard", "orchard"]
}
