import ./ring { plot_at }

fn with_lanes(lanes: [Plot]) -> Ground {
  var ground = Ground {}
  for plot in lanes { ground.is_lane[plot] = true }
  ground
}

test "a walk crosses the seam where that's shorter" {
  walks = Walks(Ground {}, plot_at(22, 3))
  expect walks.minutes_from(plot_at(1, 3)) == 18
  expect walks.route_from(plot_at(1, 3)).map(ring.address) == ["B4", "A4", "X4", "W4"]
}

test "the longest walk is half way round and the length of the ship" {
  expect Walks(Ground {}, plot_at(0, 0)).minutes_from(plot_at(12, 7)) == (12 + 7) * 6
}

test "a lane is worth going the long way round for" {
  // The short way is 8 fields, at 48 minutes. The long way is 16 steps, and all but its ends are
  // lane.
  lanes = ring.line(plot_at(9, 0), plot_at(16, 0)) + ring.line(plot_at(17, 0), plot_at(23, 0))
  walks = Walks(with_lanes(lanes), plot_at(0, 0))
  expect walks.minutes_from(plot_at(8, 0)) == 4 + 14 * 2 + 4
  expect walks.route_from(plot_at(8, 0)).has(plot_at(16, 0))
}

test "a walk to where you are takes no time" (plot: Plot) {
  walks = Walks(Ground {}, plot)
  expect walks.minutes_from(plot) == 0 and walks.route_from(plot) == [plot]
}

test "across open fields, a walk is six minutes for each column and row" (a: Plot, b: Plot) {
  across = (a % 24 - b % 24).abs()
  steps = min(across, 24 - across) + (a / 24 - b / 24).abs()
  expect Walks(Ground {}, a).minutes_from(b) == 6 * steps
}

test "a walk takes as long in both directions, and turning the ship changes nothing" (
  lanes: List<Plot>,
  a: Plot,
  b: Plot,
  turn: ring.Column,
) {
  minutes = Walks(with_lanes(lanes), a).minutes_from(b)
  expect Walks(with_lanes(lanes), b).minutes_from(a) == minutes

  turned_ground = with_lanes(lanes.map(lane => turned(lane, turn)))
  expect Walks(turned_ground, turned(a, turn)).minutes_from(turned(b, turn)) == minutes
}

fn turned(plot: Plot, turn: Int) -> Plot { plot_at(plot % 24 + turn, plot / 24) }
