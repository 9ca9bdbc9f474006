fn middle_on_screen(lens: Lens, plot: Plot) -> Point { lens.frame_of(plot).at(0.0, 0.0, 0.0) }

test "the land is underfoot, curves up on both sides and meets overhead" {
  lens = Lens(Camera { width: 800.0, height: 800.0 })
  (floor, overhead) = (middle_on_screen(lens, 0), middle_on_screen(lens, 12))
  (right, left) = (middle_on_screen(lens, 6), middle_on_screen(lens, 18))
  expect floor.x == 400.0 and floor.y > 700.0
  expect overhead.x.is_near(400.0, 0.001) and overhead.y < 100.0
  expect right.x > 700.0 and left.x < 100.0 and right.y.is_near(left.y, 0.001)
}

test "a house overhead hangs down toward the axis" {
  frame = Lens(Camera { width: 800.0, height: 800.0 }).frame_of(12)
  expect frame.at(0.0, 1.0, 0.0).y > frame.at(0.0, 0.0, 0.0).y
}

test "on the map, the last column is just left of the first" {
  lens = Lens(Camera { width: 880.0, height: 520.0, flatness: 1.0 })
  expect [23, 0, 1].map(it => middle_on_screen(lens, it).x) == [400.0, 440.0, 480.0]
}

test "pointing at a plot finds it, however the ship is turned" (
  plot: Plot,
  tenths: i16,
  is_flat: Bool,
) {
  flatness = if is_flat { 1.0 } else { 0.0 }
  lens = Lens(Camera { width: 900.0, height: 600.0, turn: F64(tenths) / 10.0, flatness })
  expect lens.plot_under(middle_on_screen(lens, plot)) == plot
}

test "the sky and the stars aren't plots" {
  lens = Lens(Camera { width: 800.0, height: 800.0 })
  expect lens.plot_under(lens.axis_at(length)) is none
  expect lens.plot_under(Point { x: 5.0, y: 5.0 }) is none
}
