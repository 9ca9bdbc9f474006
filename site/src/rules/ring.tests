expect address(plot_at(0, 0)) == "A1" and address(plot_at(23, 7)) == "X8"
expect plot_at(-1, 2) == plot_at(23, 2) and plot_at(24, 2) == plot_at(0, 2)

test "walking spinward visits every column and comes back" (start: Plot) {
  var at = start, seen = Set<Plot>()
  for _ in 0..columns {
    seen.add(at)
    at = step(at, :spinward)
  }

  expect at == start and seen.size == columns
}

test "the end walls don't wrap" {
  expect step(plot_at(5, 0), :aft) == plot_at(5, 0)
  expect step(plot_at(5, 7), :fore) == plot_at(5, 7)
}

test "plots touch across the seam, but not through the walls" {
  expect are_touching(plot_at(0, 3), plot_at(23, 4))
  expect not are_touching(plot_at(0, 3), plot_at(22, 3))
  expect not are_touching(plot_at(4, 0), plot_at(4, 7))
  expect not are_touching(plot_at(4, 4), plot_at(4, 4))
}

test "a line takes the short way round" {
  expect line(plot_at(1, 2), plot_at(22, 3)).map(address) == ["B3", "A3", "X3", "W3", "W4"]
  expect line(plot_at(22, 3), plot_at(0, 2)).map(address) == ["W4", "X4", "A4", "A3"]
  expect line(plot_at(6, 6), plot_at(6, 6)).map(address) == ["G7"]
}
