fn aloft(drift: Drift) -> Int { drift.positions.count(at => at.up > 1.0) }

test "the beams in the sky are just the spare ones" {
  var stock = Stock(), drift = Drift()
  for plot in 0..20 { _ = stock.raise(:school, plot, 0) }
  drift.advance(berths_of(stock), 0.0, 0.0)
  expect aloft(drift) == 0

  _ = stock.take_down(3, 1)
  _ = stock.raise(:orchard, 50, 1)
  drift.advance(berths_of(stock), 5.0, 5.0)
  expect aloft(drift) == 9
  expect berths_of(stock).count(berth => berth.last_kind == Kind.school) == 12
}
