import ./samples { plot }

fn replayed(seed: u32, orders: List<Order>) -> Voyage {
  Logbook { seed, orders }.replay() else panic("these orders are allowed")
}

test "a log with an impossible order isn't replayed" {
  expect Logbook { seed: 1, orders: [:wait, :take_down(plot("A1"))] }.replay() is none
}

test "a log comes out the same whatever voyage is already known" {
  log = Logbook { seed: 1, orders: [:take_down(plot("A7")), :wait, :raise(:home, plot("A1"))] }
  known = each(
    replayed(1, [:take_down(plot("A7"))]),
    replayed(2, [:take_down(plot("A7"))]),
    replayed(1, [:wait]),
    replayed(1, log.orders + [Order.wait]),
  )
  expect log.replay(known: known) == log.replay()
}
