// A voyage as it's saved. Loading one replays its orders, so a saved game can't break any rule,
// even if it has been edited by hand.
import json { Json }

import ./voyage { Order, Voyage }

pub data Logbook { seed: u32, orders: List<Order> }
pub Logbook is Json

pub fn logbook_of(voyage: Voyage) -> Logbook {
  Logbook { seed: voyage.seed, orders: voyage.orders }
}

// Returns none if one of the orders can't be carried out. If the log only goes on from a voyage
// that we already have, just its new orders are replayed.
pub fn Logbook.replay(self, known: Voyage? = none) -> Voyage? {
  claim if result is some(voyage) { voyage.seed == @seed and voyage.orders == @orders }

  var voyage = if known is some(start) and @goes_on_from(start) {
    copy start
  } else {
    Voyage(@seed)
  }

  for order in @orders[voyage.orders.size..] {
    voyage.obey(order) catch _ { return none }
  }

  voyage
}

fn Logbook.goes_on_from(self, voyage: Voyage) -> Bool {
  voyage.seed == @seed
    and voyage.orders.size <= @orders.size
    and @orders[..voyage.orders.size] == voyage.orders
}
