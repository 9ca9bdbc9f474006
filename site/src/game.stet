// The voyage that's being played.
import extra/undo

import ./rules/voyage { Order, Voyage }
import ./scene/scenery { scenery_in }

pub var current = Voyage(u32.wrap(Random.below(1 << 32)))
var history = undo.History<Voyage>.new(max_steps: 100)

pub live village = @current.village
pub live scenery = scenery_in(@village, @village.year)
pub live spare_beams = @village.stock.spare.size
pub live can_undo = @history.can_undo()

// Carries out all of the orders as one step, or else none of them.
pub fn give(orders: [Order]) {
  var next = copy @current
  for order in orders { next.obey(order) }
  @history.record(replace(edit @current, next))
}

pub fn undo_last() { @history.undo(edit @current) }
