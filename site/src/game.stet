// The voyage that's being played.
import extra/undo

import ./rules/outlook
import ./rules/voyage { Order, Voyage }
import ./rules/wishes
import ./scene/scenery { scenery_in }

pub var current = Voyage(u32.wrap(Random.below(1 << 32)))
var history = undo.History<Voyage>.new(max_steps: 100)

pub live village = @current.village
pub live scenery = scenery_in(@village, @village.year)
pub live spare_beams = @village.stock.spare.size
pub live households = wishes.survey(@village)
pub live prospects = outlook.prospects(@village)
pub live has_arrived = @current.has_arrived()
pub live can_undo = @history.can_undo()

// Carries out all of the orders as one step, or else none of them.
pub fn give(orders: [Order]) {
  var next = copy @current
  for order in orders { next.obey(order) }
  @history.record(replace(edit @current, next))
}

pub fn undo_last() { @history.undo(edit @current) }

// What's done can only be undone until the year turns.
pub fn turn_the_year() {
  @current.obey(:wait) catch _ { return }
  @history.clear()
}
