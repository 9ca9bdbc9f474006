// The voyage that's being played, which is saved after every change.
import storage
import extra/undo
import widgets/dialog
import widgets/toasts

import ./rules/census { FamilyId }
import ./rules/logbook { Logbook, logbook_of }
import ./rules/outlook
import ./rules/voyage { Order, Voyage }
import ./rules/wishes
import ./scene/scenery { scenery_in }

live saved = storage.slot("voyage", Logbook { seed: 0, orders: [] }, on.outside_change: catch_up())

pub var current = @saved.found?.replay() else fresh_voyage()

// This goes up whenever the voyage is replaced, by starting over or by another tab.
pub var replacements = 0

// This goes up at every change to the voyage, in any tab.
pub var changes = 0
var history = undo.History<Voyage>.new(max_steps: 100)

pub live village = @current.village
pub live scenery = scenery_in(@village, @village.year)
pub live spare_beams = @village.stock.spare.size
pub live households = wishes.survey(@village)
pub live prospects = outlook.prospects(@village)
pub live idle = outlook.idle_buildings(@village)
pub live has_arrived = @current.has_arrived()
pub live can_undo = @history.can_undo()

fn fresh_voyage() -> Voyage { Voyage(u32.wrap(Random.below(1 << 32))) }

fn save() {
  @changes += 1
  @saved.set(logbook_of(@current))
}

fn switch_to(take voyage: Voyage) {
  @current = voyage
  @history.clear()
  @replacements += 1
  @changes += 1
}

fn catch_up() {
  log = @saved.found else return
  if log.replay(known: @current) is some(voyage) { switch_to(voyage) } else { set_save_aside() }
}

task check_the_first_log {
  if @saved.found is some(log) and log != logbook_of(@current) { set_save_aside() }
}

// The slot doesn't count text that it can't read as an outside change.
task watch_for_unreadable_text {
  run while @saved.is_unreadable

  set_save_aside()
}

// A save that we can't load may be from another version of the page, and our next one will replace
// it. The copy goes where the slot itself puts text that it can't read.
fn set_save_aside() {
  text = Storage.get(:local, "voyage") else return
  outcome = if Storage.set(:local, "voyage.unread", text) {
    "A copy is kept in this browser, and you can play on."
  } else {
    "There’s no room for a copy, so playing on will replace it."
  }

  toasts.show("The saved voyage couldn’t be loaded. {outcome}", kind: :warning, duration: 0s)
}

// Asks before something is destroyed. A yes only counts for the village that it was asked about.
pub fn confirm(title: Str, detail: Str, accept: Str) -> Bool {
  when_asked = copy @replacements
  if not await dialog.confirm(title, detail: detail, accept: accept, is_destructive: true) {
    return false
  }

  yes_still_counts(when_asked)
}

// Takes `replacements` as it was at the question, and tells the player if their yes is too late.
pub fn yes_still_counts(when_asked: Int) -> Bool {
  if @replacements == when_asked { return true }
  toasts.show("Another tab changed the village meanwhile, so nothing was done.", kind: :warning)
  false
}

pub fn start_over() {
  switch_to(fresh_voyage())
  save()
}

// Carries out all of the orders as one step, or else none of them.
pub fn give(orders: [Order]) {
  // By itself, that order could jump the queue.
  proved require orders.all(order => order is not :move_in(_))

  var next = copy @current
  for order in orders { next.obey(order) }
  step_to(next)
}

pub fn move_in_now(family: FamilyId) {
  var next = copy @current
  next.move_in_now(family)
  step_to(next)
}

fn step_to(take next: Voyage) {
  @history.record(replace(edit @current, next))
  save()
}

pub fn undo_last() {
  if @history.undo(edit @current) { save() }
}

// What's done can only be undone until the year turns.
pub fn turn_the_year() {
  @current.obey(:wait) catch _ { panic("the clock stops at the arrival") }
  @history.clear()
  save()
}
