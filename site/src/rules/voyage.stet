// One game, from the launch to the arrival. It follows from its seed and the player's orders alone.
import json { Json }
import random

import ./agreeing
import ./census { FamilyId, LifeEvent, PersonId }
import ./choosing
import ./founders
import ./moving { Move }
import ./obeying
import ./queueing
import ./ring { Plot }
import ./stock { BuildingId, Kind }
import ./village { Tenancy, Village }
import ./wishes

pub const arrival_year = 200

pub const buildable: List<Kind> = [:home, :school, :orchard, :lane]

pub type Order =
  | raise(Kind, Plot)
  | take_down(Plot)
  | wait
  | move(from: Plot, to: Plot)
  // Old saves may have this out of turn. `move_in_now` only gives it to the first in line.
  | move_in(FamilyId)

pub Order is Json

pub type Forbidden = has_arrived | not_buildable

pub type Event =
  | paired(FamilyId)
  // A family that had no home takes one. That isn't a move.
  | took_home(Tenancy)
  // A family moves house. In a swap, `other` is the family that goes the opposite way.
  | moved(Tenancy, from: BuildingId, other: Tenancy?)
  | born(PersonId, home: BuildingId?)
  | died(PersonId)
  | raised(BuildingId)
  | lowered(BuildingId)

pub data Entry { year: Int, event: Event }

pub type Voyage {
  pub readonly seed: u32,
  pub readonly village: Village,
  pub readonly orders: List<Order> = [],
  pub readonly chronicle: List<Entry>,
  // The village's contentment at the end of each year that has passed.
  pub readonly scores: List<Int> = [],
}
  // Whatever is done to a voyage, every beam keeps the history that it had.
  claim every method { @village.stock.remembers(old @village.stock) }
  claim every method { @village.census.carries_on_from(old @village.census) }

pub fn Voyage.new(seed: u32) -> Voyage {
  var rng = random.stream(seed, 0)
  village = founders.founding_village(edit rng) catch _ { panic("the plan fits the ship's beams") }
  var chronicle = List<Entry>()
  for family, home in village.homes {
    chronicle.push(Entry { year: 0, event: :took_home(village.tenancy_of(family, home)) })
  }

  for family in village.waiting() { chronicle.push(Entry { year: 0, event: :paired(family) }) }
  Voyage { seed, village, chronicle }
}

pub fn Voyage.has_arrived(self) -> Bool { @village.year >= arrival_year }

pub fn Voyage.obey(edit self, order: Order) {
  spec before = old @village

  claim succeeds == obeying.is_allowed(before, order)
  claim if fails { identical(self, old self) }
  claim if succeeds { obeying.is_carried_out(order, before, @village) }
  claim if succeeds { obeying.is_housed_by_the_rules(order, before, @village) }
  claim if succeeds { obeying.is_remembered(order, before, @village) }
  claim if succeeds { @seed == old @seed and @orders == old @orders + [order] }
  claim order == :wait or identical(@village.census, before.census)

  // These are the harms that no order may do. Some follow from the rules above, and stay in case
  // one of those is wrong.
  claim obeying.turns_nobody_out(order, before, @village)
  claim if succeeds and order is :move(_, _) { agreeing.is_for_the_better(before, @village) }
  claim if succeeds and order is :move_in(it) { obeying.takes_nobodys_home(it, before, @village) }
  claim if succeeds and order == :wait { obeying.stays_near_enough(before, @village) }
  claim @village.census.are_unrelated_from(before.census.families.size)

  if @has_arrived() { fail Forbidden.has_arrived }
  match order {
    :raise(kind, plot) => {
      if not buildable.has(kind) { fail Forbidden.not_buildable }
      @note(:raised(@village.raise(kind, plot)))
    }
    :take_down(plot) => @note(:lowered(@village.take_down(plot)))
    :wait => @turn_the_year()
    :move(from, to) => {
      move = moving.carry_out(edit @village, from, to)
      @note(@event_for_move(move))
    }
    :move_in(family) => @note(:took_home(@village.move_in(family)))
  }

  @orders.push(order)
}

// A whole press of Move in now: a `move_in` order for each family ahead, and then for this one.
pub fn Voyage.move_in_now(edit self, family: FamilyId) {
  spec before = old @village.housing()

  claim succeeds == obeying.is_allowed(old @village, :move_in(family))
  claim if fails { identical(self, old self) }
  claim obeying.is_carried_out(:move_in(family), old @village, @village)
    and obeying.is_remembered(:move_in(family), old @village, @village)

  // Everyone up to this family takes the best vacant home in turn, and nobody else takes any.
  claim if succeeds {
    identical(@village.housing(), before.after_turns_of(before.queue().filter(it => it <= family)))
  }

  // Nobody is overtaken, and nobody ends up in any home but the one that was on their card.
  claim if succeeds {
    every other in 0..=family { not @village.housing().is_waiting(other) }
  }

  claim if succeeds {
    identical(@village.housing().after_choosing(), before.after_choosing())
  }

  if @has_arrived() { fail Forbidden.has_arrived }

  // This is the refusal: it fails unless they're waiting and their card names a home. It comes
  // first, so that nobody ahead moves in for nothing.
  _ = @village.forecast_for(family)

  turns = @village.ahead_of(family) + [family]
  spec queue = before.queue()
  proof queueing.goes_up_to(queue, family)
  for at, next in turns {
    invariant identical(@village.housing(), before.after_turns_of(queue[..at]))
    invariant @village.housing().queue() == queue[at..]
    invariant identical(@village.housing().after_choosing(), before.after_choosing())
    invariant obeying.is_carried_out(:move_in(family), old @village, @village)
      and obeying.is_remembered(:move_in(family), old @village, @village)

    spec was = @village.housing()
    proof queueing.serves_the_first(was, family)
    @obey(:move_in(next))
    prove identical(@village.housing(), was.after_turn_of(next))
  }

  prove queue[..turns.size] == before.queue().filter(it => it <= family)
  prove identical(@village.housing(), before.after_turns_of(queue[..turns.size]))
  prove every other in @village.housing().queue() { other > family }
  prove every other in 0..=family { not @village.housing().is_waiting(other) } by {
    queueing.has_everyone_waiting(@village.housing(), other)
  }
}

// Homes are chosen before anything else happens, so that the forecast always comes true.
fn Voyage.turn_the_year(edit self) {
  claim obeying.is_carried_out(:wait, old @village, @village)
    and obeying.is_housed_by_the_rules(:wait, old @village, @village)
  claim obeying.turns_nobody_out(:wait, old @village, @village)
  claim obeying.stays_near_enough(old @village, @village)
  claim @village.census.are_unrelated_from(old @village.census.families.size)
  claim @seed == old @seed and @orders == old @orders
  claim obeying.is_remembered(:wait, old @village, @village)

  @scores.push(wishes.contentment(wishes.survey(@village)))
  tenancies = @village.settle_everyone()
  spec settled = @village.housing()
  var rng = random.stream(@seed, @village.year + 1)
  life_events = @village.grow_older(edit rng)
  prove every family in 0..settled.census.families.size {
    every plot: Plot {
      if settled.is_near_parents(family, plot, @village.year) {
        @village.housing().is_near_parents(family, plot, @village.year)
      }
    }
  } by {
    choosing.deaths_leave_it_near(settled, @village.housing(), family, plot, @village.year)
  }

  for tenancy in tenancies { @note(:took_home(tenancy)) }
  for life_event in life_events { @note(@event_for(life_event)) }
}

fn Voyage.event_for_move(self, move: Move) -> Event {
  other = move.other.map(family => @village.tenancy_of(family, move.from))
  :moved(@village.tenancy_of(move.family, move.to), move.from, other)
}

fn Voyage.event_for(self, life_event: LifeEvent) -> Event {
  match life_event {
    :died(person) => :died(person)
    :paired(family) => :paired(family)
    :born(child) => :born(child, @birthplace(child))
  }
}

fn Voyage.birthplace(self, child: PersonId) -> BuildingId? {
  @village.homes.get(try @village.census.people[child].parents)
}

fn Voyage.note(edit self, event: Event) {
  claim identical(self, Voyage { ..old self, chronicle: @chronicle })

  @chronicle.push(Entry { year: @village.year, event })
}

// The average of the yearly scores, rounded down.
pub fn Voyage.overall_score(self) -> Int? {
  if @scores.is_empty() { none } else { @scores.sum() / @scores.size }
}
