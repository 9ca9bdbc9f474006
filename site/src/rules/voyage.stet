// One game, from the launch to the arrival. It follows from its seed and the player's orders alone.
import json { Json }
import random

import ./agreeing
import ./census { FamilyId, LifeEvent, PersonId }
import ./choosing
import ./founders
import ./moving { Move }
import ./queueing
import ./ring { Plot }
import ./stock { BuildingId, Kind }
import ./village { Tenancy, Village }
import ./wishes

pub const arrival_year = 200

pub const buildable: List<Kind> = [:home, :school, :orchard, :lane]

pub type Order =
  | raise(Kind, Plot)
  | take_down(Plot)
  | wait
  | move(from: Plot, to: Plot)
  // Old saves may have this out of turn. `move_in_now` only gives it to the first in line.
  | move_in(FamilyId)

pub Order is Json

pub type Forbidden = has_arrived | not_buildable

pub type Event =
  | paired(FamilyId)
  // A family that had no home takes one. That isn't a move.
  | took_home(Tenancy)
  // A family moves house. In a swap, `other` is the family that goes the opposite way.
  | moved(Tenancy, from: BuildingId, other: Tenancy?)
  | born(PersonId, home: BuildingId?)
  | died(PersonId)
  | raised(BuildingId)
  | lowered(BuildingId)

pub data Entry { year: Int, event: Event }

pub type Voyage {
  pub readonly seed: u32,
  pub readonly village: Village,
  pub readonly orders: List<Order> = [],
  pub readonly chronicle: List<Entry>,
  // The village's contentment at the end of each year that has passed.
  pub readonly scores: List<Int> = [],
}
  // Whatever is done to a voyage, every beam keeps the history that it had.
  claim every method { @village.stock.remembers(old @village.stock) }
  claim every method { @village.census.carries_on_from(old @village.census) }

pub fn Voyage.new(seed: u32) -> Voyage {
  var rng = random.stream(seed, 0)
  village = founders.founding_village(edit rng) catch _ { panic("the plan fits the ship's beams") }
  var chronicle = List<Entry>()
  for family, home in village.homes {
    chronicle.push(Entry { year: 0, event: :took_home(village.tenancy_of(family, home)) })
  }

  for family in village.waiting() { chronicle.push(Entry { year: 0, event: :paired(family) }) }
  Voyage { seed, village, chronicle }
}

pub fn Voyage.has_arrived(self) -> Bool { @village.year >= arrival_year }

spec fn is_allowed(village: Village, order: Order) -> Bool {
  village.year < 200 and match order {
    :raise(kind, plot) =>
      kind is :home | :school | :orchard | :lane and village.stock.can_raise(kind, plot)
    :take_down(plot) => village.stock.can_take_down(plot)
    :wait => true
    :move(from, to) => agreeing.is_agreed(village, from, to)
    :move_in(family) =>
      village.housing().is_waiting(family) and village.housing().after_choosing().homes.has(family)
  }
}

// An order builds or takes down just what it says, and only waiting moves the calendar.
spec fn is_carried_out(order: Order, before: Village, after: Village) -> Bool {
  year = before.year
  match order {
    :raise(kind, plot) =>
      after.year == year and stock.is_raising(before.stock, after.stock, kind, plot, year)
    :take_down(plot) =>
      after.year == year and stock.is_taking_down(before.stock, after.stock, plot, year)
    :wait => after.year == year + 1 and identical(after.stock, before.stock)
    :move(_, _) | :move_in(_) => after.year == year and identical(after.stock, before.stock)
  }
}

// When the year turns, those who are waiting choose in order, and then the families that have ended
// give up their homes. Otherwise the only people who move are those whose home is taken down, those
// on the two plots of a move, who change places, and a family that takes its forecast home early.
spec fn is_housed_by_the_rules(order: Order, before: Village, after: Village) -> Bool {
  match order {
    :raise(_, _) => identical(after.homes, before.homes)
    :take_down(plot) => every family: FamilyId {
      was = before.homes.get(family)
      is_lost = was is some(home) and before.stock.buildings[home].plot == plot
      after.homes.get(family) == if is_lost { none } else { was }
    }
    :wait => every family: FamilyId {
      chosen = before.housing().after_choosing().homes.get(family)
      after.homes.get(family) == if after.census.is_living(family) { chosen } else { none }
    }
    :move(from, to) => every family: FamilyId {
      agreeing.address_of(after.housing(), family)
        == agreeing.address_after(before.housing(), family, from, to)
    }
    :move_in(newcomers) => every family: FamilyId {
      forecast = before.housing().after_choosing().homes.get(family)
      after.homes.get(family)
        == if family == newcomers { forecast } else { before.homes.get(family) }
    }
  }
}

spec fn is_remembered(order: Order, before: Village, after: Village) -> Bool {
  every family: FamilyId {
    has_moved = order is :move(from, to) and agreeing.is_mover(before.housing(), family, from, to)
    has_lost = order is :take_down(plot) and agreeing.address_of(before.housing(), family) == plot
    after.moved.get(family) == (if has_moved { before.year } else { before.moved.get(family) })
      and after.uprooted.get(family)
        == if has_lost { before.year } else { before.uprooted.get(family) }
  }
}

spec fn stays_near_enough(before: Village, after: Village) -> Bool {
  every family in 0..before.census.families.size {
    every plot: Plot {
      if before.housing().after_choosing().is_near_parents(family, plot, after.year) {
        after.housing().is_near_parents(family, plot, after.year)
      }
    }
  }
}

pub fn Voyage.obey(edit self, order: Order) {
  claim succeeds == is_allowed(old @village, order)
  claim if fails { identical(self, old self) }
  claim if succeeds { is_carried_out(order, old @village, @village) }
  claim if succeeds { is_housed_by_the_rules(order, old @village, @village) }

  // No living family loses its home or is moved, unless the player's order names that home.
  claim every family, home in old @village.homes {
    @village.homes.get(family) == home
      or not @village.census.is_living(family)
      or order == :take_down(old @village.stock.buildings[home].plot)
      or (order is :move(from, to) and agreeing.is_mover(old @village.housing(), family, from, to))
  }

  // A move mends at least one walk to parents, spoils none, and leaves nobody homeless.
  claim if succeeds and order is :move(_, _) { agreeing.is_for_the_better(old @village, @village) }

  // A family that moves in now takes a home that nobody else lived in, or was going to get.
  claim if succeeds and order is :move_in(family) {
    @village.homes.get(family) is some(home)
      and old @village.housing().is_vacant(home)
      and every other, theirs in old @village.housing().after_choosing().homes {
        other == family or theirs != home
      }
  }

  claim if succeeds and order is :move_in(family) {
    @village.homes.get(family) is some(home)
      and identical(@village.housing(), old @village.housing().with_home(family, home))
  }

  // The years that a family waits are counted from its real moves and losses, and from nothing
  // else.
  claim if succeeds { is_remembered(order, old @village, @village) }

  // A plot that was going to be near enough to a family's parents is, whoever has died meanwhile.
  claim if succeeds and order == :wait { stays_near_enough(old @village, @village) }

  // People are only born, pair off or die when the year turns.
  claim order == :wait or identical(@village.census, old @village.census)

  // Close kin never pair off.
  claim @village.census.are_unrelated_from(old @village.census.families.size)
  claim if succeeds { @seed == old @seed and @orders == old @orders + [order] }

  if @has_arrived() { fail Forbidden.has_arrived }
  match order {
    :raise(kind, plot) => {
      if not buildable.has(kind) { fail Forbidden.not_buildable }
      @note(:raised(@village.raise(kind, plot)))
    }
    :take_down(plot) => @note(:lowered(@village.take_down(plot)))
    :wait => @turn_the_year()
    :move(from, to) => {
      move = moving.carry_out(edit @village, from, to)
      @note(@event_for_move(move))
    }
    :move_in(family) => @note(:took_home(@village.move_in(family)))
  }

  @orders.push(order)
}

// Moves in every waiting family up to this one, in their order.
pub fn Voyage.move_in_now(edit self, family: FamilyId) {
  spec before = old @village.housing()

  claim succeeds == is_allowed(old @village, :move_in(family))
  claim if fails { identical(self, old self) }
  claim is_carried_out(:move_in(family), old @village, @village)
    and is_remembered(:move_in(family), old @village, @village)

  // Everyone up to this family takes the best vacant home in turn, and nobody else takes any.
  claim if succeeds {
    identical(@village.housing(), before.after_turns_of(before.queue().filter(it => it <= family)))
  }

  // Nobody is overtaken, and nobody ends up in any home but the one that was on their card.
  claim if succeeds {
    every other in 0..=family { not @village.housing().is_waiting(other) }
  }

  claim if succeeds {
    identical(@village.housing().after_choosing(), before.after_choosing())
  }

  if @has_arrived() { fail Forbidden.has_arrived }
  _ = @village.forecast_for(family)
  queue = @village.waiting()
  turns = queue.filter(it => it <= family)
  proof queueing.goes_up_to(queue, family)
  for at, next in turns {
    invariant identical(@village.housing(), before.after_turns_of(queue[..at]))
    invariant @village.housing().queue() == queue[at..]
    invariant identical(@village.housing().after_choosing(), before.after_choosing())
    invariant is_carried_out(:move_in(family), old @village, @village)
      and is_remembered(:move_in(family), old @village, @village)

    spec was = @village.housing()
    proof queueing.serves_the_first(was, family)
    @obey(:move_in(next))
    prove identical(@village.housing(), was.after_turn_of(next))
  }

  prove queue[..turns.size] == before.queue().filter(it => it <= family)
  prove identical(@village.housing(), before.after_turns_of(queue[..turns.size]))
  prove every other in @village.housing().queue() { other > family }
  prove every other in 0..=family { not @village.housing().is_waiting(other) } by {
    queueing.has_everyone_waiting(@village.housing(), other)
  }
}

// Homes are chosen before anything else happens, so that the forecast always comes true.
fn Voyage.turn_the_year(edit self) {
  claim is_carried_out(:wait, old @village, @village)
    and is_housed_by_the_rules(:wait, old @village, @village)
  claim every family, home in old @village.homes {
    @village.homes.get(family) == home or not @village.census.is_living(family)
  }

  claim stays_near_enough(old @village, @village)
  claim @village.census.are_unrelated_from(old @village.census.families.size)
  claim @seed == old @seed and @orders == old @orders
  claim is_remembered(:wait, old @village, @village)

  @scores.push(wishes.contentment(wishes.survey(@village)))
  tenancies = @village.settle_everyone()
  spec settled = @village.housing()
  var rng = random.stream(@seed, @village.year + 1)
  life_events = @village.grow_older(edit rng)
  prove every family in 0..settled.census.families.size {
    every plot: Plot {
      if settled.is_near_parents(family, plot, @village.year) {
        @village.housing().is_near_parents(family, plot, @village.year)
      }
    }
  } by {
    choosing.deaths_leave_it_near(settled, @village.housing(), family, plot, @village.year)
  }

  for tenancy in tenancies { @note(:took_home(tenancy)) }
  for life_event in life_events { @note(@event_for(life_event)) }
}

fn Voyage.event_for_move(self, move: Move) -> Event {
  other = move.other.map(family => @village.tenancy_of(family, move.from))
  :moved(@village.tenancy_of(move.family, move.to), move.from, other)
}

fn Voyage.event_for(self, life_event: LifeEvent) -> Event {
  match life_event {
    :died(person) => :died(person)
    :paired(family) => :paired(family)
    :born(child) => :born(child, @birthplace(child))
  }
}

fn Voyage.birthplace(self, child: PersonId) -> BuildingId? {
  @village.homes.get(try @village.census.people[child].parents)
}

fn Voyage.note(edit self, event: Event) {
  claim identical(self, Voyage { ..old self, chronicle: @chronicle })

  @chronicle.push(Entry { year: @village.year, event })
}

// The average of the yearly scores, rounded down.
pub fn Voyage.overall_score(self) -> Int? {
  if @scores.is_empty() { none } else { @scores.sum() / @scores.size }
}
