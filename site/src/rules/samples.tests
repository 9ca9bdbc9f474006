// Small villages and lists of orders for tests, which are laid out by address.
import random

import ./census { Census, FamilyId }
import ./logbook { Logbook }
import ./ring { Plot }
import ./stock { Kind }
import ./village { Village }
import ./voyage { Order, Voyage }

pub fn plot(address: Str) -> Plot {
  Plot.of(address[0] - 65 + (Int(address[1]) - 49) * 24) else panic("that isn't an address")
}

pub fn build(edit village: Village, kind: Kind, addresses: Str) {
  for address in addresses.words() { _ = village.raise(kind, plot(address)) }
}

// Builds a home while no other is vacant, so that the family has to take it.
pub fn house(edit village: Village, family: FamilyId, address: Str) {
  build(edit village, :home, address)
  _ = village.settle(family)
}

pub fn address_of(village: Village, family: FamilyId) -> Text? {
  ring.address(village.plot_of(try village.homes.get(family)))
}

pub const left_parents = 0
pub const right_parents = 1
pub const couple = 2

// Two older couples, and a third made of a child of each, who have a child of their own.
pub fn three_families(parents_age: Int = 55, child_age: Int = 0) -> Village {
  var rng = random.new(7), census = Census()
  for _ in 0..2 {
    first = census.add_person(-parents_age, none, edit rng)
    _ = census.pair(first, census.add_person(-parents_age, none, edit rng), -30)
  }

  first = census.add_person(-28, left_parents, edit rng)
  _ = census.pair(first, census.add_person(-28, right_parents, edit rng), 0)
  _ = census.add_person(-child_age, couple, edit rng)
  Village(census)
}

pub fn years(count: Size) -> List<Order> { List.filled(count, Order.wait) }

pub fn homes_on(addresses: Str) -> List<Order> {
  addresses.words().list().map(address => Order.raise(:home, plot(address)))
}

pub fn taking_down(addresses: Str) -> List<Order> {
  addresses.words().list().map(address => Order.take_down(plot(address)))
}

pub fn move(from: Str, to: Str) -> List<Order> { [Order.move(plot(from), plot(to))] }

// Nothing is done until this year, and then the gantry at A7 is taken down for its beams.
pub fn salvaging_in(year: Size) -> List<Order> { years(year) + taking_down("A7") }

pub fn replayed(orders: List<Order>, seed: u32 = 1) -> Voyage {
  Logbook { seed, orders }.replay() else panic("these orders are allowed")
}
