import random

import ../rules/offers
import ../rules/outlook
import ../rules/samples { homes_on, move, plot, replayed, salvaging_in, taking_down, years }
import ../rules/voyage { Order }
import ./wants

fn story_at(address: Str, orders: List<Order>) -> List<Text> {
  voyage = replayed(orders)
  story_of(voyage, voyage.village.stock.standing_on(plot(address)) else panic("it was built"))
}

test "a founders' house has only its family to tell of" {
  expect story_at("V2", [])
    == ["I was made on Earth, and I’ve never been anything else.", "I’ve been home to Saul & Hal."]
}

test "a house tells where its beams came from, what they were before, and who has lived in it" {
  orders: List<Order> = [
    :take_down(plot("A7")),
    :raise(:orchard, plot("A3")),
    :take_down(plot("L4")),
    :take_down(plot("M4")),
    :take_down(plot("A3")),
    :raise(:home, plot("A3")),
    :wait,
    :wait,
    :wait,
  ]
  expect story_at("A3", orders) == [
    "I was raised in year 0.",
    "Three of my beams came from Apricot Orchard, two from the old lanes and one from the launch gantry at A7.",
    "Before that, I was part of the launch gantry at A7.",
    "Where I stand, there was once Apricot Orchard.",
    "I’ve been home to Cleo & Tariq.",
    "One child was born under my roof.",
  ]
}

test "the first play in README.md comes out as it's shown, whatever the seed" (seed: u32) {
  salvaged = replayed(salvaging_in(0), seed: seed).village
  [couple] = salvaged.waiting() else panic("one couple pairs off at the launch")
  expect outlook.best_sites(salvaged, couple, 10)
    .any(it => (it.plot, it.minutes) == (plot("W3"), 26))

  var voyage = replayed(salvaging_in(0) + homes_on("W3"), seed: seed)
  card = outlook.prospects(voyage.village)[0]
  expect wants.forecast(voyage.village, card) == "Next year they’ll take Pepper House, at W3."
  expect card.is_good() and card.visits.filter_map(it => it.errand()?.minutes) == [8, 18]

  voyage.obey(:wait)
  house = voyage.village.stock.standing_on(plot("W3")) else panic("it was built")
  expect story_of(voyage, house) == [
    "I was raised in year 0.",
    "All six of my beams came from the launch gantry at A7.",
    "I’ve been home to {voyage.village.census.couple_name(couple)}.",
  ]
  expect bundles_of(voyage.village.stock.buildings[house].beams).map(it => it.label())
    == ["Beams 79, 80, 81, 82, 83 and 84"]
  expect voyage.village.stock.spare.size == 12
}

test "a long past is cut short in the story" {
  var orders: List<Order> = [:take_down(plot("A5"))]
  for _ in 0..7 {
    orders.extend([:raise(:orchard, plot("A1")), :take_down(plot("A1"))])
  }

  orders.push(:raise(:lane, plot("B1")))
  expect story_at("B1", orders) == [
    "I was laid in year 0.",
    "My one beam came from Persimmon Orchard.",
    "Before that, I was part of Russet Orchard, Apricot Orchard, Pearmain Orchard, Mulberry Orchard and three other places.",
  ]
}

test "a house names a family that came back, on either side of a swap" {
  orders = years(1) + move("P2", "V2") + years(9) + move("P2", "V2")
  expect story_at("P2", orders)
    .has("I’ve been home to Quinn & Ulla, then Saul & Hal, then Quinn & Ulla again.")
  expect story_at("V2", orders)
    .has("I’ve been home to Saul & Hal, then Quinn & Ulla, then Saul & Hal again.")
}

test "a house names a family that left at once, and counts the children born while they stayed" {
  // Cleo & Tariq take M1 in year 1, and their first child is born in year 3.
  stayed = story_at("M1", years(3) + move("M1", "S5"))
  expect stayed[1..]
    == ["I’ve been home to Cleo & Tariq, then Kenji & Yan.", "One child was born under my roof."]

  // Kenji & Yan have had a child at S5 by then.
  expect story_at("S5", years(1)).has("One child was born under my roof.")
  orders = years(1) + move("M1", "S5") + years(2)
  expect story_at("M1", orders)[1..] == ["I’ve been home to Cleo & Tariq, then Kenji & Yan."]
  expect story_at("S5", orders)[1..] == [
    "I’ve been home to Kenji & Yan, then Cleo & Tariq.",
    "Two children were born under my roof.",
  ]
}

fn rehousing_quinn(year: Size) -> List<Order> { years(year) + taking_down("P2") + homes_on("A1") }

test "a house doesn't name a partner who died before the family came" {
  // Ulla dies as year 13 turns into 14, just after the homes are chosen.
  expect story_at("A1", rehousing_quinn(15) + [each(Order.move_in(1), Order.wait)])
    .has("I’ve been home to Quinn.")
  expect story_at("A1", rehousing_quinn(13) + years(3)).has("I’ve been home to Quinn & Ulla.")
}

test "a family that comes back under another name is still back again" {
  orders = years(1) + move("P2", "V2") + years(14) + move("P2", "V2")
  expect story_at("P2", orders)
    .has("I’ve been home to Quinn & Ulla, then Saul & Hal, then Quinn again.")
  expect story_at("V2", orders)
    .has("I’ve been home to Saul & Hal, then Quinn & Ulla, then Saul & Hal again.")
}

fn families_of(voyage: Voyage, id: BuildingId) -> Text { residents(voyage, id) else "" }

test "a house names a child who came alone, and not their dead parents" {
  set_time_limit(120s)
  var voyage = replayed(years(143) + taking_down("S5"))
  nell =
    voyage.village.waiting().first_where(it => voyage.village.census.household_name(it) == "Nell")
  voyage.move_in_now(nell else panic("Nell lived at S5"))
  house = voyage.village.stock.standing_on(plot("P2")) else panic("it's a founders' house")
  expect families_of(voyage, house).ends_with("then Arlo & Hester, then Nell.")
  while not voyage.has_arrived() { voyage.obey(:wait) }
  expect families_of(voyage, house).ends_with("then Nell, then Lotte & Rosa.")
}

// One of the things that a player could do now, leaning toward those that rehouse a family.
fn whim(voyage: Voyage, edit rng: random.Rng) -> Order {
  village = voyage.village
  if village.stock.spare.size >= 6 { return :raise(:home, rng.below(192)) }
  home = rng.choice(village.homes.values()).map(id => village.plot_of(id)) else return :wait
  match rng.below(5) {
    0 => :take_down(home)
    1 => :move(home, rng.choice(offers.destinations(village, home)) else home)
    2 => :move_in(rng.choice(village.waiting()) else 0)
    else => :wait
  }
}

test "every house calls each family what the page called it just before it came" {
  set_time_limit(120s)
  seed = each(1, 2)
  var voyage = Voyage(u32(seed)), rng = random.new(seed)
  var guests = Map<BuildingId, List<Text>>()
  for family, home in voyage.village.homes {
    guests[home] = [voyage.village.census.household_name(family)]
  }

  while not voyage.has_arrived() {
    (before, order) = (copy voyage.village, whim(voyage, edit rng))
    voyage.obey(order) catch _ { continue }

    // A family can take a home and end in the same turn of the year.
    homes = if order == :wait { before.forecast().homes } else { voyage.village.homes }
    for family, home in homes {
      if before.homes.get(family) == home { continue }
      guests.get_or_insert(home, []).push(before.census.household_name(family))
    }
  }

  for home, came in guests {
    told = families_of(voyage, home).replace(" again", "")
    expect told == "I’ve been home to {came.join(", then ")}."
  }

  expect voyage.orders.any(it => it is :move(_, _)) and voyage.orders.any(it => it is :move_in(_))
  expect guests.values().any(came => came.any(name => not name.contains("&")))
}
