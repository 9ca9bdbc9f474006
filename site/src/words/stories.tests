import ../rules/logbook { Logbook }
import ../rules/samples { plot }
import ../rules/voyage { Order }

fn story_at(address: Str, orders: List<Order>) -> List<Text> {
  voyage = Logbook { seed: 1, orders }.replay() else panic("these orders are allowed")
  story_of(voyage, voyage.village.stock.standing_on(plot(address)) else panic("it was built"))
}

test "a founders' house has only its family to tell of" {
  expect story_at("V2", [])
    == ["I was made on Earth, and I’ve never been anything else.", "I’ve been home to Saul & Hal."]
}

test "a house tells where its beams came from, what they were before, and who has lived in it" {
  orders: List<Order> = [
    :take_down(plot("A7")),
    :raise(:orchard, plot("A3")),
    :take_down(plot("L4")),
    :take_down(plot("M4")),
    :take_down(plot("A3")),
    :raise(:home, plot("A3")),
    :wait,
    :wait,
    :wait,
  ]
  expect story_at("A3", orders) == [
    "I was raised in year 0.",
    "Three of my beams came from Apricot Orchard, two from the old lanes and one from the launch gantry at A7.",
    "Before that, I was part of the launch gantry at A7.",
    "Where I stand, there was once Apricot Orchard.",
    "I’ve been home to Cleo & Tariq.",
    "One child was born under my roof.",
  ]
}

test "a long past is cut short in the story" {
  var orders: List<Order> = [:take_down(plot("A5"))]
  for _ in 0..7 {
    orders.extend([:raise(:orchard, plot("A1")), :take_down(plot("A1"))])
  }

  orders.push(:raise(:lane, plot("B1")))
  expect story_at("B1", orders) == [
    "I was laid in year 0.",
    "My one beam came from Persimmon Orchard.",
    "Before that, I was part of Russet Orchard, Apricot Orchard, Pearmain Orchard, Mulberry Orchard and three other places.",
  ]
}

fn years(count: Size) -> List<Order> { List.filled(count, Order.wait) }

fn moving(from: Str, to: Str) -> List<Order> { [Order.move(plot(from), plot(to))] }

test "a house names a family that came back, on either side of a swap" {
  orders = years(1) + moving("P2", "V2") + years(9) + moving("P2", "V2")
  expect story_at("P2", orders)
    .has("I’ve been home to Quinn & Ulla, then Saul & Hal, then Quinn & Ulla again.")
  expect story_at("V2", orders)
    .has("I’ve been home to Saul & Hal, then Quinn & Ulla, then Saul & Hal again.")
}

test "a house names a family that left at once, and counts the children born while they stayed" {
  // Cleo & Tariq take M1 in year 1, and their first child is born in year 3.
  stayed = story_at("M1", years(3) + moving("M1", "S5"))
  expect stayed[1..]
    == ["I’ve been home to Cleo & Tariq, then Kenji & Yan.", "One child was born under my roof."]

  // Kenji & Yan have had a child at S5 by then.
  expect story_at("S5", years(1)).has("One child was born under my roof.")
  orders = years(1) + moving("M1", "S5") + years(2)
  expect story_at("M1", orders)[1..] == ["I’ve been home to Cleo & Tariq, then Kenji & Yan."]
  expect story_at("S5", orders)[1..] == [
    "I’ve been home to Kenji & Yan, then Cleo & Tariq.",
    "Two children were born under my roof.",
  ]
}
