import ./moving
import ./ring
import ./samples { plot, replayed }

fn loaded(saved: Str) -> Voyage {
  log = json.decode<Logbook>(saved)
  replayed(log.orders, seed: log.seed)
}

test "a log with an impossible order isn't replayed" {
  expect Logbook { seed: 1, orders: [:wait, :take_down(plot("A1"))] }.replay() is none
}

test "a log comes out the same whatever voyage is already known" {
  log = Logbook { seed: 1, orders: [:take_down(plot("A7")), :wait, :raise(:home, plot("A1"))] }
  known = each(
    replayed([:take_down(plot("A7"))]),
    replayed([:take_down(plot("A7"))], seed: 2),
    replayed([:wait]),
    replayed(log.orders + [Order.wait]),
  )
  expect log.replay(known: known) == log.replay()
}

// The answers here were recorded, and not worked out. If this test fails, a change has rewritten
// the villages that players have already saved.
test "a voyage that was saved by an earlier version still ends with the same village" {
  set_time_limit(120s)
  fifty_years = `,"wait"`.repeat(50)
  orders = [
    `{"take_down":144},{"raise":["home",48]},{"raise":["home",97]},{"raise":["orchard",0]}`,
    `{"take_down":45},{"take_down":156},{"raise":["school",30]},{"raise":["home",46]}`,
    `{"take_down":95},{"raise":["lane",47]},{"raise":["home",1]},{"take_down":122}`,
    `{"take_down":27},{"raise":["home",27]},{"raise":["home",150]},{"take_down":48}`,
  ].map(year => year + fifty_years)
  voyage = loaded(`{"seed":3,"orders":[` + orders.join(",") + "]}")

  village = voyage.village
  homes = village.homes.map((family, home) => {
    "{ring.address(village.plot_of(home))} {village.census.couple_name(family)}"
  })

  expect homes.sorted() == [
    "B1 Ines & Wolf", "B5 Jude & Dot", "D2 Zuri & Oona", "G7 Gita & Nell", "H3 Una & Leif",
    "H6 Paz & Omar", "J3 Nico & Ximena", "J6 Vita & Hattie", "M1 Finn & Farah", "P2 Sami & Kaia",
    "P6 Tove & Yusuf", "S5 Jia & Delphi", "W2 Kit & Priya", "W5 Kofi & Emeka",
  ]
  expect voyage.scores.sum() == 10484 and village.stock.spare.size == 15
  expect village.census.people.size == 194
}

test "a save with moves in it still ends with the same village" {
  four_years = `,"wait"`.repeat(4)
  orders = `"wait",{"move":[12,114]}`
    + four_years
    + `,{"take_down":144},{"raise":["home",65]},{"move":[135,65]},"wait"`
  voyage = loaded(`{"seed":1,"orders":[` + orders + "]}")

  village = voyage.village
  families = ["M1", "S5", "R3", "P6"].filter_map(it => moving.family_on(village, plot(it)))
  expect families.map(it => village.census.couple_name(it))
    == ["Kenji & Yan", "Cleo & Tariq", "Wim & Bram", "Basil & Isak"]
  expect voyage.scores == [100, 93, 93, 96, 96, 87]
}

test "a save in which families moved in early still ends with the same village" {
  orders = `{"move_in":10},"wait",{"take_down":118},{"raise":["home",70]},{"move_in":7},"wait"`
  voyage = loaded(`{"seed":1,"orders":[` + orders + "]}")

  village = voyage.village
  families = ["M1", "W3"].filter_map(it => moving.family_on(village, plot(it)))
  expect families.map(it => village.census.couple_name(it)) == ["Cleo & Tariq", "Zeke & Ezra"]
  expect voyage.scores == [93, 91]
}
