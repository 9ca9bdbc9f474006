import ../rules/samples { homes_on, move, replayed, salvaging_in, years }

test "a death is told with the age that the person had reached" {
  voyage = replayed(years(40))
  for entry in voyage.chronicle {
    :died(id) = entry.event else continue
    person = voyage.village.census.people[id]
    line = "{person.name} died, aged {entry.year - person.born}."
    expect annals(voyage, 0).any(annal => annal.year == entry.year and annal.lines.has(line))
  }
}

fn moves_told(voyage: Voyage) -> List<(Int, Text)> {
  annals(voyage, 0).flat_map(annal => {
    annal.lines.filter(line => line.contains(" moved ")).map(line => (annal.year, line))
  })
}

test "each swap is told in one line" {
  voyage = replayed(years(1) + move("P2", "V2") + years(9) + move("P2", "V2"))
  way = "from Plum Cottage, at P2, to Thimble House, at V2"
  expect moves_told(voyage) == [
    (10, "Saul & Hal’s family moved {way}, swapping with Quinn & Ulla’s family."),
    (1, "Quinn & Ulla’s family moved {way}, swapping with Saul & Hal’s family."),
  ]
}

test "a swap is told by each family's couple, though one of them has died" {
  voyage = replayed(years(1) + move("P2", "V2") + years(14) + move("P2", "V2"))
  (year, line) = moves_told(voyage)[0]
  expect voyage.village.census.household_name(1) == "Quinn"
  expect year == 15 and line.ends_with("swapping with Quinn & Ulla’s family.")
}

test "a move to a vacant home is told without a swap" {
  voyage = replayed(salvaging_in(1) + homes_on("A3") + move("M1", "A3"))
  expect moves_told(voyage)
    == [(1, "Cleo & Tariq’s family moved from Marigold Cottage, at M1, to Pepper House, at A3.")]
}
