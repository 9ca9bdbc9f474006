test "a death is told with the age that the person had reached" {
  var voyage = Voyage(1)
  for _ in 0..40 { voyage.obey(:wait) }
  for entry in voyage.chronicle {
    :died(id) = entry.event else continue
    person = voyage.village.census.people[id]
    line = "{person.name} died, aged {entry.year - person.born}."
    expect annals(voyage, 0).any(annal => annal.year == entry.year and annal.lines.has(line))
  }
}
