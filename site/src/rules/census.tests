import ./founders

test "a child lives at home until pairing off, and a widow keeps the household going" {
  var rng = random.new(1), census = Census()
  mother = census.add_person(-50, none, edit rng)
  father = census.add_person(-50, none, edit rng)
  elders = census.pair(mother, father, -25)
  child = census.add_person(-22, elders, edit rng)
  expect census.members(elders).size == 3

  couple = census.pair(child, census.add_person(-22, none, edit rng), 0)
  expect census.members(elders).size == 2 and census.households() == [elders, couple]

  census.people[father].is_alive = false
  expect census.household_name(elders) == census.people[mother].name
  census.people[mother].is_alive = false
  expect census.households() == [couple]
}

fn grandparents(census: Census, person: Person) -> List<FamilyId> {
  parents = person.parents else return []
  census.families[parents].partners.filter_map(id => census.people[id].parents)
}

test "two centuries go by with a village of a steady size, and no close kin pair off" (seed: u32) {
  var rng = random.new(seed), census = founders.founding_census(edit rng)
  for year in 1..=200 {
    _ = census.live_through(year, edit rng)
    living = census.living()
    expect 35 <= living.size <= 90
    expect Set.of(living.map(person => person.name)).size == living.size
  }

  for family in census.families.filter(family => family.paired > 0) {
    (a, b) = (census.people[family.partners[0]], census.people[family.partners[1]])
    expect a.age(family.paired) >= 21 and b.age(family.paired) >= 21
    expect a.parents != b.parents
    expect not grandparents(census, a).any(elders => grandparents(census, b).has(elders))
  }
}
