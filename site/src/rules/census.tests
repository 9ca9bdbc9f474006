import ./founders

test "a child lives at home until pairing off, and a widow keeps the household going" {
  var rng = random.new(1), census = Census()
  mother = census.add_person(-50, none, edit rng)
  father = census.add_person(-50, none, edit rng)
  elders = census.pair(mother, father, -25)
  child = census.add_person(-22, elders, edit rng)
  expect census.members(elders).size == 3

  couple = census.pair(child, census.add_person(-22, none, edit rng), 0)
  expect census.members(elders).size == 2 and census.households() == [elders, couple]

  census.people[father].is_alive = false
  expect census.household_name(elders) == census.people[mother].name
  census.people[mother].is_alive = false
  expect census.households() == [couple]
}

fn grandparents(census: Census, person: Person) -> List<FamilyId> {
  parents = person.parents else return []
  census.families[parents].partners.filter_map(id => census.people[id].parents)
}

test "two centuries go by with a village of a steady size, and no close kin pair off" (seed: u32) {
  var rng = random.new(seed), census = founders.founding_census(edit rng)
  for year in 1..=200 {
    _ = census.live_through(year, edit rng)
    living = census.living()
    expect 35 <= living.size <= 90
    expect Set.of(living.map(person => person.name)).size == living.size
  }

  for family in census.families.filter(family => family.paired > 0) {
    (a, b) = (census.people[family.partners[0]], census.people[family.partners[1]])
    expect a.age(family.paired) >= 21 and b.age(family.paired) >= 21
    expect a.parents != b.parents
    expect not grandparents(census, a).any(elders => grandparents(census, b).has(elders))
    expect not grandparents(census, a).any(elders => b.parents == elders)
    expect not grandparents(census, b).any(elders => a.parents == elders)
  }
}

// Adds a couple, one of whom is a child of `parents`.
fn add_couple(edit census: Census, parents: FamilyId?, edit rng: Rng) -> FamilyId {
  (child, newcomer) =
    (census.add_person(-60, parents, edit rng), census.add_person(-60, none, edit rng))

  // The line runs through each side in turn.
  if census.families.size % 2 == 0 {
    census.pair(child, newcomer, -30)
  } else {
    census.pair(newcomer, child, -30)
  }
}

// Two single people of the same age, who descend from one couple by these numbers of generations.
fn two_descendants(generations: [Int], edit rng: Rng) -> Census {
  var census = Census()
  ancestors = add_couple(edit census, none, edit rng)
  for count in generations {
    var parents = ancestors
    for _ in 1..count { parents = add_couple(edit census, parents, edit rng) }
    _ = census.add_person(-25, parents, edit rng)
  }

  census
}

test "siblings, an aunt and her nephew, and first cousins stay single, but second cousins needn't" {
  (first, second, may_pair) =
    each((1, 1, false), (1, 2, false), (2, 1, false), (2, 2, false), (2, 3, true), (3, 3, true))
  var rng = random.new(5), census = two_descendants([first, second], edit rng)
  for year in 1..=40 { _ = census.live_through(year, edit rng) }
  expect census.families.any(family => family.paired > 0) == may_pair
}

test "no couple among the founders is close kin either" {
  var rng = random.new(1)
  census = founders.founding_census(edit rng)
  for family in census.families {
    expect census.forebears(family.partners[0])
      .all(it => not census.forebears(family.partners[1]).has(it))
  }
}
