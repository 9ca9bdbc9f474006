import ./samples { address_of, build, couple, house, left_parents, plot, right_parents }

fn with_parents_at(left: Str, right: Str) -> Village {
  var village = samples.three_families()
  house(edit village, left_parents, left)
  house(edit village, right_parents, right)
  village
}

fn chosen_address(village: Village, family: FamilyId) -> Text? {
  ring.address(village.plot_of(try village.choice_of(family)))
}

test "a couple counts the walk to both sets of parents, and not just the nearer" {
  var village = with_parents_at("C4", "K4")

  // B4 is 6 + 54 minutes away, L4 is 54 + 6, and G4 is 24 + 24.
  build(edit village, :home, "B4 L4 G4")
  expect chosen_address(village, couple) == "G4"
}

test "a couple chooses a home across the seam" {
  var village = with_parents_at("A4", "B4")
  build(edit village, :home, "E4 W4")
  expect chosen_address(village, couple) == "W4"
}

test "a lane makes a farther home the nearer one" {
  var village = with_parents_at("A4", "A5")
  build(edit village, :home, "D4 T4")
  expect chosen_address(village, couple) == "D4"
  build(edit village, :lane, "X4 W4 V4 U4")
  expect chosen_address(village, couple) == "T4"
  _ = village.take_down(plot("V4"))
  _ = village.take_down(plot("W4"))
  expect chosen_address(village, couple) == "D4"
}

test "a tie goes to the older home" {
  var village = with_parents_at("C4", "K4")
  build(edit village, :home, "H4 E4")
  expect chosen_address(village, couple) == "H4"
}

test "a couple waits when the only homes are lived in or taken down" {
  var village = with_parents_at("C4", "K4")
  build(edit village, :home, "G4")
  build(edit village, :school, "H4")
  _ = village.take_down(plot("G4"))
  expect village.settle_everyone().is_empty() and village.waiting() == [couple]
}

test "uprooted parents choose first, and move near their children" {
  var village = with_parents_at("C4", "K4")
  house(edit village, couple, "P4")
  _ = village.take_down(plot("C4"))
  expect village.waiting() == [left_parents] and village.uprooted.get(left_parents) == 0

  build(edit village, :home, "C4 Q4")
  forecast = village.forecast()
  _ = village.settle_everyone()
  expect village == forecast
  expect address_of(village, left_parents) == "Q4"
}

test "a home falls vacant when its family has died, and the dead aren't visited" {
  var village = with_parents_at("C4", "K4"), rng = random.new(3)
  house(edit village, couple, "P4")
  expect village.parents_plots(couple) == [plot("C4"), plot("K4")]
  for _ in 0..40 { _ = village.grow_older(edit rng) }
  expect village.parents_plots(couple).is_empty()
  expect village.vacant_homes().map(id => ring.address(village.plot_of(id))) == ["C4", "K4"]
}

test "a house that's left to a child stays theirs, but there are no parents in it to visit" {
  var rng = random.new(3), people = copy samples.three_families(parents_age: 92).census
  _ = people.add_person(-15, left_parents, edit rng)
  var village = Village(people)
  house(edit village, left_parents, "C4")
  expect village.parents_plots(couple) == [plot("C4")]
  _ = village.grow_older(edit rng)
  expect village.parents_plots(couple).is_empty() and address_of(village, left_parents) == "C4"
}

test "a child who has died no longer breaks a tie, though their partner lives on" {
  var rng = random.new(3), people = Census()
  elders = people.pair(
    people.add_person(-115, none, edit rng),
    people.add_person(-115, none, edit rng),
    -94,
  )
  child = people.add_person(-92, elders, edit rng)
  childs_family = people.pair(child, people.add_person(-70, none, edit rng), -40)
  _ = people.add_person(-70, elders, edit rng)

  var village = Village(people)
  house(edit village, childs_family, "P4")
  build(edit village, :home, "C4 Q4")
  expect chosen_address(village, elders) == "Q4"
  _ = village.grow_older(edit rng)
  expect not village.census.people[child].is_alive and village.waiting() == [elders]
  expect village.doorstep_of(childs_family) == plot("P4")
  expect chosen_address(village, elders) == "C4"
}

test "the family that paired off first gets the home that two of them want" {
  var village = with_parents_at("C4", "K4")
  _ = village.take_down(plot("C4"))

  // The uprooted parents take the oldest home, which is also the nearest to the other parents.
  build(edit village, :home, "L4 S4")
  expect chosen_address(village, couple) == "L4"
  expect village.settle_everyone().map(it => it.family) == [left_parents, couple]
  expect address_of(village, left_parents) == "L4" and address_of(village, couple) == "S4"
}

test "in an old save, a family that moves in out of turn leaves the home of a family ahead" {
  var village = with_parents_at("C4", "K4")
  _ = village.take_down(plot("C4"))
  build(edit village, :home, "L4 S4")
  expect chosen_address(village, couple) == "L4"
  _ = village.move_in(couple)
  expect address_of(village, couple) == "S4" and village.waiting() == [left_parents]
}

test "a family can't move in now if it has a home, or the only one is for a family ahead" {
  var village = with_parents_at("C4", "K4")
  _ = village.take_down(plot("C4"))
  build(edit village, :home, "L4")
  expect village.move_in(couple) fails Unplaced.no_home_for_them
  for family in [right_parents, 99] { expect village.move_in(family) fails Unplaced.not_waiting }
}

test "waiting parents break a tie by the home that their child has just moved into" {
  var village = with_parents_at("C4", "K4")
  _ = village.take_down(plot("C4"))
  build(edit village, :home, "A4 L4 N4")
  expect address_of(village.forecast(), left_parents) == "A4"
  _ = village.move_in(couple)
  expect address_of(village, couple) == "L4"
  expect address_of(village.forecast(), left_parents) == "N4"
}

test "a couple counts the walk to parents who have only just moved in" {
  var village = samples.three_families()
  build(edit village, :home, "C4 D4 P4 E4")
  _ = village.settle_everyone()
  expect [left_parents, right_parents, couple].filter_map(it => address_of(village, it))
    == ["C4", "D4", "E4"]
}
