import random

import ./samples { build, couple, house, left_parents, plot, right_parents }

fn settled(parents_age: Int = 55, child_age: Int = 0) -> Village {
  var village = samples.three_families(parents_age: parents_age, child_age: child_age)
  house(edit village, left_parents, "V4")
  house(edit village, right_parents, "D4")
  house(edit village, couple, "B4")
  village
}

fn wishes_of(village: Village, family: FamilyId) -> List<Wish> {
  survey(village).filter(it => it.family == family).flat_map(it => it.wishes)
}

fn visits_met(village: Village) -> List<(Int, Bool)> {
  wishes_of(village, couple).filter_map(wish => match wish {
    :parents(_, errand) => some((errand.minutes, wish.is_met()))
    else => none
  })
}

fn school_place(village: Village) -> Place? {
  for wish in wishes_of(village, couple) {
    if wish is :school(place) { return place }
  }

  none
}

test "a walk that was short enough stops being so when the parents turn 65" {
  expect visits_met(settled(parents_age: 64)) == [(24, true), (12, true)]
  expect visits_met(settled(parents_age: 65)) == [(24, false), (12, true)]
}

test "only children from 5 to 17 need a school" {
  expect [4, 5, 17, 18].map(age => school_place(settled(child_age: age)) is not none)
    == [false, true, true, false]
}

test "a school has to be within 24 minutes" {
  var village = settled(child_age: 9)
  build(edit village, :school, "G4")
  expect school_place(village) == Place.too_far(Errand { to: plot("G4"), minutes: 30, limit: 24 })
  build(edit village, :school, "F4")
  expect school_place(village) == Place.given(Errand { to: plot("F4"), minutes: 24, limit: 24 })
}

test "an orchard feeds nobody for three years" {
  var village = settled(), rng = random.new(1)
  build(edit village, :orchard, "B5")
  for _ in 0..3 {
    expect wishes_of(village, couple).has(:orchard(:missing))
    _ = village.grow_older(edit rng)
  }

  expect wishes_of(village, couple).any(wish => wish is :orchard(:given(_)))
}

test "when places run out, the nearest families get them, and the rest go to the next one" {
  ground = walks.Ground {}
  doors = Map.of([0, 1, 2], n => (Size(n), Walks(ground, plot(["C1", "B1", "X1"][n]))))
  crowded = share_out(doors, [0, 1, 2], [plot("A1")], 2, 16)
  expect crowded.values().map(place => place is :full(_)) == [true, false, false]

  roomy = share_out(doors, [0, 1, 2], [plot("A1"), plot("E1")], 2, 16)
  expect roomy.get(0) == Place.given(Errand { to: plot("E1"), minutes: 12, limit: 16 })
}

// These plots lie on both sides of the seam, close enough for ties and for places to run out.
type NearPlot = Int where 0 <= it < 14
type Doors = List<NearPlot> where it.size <= 6
type Goals = List<NearPlot> where it.size <= 3
type Capacity = Int where 1 <= it <= 2

fn near(index: NearPlot) -> Plot { ring.plot_at(index % 7 - 3, index / 7) }

test "nobody goes without a place, or walks farther for one, while a longer walk is served" (
  homes: Doors,
  goals: Goals,
  capacity: Capacity,
) {
  plots = Set.of(goals.map(near)).keys()
  families = List.filled_by(homes.size, it => FamilyId(it))
  doors = Map.of(families, it => (it, Walks(walks.Ground {}, near(homes[it]))))
  places = share_out(doors, families, plots, capacity, 18)
  given = families.map(family => if places.get(family) is some(:given(errand)) {
    some(errand)
  } else {
    none
  })

  for goal in plots {
    served = given.filter_map(it => it).filter(errand => errand.to == goal)
    expect served.size <= capacity and served.all(errand => errand.minutes <= 18)
    for family, door in doors {
      minutes = door.minutes_from(goal)
      if given[family]?.to == goal { expect given[family]?.minutes == minutes }
      if minutes <= 18 and minutes < (given[family]?.minutes else 19) {
        expect served.size == capacity and served.all(errand => errand.minutes <= minutes)
      }
    }
  }
}

test "neighbors count across the seam and at corners, but empty houses don't" {
  var village = samples.three_families()
  house(edit village, left_parents, "X3")
  house(edit village, right_parents, "B4")
  house(edit village, couple, "A4")
  build(edit village, :home, "A5")
  expect wishes_of(village, couple).has(:room(2))
  expect Wish.room(2).is_met() and not Wish.room(3).is_met()
}

test "a family whose home is taken down misses it for six years" {
  var village = settled(), rng = random.new(1)
  _ = village.take_down(plot("V4"))
  expect wishes_of(village, left_parents) == [Wish.home]
  house(edit village, left_parents, "W4")
  for years_left in reverse 1..7 {
    expect wishes_of(village, left_parents).has(:roots(years_left))
    _ = village.grow_older(edit rng)
  }

  expect not wishes_of(village, left_parents).any(wish => wish is :roots(_))
}

test "contentment is the average share of wishes that are met" {
  // Nobody has an orchard, so the parents have 1 wish of 2, and the couple have 3 of 4.
  expect contentment(survey(settled())) == (50 + 50 + 75) / 3
  expect contentment([]) == 100
}
