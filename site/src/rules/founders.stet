// The families who are aboard at the launch. Their names differ from one voyage to the next.
import random { Rng }

import ./census { Census, FamilyId }

// Someone's age at the launch, and the row of `founders` that has their parents, if they came too.
data Founder { age: Int, parents: FamilyId? }
data FoundingFamily { first: Founder, second: Founder, children: List<Int> }

fn aged(age: Int, parents: FamilyId? = none) -> Founder { Founder { age, parents } }

fn family(first: Founder, second: Founder, children: List<Int>) -> FoundingFamily {
  FoundingFamily { first, second, children }
}

const founders: List<FoundingFamily> = [
  family(aged(63), aged(62), []),
  family(aged(60), aged(59), [20]),
  family(aged(54), aged(55), [19]),
  family(aged(52), aged(51), [20, 16]),
  family(aged(39, parents: 0), aged(38), [14, 11]),
  family(aged(36, parents: 1), aged(37), [9, 5]),
  family(aged(47), aged(45), [18, 15]),
  family(aged(31, parents: 2), aged(30), [6, 1]),
  family(aged(33), aged(34), [8, 3]),
  family(aged(44), aged(41), [17, 12]),
]

// One couple pairs off on the day of the launch, so there's someone to house at once.
const first_couple = family(aged(24, parents: 2), aged(23, parents: 3), [])

pub fn founding_census(edit rng: Rng) -> Census {
  var census = Census()
  for founding in founders { add_family(edit census, founding, -2, edit rng) }
  add_family(edit census, first_couple, 0, edit rng)
  census
}

fn add_family(edit census: Census, founding: FoundingFamily, paired: Int, edit rng: Rng) {
  first = census.add_person(-founding.first.age, founding.first.parents, edit rng)
  second = census.add_person(-founding.second.age, founding.second.parents, edit rng)
  id = census.pair(first, second, paired)
  for age in founding.children { _ = census.add_person(-age, id, edit rng) }
}
