// The village on the day of the launch. Only the people's names and lifespans differ from one
// voyage to the next.
import random { Rng }

import ./census { Census, FamilyId }
import ./ring { Plot }
import ./stock { Kind }
import ./village { Village }

// Someone's age at the launch, and the row of `founders` that has their parents, if they came too.
data Founder { age: Int, parents: FamilyId? }
data FoundingFamily { first: Founder, second: Founder, children: List<Int> }

fn aged(age: Int, parents: FamilyId? = none) -> Founder { Founder { age, parents } }

fn family(first: Founder, second: Founder, children: List<Int>) -> FoundingFamily {
  FoundingFamily { first, second, children }
}

const founders: List<FoundingFamily> = [
  family(aged(63), aged(62), []),
  family(aged(60), aged(59), [20]),
  family(aged(54), aged(55), [19]),
  family(aged(52), aged(51), [20, 16]),
  family(aged(39, parents: 0), aged(38), [14, 11]),
  family(aged(36, parents: 1), aged(37), [9, 5]),
  family(aged(47), aged(45), [18, 15]),
  family(aged(31, parents: 2), aged(30), [6, 1]),
  family(aged(33), aged(34), [8, 3]),
  family(aged(44), aged(41), [17, 12]),
]

// One couple pairs off on the day of the launch, so there's someone to house at once.
const first_couple = family(aged(24, parents: 2), aged(23, parents: 3), [])

// The fore wall is at the top, and the left edge joins the right. A digit is the home of that row
// of `founders`. The plan uses every beam, so nothing can be built until something is taken down.
const plan: List<Text> = [
  "...M.....M.....M.....M..",
  "G...........G......C....",
  "..3....0=8.....5=.......",
  "o.=.....=oS.....=o9...7.",
  "========================",
  ".......4=6......=..S.=..",
  "...C...........1=....2..",
  "......C.....H...........",
]

table kind_drawn_as(symbol: u8) -> Kind? {
  '0'..='9' or 'H' => :home
  'S'              => :school
  'o'              => :orchard
  '='              => :lane
  'G'              => :gantry
  'C'              => :cargo
  'M'              => :mast
  else             => none
}

fn symbol_at(plot: Plot) -> u8 {
  plan[ring.rows - 1 - ring.row_of(plot)][ring.column_of(plot)]
}

pub fn founding_village(edit rng: Rng) -> Village {
  var village = Village(founding_census(edit rng))

  // Each of these is the only vacant home when its family comes to choose.
  for plot in 0..ring.plot_count {
    if Char(symbol_at(plot)).to_digit(10) is some(family) {
      _ = village.raise_before_launch(:home, plot)
      _ = village.settle(family)
    }
  }

  for plot in 0..ring.plot_count {
    if not symbol_at(plot).is_digit() and kind_drawn_as(symbol_at(plot)) is some(kind) {
      _ = village.raise_before_launch(kind, plot)
    }
  }

  village
}

pub fn founding_census(edit rng: Rng) -> Census {
  var census = Census()
  for founding in founders { add_family(edit census, founding, -2, edit rng) }
  add_family(edit census, first_couple, 0, edit rng)
  census
}

fn add_family(edit census: Census, founding: FoundingFamily, paired: Int, edit rng: Rng) {
  first = census.add_person(-founding.first.age, founding.first.parents, edit rng)
  second = census.add_person(-founding.second.age, founding.second.parents, edit rng)
  id = census.pair(first, second, paired)
  for age in founding.children { _ = census.add_person(-age, id, edit rng) }
}
