// What a move would change. It's found by making the move in a copy of the village.
import ./agreeing
import ./census { FamilyId }
import ./moving { Move }
import ./ring { Plot }
import ./stock { BuildingId }
import ./village { Village }
import ./wishes { Household }

// A waiting family whose forecast home would change. A move leaves as many homes vacant as there
// were, so the same families get one.
pub data Diversion { key family: FamilyId, from: BuildingId, to: BuildingId }

pub data Preview {
  move: Move,
  // Just the wishes that would become met or unmet, as they'd be afterwards. The movers are first.
  affected: List<Household>,
  contentment_before: Int,
  contentment_after: Int,
  diversions: List<Diversion>,
}

// Fails if the families wouldn't agree.
pub fn preview_of(village: Village, from: Plot, to: Plot) -> Preview {
  claim succeeds == agreeing.is_agreed(village, from, to)

  var trial = copy village
  move = moving.carry_out(edit trial, from, to)
  (before, after) = (wishes.survey(village), wishes.survey(trial))
  Preview {
    move,
    affected: turned_wishes(before, after)
      .sorted_by(it => (it.family != move.family, it.family != move.other)),
    contentment_before: wishes.contentment(before),
    contentment_after: wishes.contentment(after),
    diversions: diversions(village, trial),
  }
}

// A move leaves the same households with the same wishes in the same order, except that a family
// that moves has one more at the end, for its old home.
fn turned_wishes(before: [Household], after: [Household]) -> List<Household> {
  var found = List<Household>()
  for at, household in after {
    var turned = List<wishes.Wish>()
    for i, wish in household.wishes {
      was_unmet = before[at].wishes.get(i) is some(was) and not was.is_met()
      if wish.is_met() == was_unmet { turned.push(wish) }
    }

    if not turned.is_empty() { found.push(Household { ..household, wishes: turned }) }
  }

  found
}

fn diversions(before: Village, after: Village) -> List<Diversion> {
  (was, would_be) = (before.forecast(), after.forecast())
  before.waiting().filter_map(family => {
    (from, to) = (try was.homes.get(family), try would_be.homes.get(family))
    if from == to { none } else { Diversion { family, from, to } }
  })
}
