// What it does to the year's choosing if the first in line takes their turn early. None of this
// runs.
import ./census { FamilyId }
import ./choosing { Housing }
import ./stock { BuildingId }

proof fn takes_the_first_turn_first(housing: Housing, queue: [FamilyId]) {
  require queue.size > 0
  claim identical(
    housing.after_turns_of(queue),
    housing.after_turn_of(queue[0]).after_turns_of(queue[1..]),
  )

  if queue.size > 1 { takes_the_first_turn_first(housing, queue[..queue.size - 1]) }
}

proof fn houses_only_the_queue(housing: Housing, queue: [FamilyId], family: FamilyId) {
  require not queue.has(family)
  claim housing.after_turns_of(queue).homes.get(family) == housing.homes.get(family)

  if queue.size > 0 {
    houses_only_the_queue(housing, queue[..queue.size - 1], family)
  }
}

proof fn needs_a_vacant_home(housing: Housing, queue: [FamilyId]) {
  require every id in 0..housing.stock.buildings.size { not housing.is_vacant(id) }
  claim identical(housing.after_turns_of(queue), housing)

  if queue.size > 0 { needs_a_vacant_home(housing, queue[..queue.size - 1]) }
}

// The best vacant home among the first `count` buildings. It shows that there's always a best.
spec fn best_among(housing: Housing, family: FamilyId, count: Size) -> BuildingId? {
  claim if result is some(best) { best < count and housing.is_vacant(best) }
  claim every id in 0..count {
    if housing.is_vacant(id) {
      result is some(best) and (best == id or housing.prefers(family, best, id))
    }
  }

  if count == 0 { return none }
  (last, earlier) = (count - 1, best_among(housing, family, count - 1))
  if not housing.is_vacant(last) { return earlier }
  if earlier is some(best) and housing.prefers(family, best, last) { best } else { last }
}

// If any waiting family is to get a home, so is the first, and it's the best that's vacant now.
// Once they've taken it, the rest choose as they would have.
pub proof fn serves_the_first(housing: Housing, family: FamilyId) {
  spec queue = housing.queue()

  require housing.is_waiting(family) and housing.after_choosing().homes.has(family)

  claim queue.size > 0 and housing.is_waiting(queue[0])
  claim housing.best_home(queue[0]) is some(home)
    and housing.after_choosing().homes.get(queue[0]) == home
  claim housing.after_turn_of(queue[0]).queue() == queue[1..]
  claim identical(housing.after_turn_of(queue[0]).after_choosing(), housing.after_choosing())

  first = queue[0]
  if best_among(housing, first, housing.stock.buildings.size) is some(home) {
    choosing.is_the_only_best(housing, first, home)
  } else {
    needs_a_vacant_home(housing, queue)
  }

  takes_the_first_turn_first(housing, queue)
  houses_only_the_queue(housing.after_turn_of(first), queue[1..], first)
  choosing.is_the_queue(housing.after_turn_of(first), queue[1..])
}

pub proof fn goes_up_to(queue: [FamilyId], family: FamilyId) {
  spec turns = queue.filter(it => it <= family)

  require queue.strictly_sorted((a, b) => a < b) and queue.has(family)

  claim turns == queue[..turns.size] and turns == queue.filter(it => it < family) + [family]

  at = queue.find(family) else return
  same_members_sorted<Int>(turns, queue[..at + 1], (a, b) => a < b)
  same_members_sorted<Int>(queue.filter(it => it < family), queue[..at], (a, b) => a < b)
}

pub proof fn has_everyone_waiting(housing: Housing, family: FamilyId) {
  claim if housing.is_waiting(family) { housing.queue().has(family) }

  all = range_list(0, housing.census.families.size)
  if housing.is_waiting(family) { prove family < all.size and all[family] == family }
}
