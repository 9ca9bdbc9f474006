import ./plain_moves { agreed_moves, restless_voyage }
import ./wishes { Wish }

fn topic(wish: Wish) -> Text {
  match wish {
    :home => "home"
    :parents(partner, _) => partner
    :school(_) => "school"
    :orchard(_) => "orchard"
    :room(_) => "room"
    :roots(_) => "roots"
  }
}

fn unmet(households: [Household]) -> List<(FamilyId, Text)> {
  households.flat_map(household => household.unmet().map(wish => (household.family, topic(wish))))
}

test "what's shown before a move is what the move does, and what the next year then brings" {
  set_time_limit(120s)
  var (tried, diverted, bystanders) = (0, 0, 0)
  for seed in 0..8 {
    voyage = restless_voyage(u32(seed))
    var unmoved = copy voyage
    unmoved.obey(:wait)
    before = wishes.survey(voyage.village)
    for (from, to, _) in agreed_moves(voyage.village) {
      shown = preview_of(voyage.village, from, to)
      var moved = copy voyage
      moved.obey(:move(from, to))
      after = wishes.survey(moved.village)
      expect moved.village.family_in(shown.move.to) == shown.move.family
      expect moved.village.family_in(shown.move.from) == shown.move.other
      expect shown.contentment_before == wishes.contentment(before)
      expect shown.contentment_after == wishes.contentment(after)

      turned = after.filter_map(it => {
        changed = it.wishes.filter(wish => {
          unmet(before).has((it.family, topic(wish))) != unmet(after).has((it.family, topic(wish)))
        })

        if changed.is_empty() { none } else { Household { ..it, wishes: changed } }
      })

      expect shown.affected.sorted_by(it => it.family) == turned
      still_wished = after.flat_map(it => it.wishes.map(wish => (it.family, topic(wish))))
      expect unmet(before).all(wish => still_wished.has(wish))

      moved.obey(:wait)
      for family in voyage.village.waiting() {
        if not moved.village.census.households().has(family) { continue }
        (was, is_now) = (unmoved.village.homes.get(family), moved.village.homes.get(family))
        diversion = shown.diversions.first_where(it => it.family == family)
        expect (diversion?.from, diversion?.to)
          == if was == is_now { (none, none) } else { (was, is_now) }
      }

      tried += 1
      diverted += shown.diversions.size
      bystanders += turned.count(
        it => it.family != shown.move.family and it.family != shown.move.other
      )
    }
  }

  expect tried > 50 and diverted > 10 and bystanders > 10
}
