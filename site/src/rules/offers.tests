import ./census { PersonId }
import ./plain_moves { agreed_moves, restless_voyage }
import ./voyage { Voyage }

// Makes each agreed move in turn, whoever it's between, and ranks those that help the family.
fn plain_offers(
  voyage: Voyage,
  agreed: [(Plot, Plot, List<PersonId>)],
  family: FamilyId,
) -> List<(Int, Int, Plot, Plot)> {
  village = voyage.village
  lived_in = village.homes.values().map(home => village.plot_of(home))
  var found = List<(Int, Int, Plot, Plot)>()
  for (from, to, mended) in agreed {
    if lived_in.has(to) and to < from { continue }
    if not mended.any(person => village.census.people[person].pairing == family) { continue }
    var moved = copy voyage
    moved.obey(:move(from, to)) catch _ { panic("the model says that it's agreed") }
    found.push((mended.size, wishes.contentment(wishes.survey(moved.village)), from, to))
  }

  found.sorted_by(
    ((mended, contentment, from, to)) => (
      -mended,
      -contentment,
      from / 24,
      from % 24,
      to / 24,
      to % 24,
    )
  )
}

test "the moves on offer are the best of all that would help, in order" {
  set_time_limit(120s)
  var (cut_short, by_parents, ties) = (0, 0, 0)
  for seed in 0..8 {
    voyage = restless_voyage(u32(seed))
    agreed = agreed_moves(voyage.village)
    for family, home in voyage.village.homes {
      all = best_moves(voyage.village, family, 1000)
      expect all.map(it => (it.walks_mended, it.contentment, it.from, it.to))
        == plain_offers(voyage, agreed, family)
      ties += all.size - Set.of(all.map(it => (it.walks_mended, it.contentment))).size
      if all.size > 3 {
        expect best_moves(voyage.village, family, 3) == all[..3]
        cut_short += 1
      }

      by_parents += all.count(it => it.move.from != home and it.move.to != home)
    }
  }

  expect cut_short > 3 and by_parents > 3 and ties > 3
}

test "a family's destinations are just the homes that would be agreed to" {
  set_time_limit(120s)
  village = restless_voyage(u32(each(0..8))).village
  agreed = agreed_moves(village)
  for from in 0..ring.plot_count {
    expect destinations(village, from).sorted() == agreed.filter(it => it.0 == from).map(it => it.1)
  }
}
