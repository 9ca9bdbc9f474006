import random

import ./plain { plain_combined_walk, plain_minutes }
import ./samples { build, couple, house, left_parents, right_parents }
import ./voyage { Voyage }

fn with_parents_apart() -> Village {
  var village = samples.three_families(parents_age: 70)
  house(edit village, left_parents, "W1")
  house(edit village, right_parents, "C1")
  village
}

test "a prospect is good only if the home is near enough to both sets of parents" {
  var village = with_parents_apart()
  expect prospects(village).map(it => (it.home, it.is_good())) == [(none, false)]
  build(edit village, :home, "B1")
  expect prospects(village)[0].visits.map(visit => visit.is_met()) == [false, true]
  expect not prospects(village)[0].is_good()
  build(edit village, :lane, "X1 A1")
  expect prospects(village)[0].is_good()
}

test "the best sites are open, and near enough to both, before they're nearest overall" {
  var village = with_parents_apart()
  build(edit village, :orchard, "X1")
  sites = best_sites(village, couple, 3)
  expect sites.map(it => "{ring.address(it.plot)} {it.minutes} {it.is_near_enough}")
    == ["A1 24 true", "B1 24 false", "D1 36 false"]
  expect best_sites(village, left_parents, 3).is_empty()
}

test "no open plot that's left out is better than a site that's shown" {
  (age, limit) = each((63, 28), (64, 14), (65, 14))
  var village = samples.three_families(parents_age: age)
  house(edit village, left_parents, "V2")
  house(edit village, right_parents, "B4")
  build(edit village, :lane, "V3 W3 X3 A3 B3 C3 D3")
  doors = [samples.plot("V2"), samples.plot("B4")]
  var ranks = Map<Plot, (Bool, Int)>()
  for plot in 0..ring.plot_count {
    if village.stock.buildings.any(it => it.plot == plot) { continue }
    is_far = doors.any(door => plain_minutes(village, plot, door) > limit)
    ranks[plot] = (is_far, plain_combined_walk(village, couple, plot))
  }

  sites = best_sites(village, couple, 10)
  shown = sites.map(site => (not site.is_near_enough, site.minutes))
  expect shown == ranks.values().sorted()[..10]
  expect shown == sites.filter_map(site => ranks.get(site.plot))
}

test "a site counts the walk to parents who are about to move in" {
  var village = samples.three_families(parents_age: 70)
  house(edit village, left_parents, "W1")
  build(edit village, :home, "C1")
  expect best_sites(village, couple, 1).map(it => "{ring.address(it.plot)} {it.minutes}")
    == ["A1 24"]
}

// A village some years out, in which many families have lost their homes. There's a new home for
// each family that's waiting, as well as a new school and a new orchard.
fn uprooted_village(seed: u32) -> Village {
  var voyage = Voyage(seed), rng = random.new(seed)
  for _ in 0..rng.below(8) { voyage.obey(:wait) }
  var village = copy voyage.village
  for building in voyage.village.stock.buildings {
    if building.kind is :gantry | :cargo | :mast or (building.kind == :home and rng.chance(0.5)) {
      _ = village.take_down(building.plot)
    }
  }

  kinds = [stock.Kind.school, stock.Kind.orchard] + village.waiting().map(_ => stock.Kind.home)
  for kind in kinds {
    // The plot may be taken, which leaves a family without a home.
    _ = village.raise_before_launch(kind, rng.below(ring.plot_count)) catch _ { continue }
  }

  village
}

// The village with one more home, once those who are waiting have chosen.
fn with_a_home_on(take village: Village, plot: Plot) -> Village {
  _ = village.raise(:home, plot) catch _ { panic("the plot is open, and there are beams to spare") }
  _ = village.settle_everyone()
  village
}

test "a home on a suggested site goes to that family, with the walk that was promised" (seed: u32) {
  set_time_limit(120s)
  village = uprooted_village(seed)
  for family in village.waiting() {
    sites = best_sites(village, family, 10)
    for site in [sites.first(), sites.last()].filter_map(it => it) {
      built = with_a_home_on(village, site.plot)
      expect samples.address_of(built, family) == ring.address(site.plot)
      expect site.minutes == plain_combined_walk(built, family, site.plot)
    }
  }
}

// Builds a home on each open plot in turn, to see who takes it.
fn takers_by_trial(village: Village) -> Map<Plot, FamilyId?> {
  var found = Map<Plot, FamilyId?>()
  for plot in 0..ring.plot_count {
    if village.stock.buildings.any(it => it.plot == plot and it.lowered is none) { continue }
    found[plot] = with_a_home_on(village, plot).family_in(village.stock.buildings.size)
  }

  found
}

fn plain_ranking(settled: Village, family: FamilyId, plots: [Plot]) -> List<Site> {
  sites = plots.filter_map(plot => {
    walks = plain.plain_walks_to_parents(settled, family, plot)
    if walks.is_empty() { return none }
    is_near_enough = walks.all(walk => walk.minutes <= if walk.eldest < 64 { 28 } else { 14 })
    Site { plot, minutes: walks.sum(walk => walk.minutes), is_near_enough }
  })

  sites.sorted_by(it => (not it.is_near_enough, it.minutes, it.plot))
}

test "a family has the ten best of the plots where they'd take a home, or else the right reason" {
  set_time_limit(120s)
  var village = uprooted_village(u32(each(0..12)))

  // A family seldom has a home that no plot beats, unless the player has built it for them.
  for family in village.waiting()[..each(0, 3)] {
    if best_sites(village, family, 1).first() is some(site) { _ = village.raise(:home, site.plot) }
  }

  (settled, taker_of) = (village.forecast(), takers_by_trial(village))
  queue = village.waiting()
  for at, prospect in prospects(village) {
    all = plain_ranking(settled, prospect.family, taker_of.keys())
    theirs = all.filter(site => taker_of.get(site.plot) == some(some(prospect.family)))
    expect best_sites(village, prospect.family, 10) == theirs[..min(10, theirs.size)]
    expected: Siting = if all.is_empty() {
      :no_parents
    } else if not theirs.is_empty() {
      :possible
    } else if taker_of.get(all[0].plot) is some(some(taker)) and queue[..at].has(taker) {
      :behind(taker)
    } else {
      :prefers(prospect.home else panic("they passed the best plot over for something"))
    }

    expect prospect.siting == expected
  }
}

// The village in the next year, with whatever births and deaths this seed brings.
fn a_year_on(take village: Village, seed: u32) -> Village {
  var rng = random.new(seed)
  _ = village.settle_everyone()
  _ = village.grow_older(edit rng)
  village
}

// The partners whose parents are too far away.
fn too_far_for(visits: [Wish]) -> List<Text> {
  visits.filter_map(it => if it is :parents(partner, _) and not it.is_met() {
    partner
  } else {
    none
  })
}

test "no walk to parents that a family's card is happy with is too long once they've moved in" (
  seed: u32,
) {
  set_time_limit(120s)
  village = uprooted_village(seed)
  households = wishes.survey(a_year_on(village, seed))
  for prospect in prospects(village) {
    household = households.first_where(it => it.family == prospect.family) else continue
    expect too_far_for(household.wishes).all(partner => too_far_for(prospect.visits).has(partner))
  }
}

fn promised(village: Village) -> List<FamilyId> {
  prospects(village).filter(it => it.home is not none).map(it => it.family)
}

test "in any order, families move into the homes on their cards, and nobody else goes without" (
  seed: u32,
) {
  set_time_limit(120s)
  var village = uprooted_village(seed), rng = random.new(seed), queue = village.waiting()
  rng.shuffle(edit queue)
  for family in queue {
    before = copy village
    card = prospects(before).first_where(it => it.family == family) else panic("they're waiting")
    if card.home is some(home) {
      _ = village.move_in(family)
      expect village.family_in(home) == family
      expect promised(village) == promised(before).filter(it => it != family)
    } else {
      expect village.move_in(family) fails :no_home_for_them
    }
  }
}

// Where each family lives, and how many of its wishes are met.
fn fortunes(village: Village) -> List<(FamilyId, BuildingId?, Int)> {
  wishes.survey(village).map(it => (it.family, it.home, it.wishes.count(wish => wish.is_met())))
}

test "nobody misses what's idle, either now or once those who are waiting have moved in" (
  seed: u32,
) {
  set_time_limit(120s)
  village = uprooted_village(seed)
  var stripped = copy village
  for id in idle_buildings(village) { _ = stripped.take_down(village.plot_of(id)) }

  expect fortunes(stripped) == fortunes(village)
  expect fortunes(stripped.forecast()) == fortunes(village.forecast())
}
