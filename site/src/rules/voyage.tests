import ./logbook
import ./outlook
import ./plain { plain_combined_walk, plain_minutes }
import ./samples { homes_on, plot, replayed, salvaging_in, years }
import ./steward

test "at the launch every beam is in use, so building has to start with taking down" {
  var voyage = Voyage(1)
  expect voyage.village.stock.spare.is_empty()
  expect voyage.obey(:raise(:lane, plot("A1"))) fails stock.Refusal.too_few_beams
  voyage.obey(:take_down(plot("A7")))
  voyage.obey(:raise(:home, plot("A1")))
  expect voyage.village.stock.spare.size == 18 - 6
  expect voyage.orders == [Order.take_down(plot("A7")), Order.raise(:home, plot("A1"))]
}

test "launch gear can't be built again, and nothing changes after the arrival" {
  var voyage = Voyage(1)
  voyage.obey(:take_down(plot("A7")))
  expect voyage.obey(:raise(:gantry, plot("A7"))) fails Forbidden.not_buildable
  for _ in 0..200 { voyage.obey(:wait) }
  expect voyage.has_arrived() and voyage.scores.size == 200
  expect voyage.obey(:wait) fails Forbidden.has_arrived
  expect voyage.obey(:raise(:lane, plot("A1"))) fails Forbidden.has_arrived
}

test "nobody moves in after the arrival" {
  set_time_limit(120s)
  var voyage = replayed(years(200), seed: 4)
  tenancy = forecast_tenancies(voyage.village).first() else panic("a home has just fallen vacant")
  expect voyage.obey(:move_in(tenancy.family)) fails Forbidden.has_arrived
}

fn forecast_tenancies(village: Village) -> List<Tenancy> {
  outlook.prospects(village).filter_map(it => village.tenancy_of(it.family, try it.home))
}

// Houses the forecast's families one at a time, and checks that no vacant home was better.
fn check_choices(take village: Village) {
  for tenancy in forecast_tenancies(village) {
    walk = plain_combined_walk(village, tenancy.family, village.plot_of(tenancy.home))
    expect village.vacant_homes()
      .all(home => walk <= plain_combined_walk(village, tenancy.family, village.plot_of(home)))
    expect village.settle(tenancy.family) == tenancy.home
  }
}

// The minutes that the panels and the routes show.
fn check_errands(village: Village) {
  for household in wishes.survey(village) {
    door = village.plot_of(household.home else continue)
    for errand in household.wishes.filter_map(wish => wish.errand()) {
      expect errand.minutes == plain_minutes(village, door, errand.to)
    }
  }
}

fn meddle(edit voyage: Voyage, edit rng: random.Rng) {
  standing = voyage.village.stock.buildings.filter(it => it.is_standing())
  if rng.choice(standing) is some(doomed) { voyage.obey(:take_down(doomed.plot)) }
  for _ in 0..2 {
    order = Order.raise(buildable[rng.below(4)], rng.below(ring.plot_count))
    voyage.obey(order) catch _ { continue }
  }
}

test "under a reckless builder, every family chooses by the rule, and a replay comes out the same" {
  set_time_limit(120s)
  seed = each(1, 2, 3)
  var voyage = Voyage(u32(seed)), rng = random.new(seed)
  while not voyage.has_arrived() {
    meddle(edit voyage, edit rng)
    check_choices(voyage.village)
    if voyage.village.year % 20 == 0 { check_errands(voyage.village) }
    forecast = forecast_tenancies(voyage.village)
    voyage.obey(:wait)
    this_year = voyage.chronicle.filter(entry => entry.year == voyage.village.year)
    expect this_year.filter(entry => entry.event is :took_home(_)).map(entry => entry.event)
      == forecast.map(tenancy => Event.took_home(tenancy))
    expect voyage.village.waiting().size
      == voyage.village.census.households().size - voyage.village.homes.size
  }

  expect voyage.chronicle.count(entry => entry.event is :took_home(_)) > 50
  expect logbook.logbook_of(voyage).replay() == voyage
}

// The chronicle's entries for families that took a home, without their years.
fn homes_taken(voyage: Voyage) -> List<Event> {
  voyage.chronicle.map(entry => entry.event).filter(event => event is :took_home(_))
}

test "moving everyone in early, in their order, gives the village that waiting would have" {
  set_time_limit(120s)
  var patient = Voyage(5), eager = Voyage(5), rng = random.new(5)
  while not eager.has_arrived() {
    var same_rng = copy rng
    meddle(edit patient, edit same_rng)
    meddle(edit eager, edit rng)
    for tenancy in forecast_tenancies(eager.village) { eager.obey(:move_in(tenancy.family)) }
    patient.obey(:wait)
    eager.obey(:wait)
    expect eager.village == patient.village
  }

  expect homes_taken(eager) == homes_taken(patient)
  expect eager.orders.count(order => order is :move_in(_)) > 50
  expect logbook.logbook_of(eager).replay() == eager
}

// Many homes have been taken down and others built, so there's a long queue and a wide choice.
fn with_a_queue(edit rng: random.Rng) -> Voyage {
  var voyage = Voyage(u32(rng.below(1000)))
  for _ in 0..rng.below(8) { voyage.obey(:wait) }
  for building in copy voyage.village.stock.buildings {
    if building.kind == :home and rng.chance(0.6) { voyage.obey(:take_down(building.plot)) }
  }

  for _ in 0..8 {
    voyage.obey(:raise(:home, rng.below(ring.plot_count))) catch _ { continue }
  }

  voyage
}

test "whichever cards are pressed, homes are taken in order, each the best that's vacant" (
  seed: u32,
) {
  set_time_limit(120s)
  var rng = random.new(seed), voyage = with_a_queue(edit rng), model = copy voyage.village
  cards = forecast_tenancies(voyage.village)
  while rng.choice(forecast_tenancies(voyage.village)) is some(pressed) {
    voyage.move_in_now(pressed.family)
    for family in model.waiting() {
      if family <= pressed.family { _ = model.settle(family) }
    }

    expect voyage.village == model
    expect forecast_tenancies(voyage.village) == cards.filter(it => it.family > pressed.family)
  }

  expect logbook.logbook_of(voyage).replay() == voyage
}

fn contentment_of(voyage: Voyage) -> Int { wishes.contentment(wishes.survey(voyage.village)) }

test "a new couple count in the year's score once they've lost a home, and not before" {
  (has_moved_in, score) = each((true, 90), (false, 100))
  var voyage = Voyage(1)
  if has_moved_in { voyage.move_in_now(10) }
  voyage.obey(:take_down(plot("M1")))
  expect contentment_of(voyage) == score
  voyage.obey(:wait)
  expect voyage.scores == [score]
}

test "taking down the home that was built for a new couple lowers contentment" {
  var voyage = replayed(salvaging_in(4) + homes_on("R3"))
  voyage.move_in_now(11)
  expect contentment_of(voyage) == 93
  voyage.obey(:take_down(plot("R3")))
  expect contentment_of(voyage) == 85
}

test "whoever has had a home counts in the score, with no wish met while they have none" {
  set_time_limit(120s)
  var voyage = Voyage(each(1, 2, 3)), have_had_homes = Set<FamilyId>()
  while voyage.village.year < 60 {
    if forecast_tenancies(voyage.village).last() is some(tenancy) {
      voyage.move_in_now(tenancy.family)
    }

    for family, _ in voyage.village.homes { have_had_homes.add(family) }

    // The newest family is the one that's turned out, and there's a home for them next year.
    newest = voyage.village.homes.keys().max() else panic("every home is built again")
    lost = voyage.village.plot_of(voyage.village.homes.get(newest) else panic("it's their key"))
    voyage.obey(:take_down(lost))
    households = wishes.survey(voyage.village)
    for family in voyage.village.waiting() {
      is_new = voyage.village.census.families[family].paired == voyage.village.year
      met = households.filter(it => it.family == family).map(it => it.wishes.size - it.unmet().size)
      expect met == if is_new and not have_had_homes.has(family) { [] } else { [0] }
    }

    voyage.obey(:raise(:home, lost))
    score = contentment_of(voyage)
    voyage.obey(:wait)
    expect voyage.scores.last() == score
  }
}

test "the same people are born, pair off and die, whatever is built" {
  set_time_limit(120s)
  var idle = Voyage(4), busy = Voyage(4), rng = random.new(4)
  while not idle.has_arrived() {
    meddle(edit busy, edit rng)
    busy.obey(:wait)
    idle.obey(:wait)
  }

  expect busy.village.census == idle.village.census and busy.village.homes != idle.village.homes
}

test "a village that's looked after is far happier than one that's left as it was" {
  set_time_limit(120s)
  var idle = Voyage(1)
  while not idle.has_arrived() { idle.obey(:wait) }
  expect idle.scores[0] == 100 and (idle.overall_score() else 100) < 55
  expect (steward.stewarded(1, 200).overall_score() else 0) > 70
}
