import random

import ./logbook
import ./plain_moves { Verdict, home_plots, model_of }
import ./samples { address_of, move, plot, replayed, years }
import ./steward
import ./voyage { Forbidden, Order, Voyage }
import ./wishes { Wish }

fn verdict(village: Village, from: Plot, to: Plot) -> Verdict {
  agreement = agree(village, from, to) catch objection {
    return match objection {
      :nobody_there => :nobody
      :not_another_home => :no_home
      :too_soon(stays) => :wait_until(stays.map(stay => (stay.family, stay.until)))
      :spoils(change) => :spoiled(change.person, change.after)
      :mends_nothing => :no_use
    }
  }

  :mended(agreement.mended.map(change => change.person))
}

fn pass_to(edit voyage: Voyage, year: Int) {
  while voyage.village.year < year { voyage.obey(:wait) }
}

const cleo_and_tariq = 10
const kenji_and_yan = 9

// In year 1 of the first ship, Cleo & Tariq at M1 swap with Kenji & Yan at S5.
fn after_the_swap() -> Voyage { replayed(years(1) + move("M1", "S5")) }

fn missing(voyage: Voyage, family: FamilyId) -> List<Wish> {
  household = wishes.survey(voyage.village).filter(it => it.family == family)
  household.flat_map(it => it.wishes).filter(wish => wish is :roots(_))
}

test "both families of a swap miss their old homes for two years, and stay put for six" {
  var voyage = after_the_swap()
  expect address_of(voyage.village, cleo_and_tariq) == "S5"
  expect address_of(voyage.village, kenji_and_yan) == "M1"
  for (year, expected) in [(1, [Wish.roots(2)][..]), (2, [Wish.roots(1)][..]), (3, [])] {
    pass_to(edit voyage, year)
    expect missing(voyage, cleo_and_tariq) == expected
      and missing(voyage, kenji_and_yan) == expected
  }

  pass_to(edit voyage, 6)
  for (from, to) in [("S5", "W5"), ("W5", "S5")] {
    expect verdict(voyage.village, plot(from), plot(to)) == :wait_until([(cleo_and_tariq, 7)])
  }

  pass_to(edit voyage, 7)
  expect verdict(voyage.village, plot("S5"), plot("W5")) == :no_use
}

test "losing the new home is one wish and one wait, for six years from then" {
  var voyage = after_the_swap()
  pass_to(edit voyage, 2)
  for order in [Order.take_down(plot("M1")), :raise(:home, plot("N3")), :wait] {
    voyage.obey(order)
  }

  expect address_of(voyage.village, kenji_and_yan) == "N3"
  expect missing(voyage, kenji_and_yan) == [Wish.roots(5)]
  expect verdict(voyage.village, plot("N3"), plot("S5"))
    == :wait_until([(kenji_and_yan, 8), (cleo_and_tariq, 7)])
}

test "nobody moves after the arrival" {
  set_time_limit(120s)
  var voyage = steward.stewarded(1, 200)
  homes = home_plots(voyage.village)
  pairs = homes.flat_map(from => homes.map(to => (from, to)))
  (from, to) = pairs.first_where(it => verdict(voyage.village, it.0, it.1) is :mended(_))
    else panic("some move would still help")
  expect voyage.obey(:move(from, to)) fails Forbidden.has_arrived
}

test "through a voyage of moving and rebuilding, every move is judged as a plain model says" {
  set_time_limit(120s)
  seed = each(1, 2, 3)
  var voyage = Voyage(u32(seed)), rng = random.new(seed), upheavals = Map<FamilyId, Int>()
  for address in "A7 M7 D2 G1".words() { voyage.obey(:take_down(plot(address))) }
  for year in 0..90 {
    model = model_of(voyage.village)
    plots = home_plots(voyage.village) + [plot("A5"), Plot(rng.below(ring.plot_count))]
    var agreed = List<(Plot, Plot)>()
    for from in plots {
      for to in plots {
        expected = model.verdict(upheavals, from, to)
        expect verdict(voyage.village, from, to) == expected
        if expected is :mended(_) { agreed.push((from, to)) }
      }
    }

    if rng.choice(agreed) is some((from, to)) {
      voyage.obey(:move(from, to))
      expect model_of(voyage.village).doors == model.doors_after(from, to)
      for family in model.families_on(from) + model.families_on(to) { upheavals[family] = year }
    }

    if year % 5 == 0 and rng.choice(home_plots(voyage.village)) is some(doomed) {
      for family in model_of(voyage.village).families_on(doomed) { upheavals[family] = year }
      voyage.obey(:take_down(doomed))
      for kind in [stock.Kind.home, :home, :lane] {
        voyage.obey(:raise(kind, rng.below(ring.plot_count))) catch _ { continue }
      }
    }

    voyage.obey(:wait)
  }

  expect voyage.orders.count(order => order is :move(_, _)) > 15
  expect logbook.logbook_of(voyage).replay() == voyage
}
