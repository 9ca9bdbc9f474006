// Advice about the families who are looking for a home. It goes by the ages that their parents will
// have next year, when they move in, and foresees no deaths.
import ./census { FamilyId }
import ./choosing { Housing }
import ./new_home
import ./ring { Plot }
import ./stock { BuildingId, Stock }
import ./village { Village, combined_walk, is_ahead_in_line }
import ./walks
import ./wishes { Call, Wish }

// Whether there's a plot to number for a family, or else why not. `behind` has the family ahead who
// would take their best plot, and `prefers` has the home that they'd pass it over for.
pub type Siting = possible | no_parents | behind(FamilyId) | prefers(BuildingId) | no_open_plot

// The home that a family will take when the year turns, and their walks to their parents from it.
pub data Prospect { key family: FamilyId, home: BuildingId?, visits: List<Wish>, siting: Siting }

pub fn Prospect.is_good(self) -> Bool { @home is not none and @visits.all(visit => visit.is_met()) }

pub fn prospects(village: Village) -> List<Prospect> {
  claim result.map(prospect => prospect.family) == village.housing().queue()

  // A prospect is good just if the home will be near enough in the year that they move in.
  spec next_year = village.housing().after_choosing()
  claim every prospect in result {
    prospect.home == next_year.homes.get(prospect.family)
      and prospect.is_good()
        == (prospect.home is some(home)
          and next_year.is_near_parents(prospect.family, village.plot_of(home), village.year + 1))
  }

  if village.waiting().is_empty() { return [] }
  settled = village.forecast()
  open = open_plots(village)
  taker_of = takers(village, open)
  village.waiting().map(family => {
    prospect_of(settled, family, siting_of(settled, family, open, taker_of))
  })
}

fn prospect_of(settled: Village, family: FamilyId, siting: Siting) -> Prospect {
  home = settled.homes.get(family) else return Prospect { family, home: none, visits: [], siting }
  door = walks.Walks(settled.ground(), settled.plot_of(home))
  Prospect {
    family,
    home,
    visits: wishes.visits(settled, family, door, advice_year(settled)),
    siting,
  }
}

fn siting_of(
  settled: Village,
  family: FamilyId,
  open: [Plot],
  taker_of: Map<Plot, FamilyId>,
) -> Siting {
  if settled.parents_plots(family).is_empty() { return :no_parents }
  if taker_of.any((_, taker) => taker == family) { return :possible }
  if ranked(settled, family, open).first() is some(best)
      and taker_of.get(best.plot) is some(taker)
      and is_ahead_in_line(taker, family) {
    return :behind(taker)
  }

  // With no home to go to, they'd take any open plot that those ahead had left.
  if settled.homes.get(family) is some(home) { :prefers(home) } else { :no_open_plot }
}

// The family that was asked for, if it's still waiting. Otherwise it's the first that needs help
// and has a plot to number, or else the first that needs help, or else the first.
pub fn family_to_advise(waiting: [Prospect], asked_for: FamilyId?) -> FamilyId? {
  if waiting.any(it => it.family == asked_for) { return asked_for }
  in_need = waiting.filter(it => not it.is_good())
  if in_need.first_where(it => it.siting == :possible) is some(found) { return found.family }
  if in_need.is_empty() { waiting.first()?.family } else { in_need[0].family }
}

fn advice_year(village: Village) -> Int { village.year + 1 }

// Where a waiting family's parents will be living, and how near to them a home has to be.
pub fn calls_ahead(village: Village, family: FamilyId) -> List<Call> {
  wishes.calls_to_pay(village.forecast(), family, advice_year(village))
}

pub data Site { plot: Plot, minutes: Int, is_near_enough: Bool }

// If `built` is the stock with a home on the site, the family takes that home when the year turns,
// and their walk is as the site says.
spec fn comes_true(site: Site, village: Village, family: FamilyId, built: Stock) -> Bool {
  next_year = Housing { ..village.housing(), stock: built }.after_choosing()
  if stock.is_raising(village.stock, built, :home, site.plot, village.year) {
    next_year.homes.get(family) == village.stock.buildings.size
      and next_year.walk_to_parents(family, site.plot) == site.minutes
      and next_year.is_near_parents(family, site.plot, village.year + 1) == site.is_near_enough
  }
}

// The plots that would best suit a family, of those where they'd take a home that was built now.
// There are none to recommend if they have no parents to visit.
pub fn best_sites(village: Village, family: FamilyId, count: Size) -> List<Site> {
  claim every site in result {
    every built: Stock { comes_true(site, village, family, built) }
  }

  // Each number is the walk to where the parents will be living once the year has turned.
  claim every site in result {
    site.minutes == village.housing().after_choosing().walk_to_parents(family, site.plot)
  }

  // A site is green just if it will be near enough in the year that they move in.
  claim every site in result {
    site.is_near_enough
      == village.housing().after_choosing().is_near_parents(family, site.plot, village.year + 1)
  }

  claim every site in result {
    every it in village.stock.buildings { not it.stands_on(site.plot) }
  }

  open = open_plots(village)
  taker_of = takers(village, open)
  var sites = ranked(village.forecast(), family, open.filter(plot => taker_of.get(plot) == family))
  sites.truncate(count)
  prove every site in sites {
    every built: Stock { comes_true(site, village, family, built) }
  } by {
    if stock.is_raising(village.stock, built, :home, site.plot, village.year) {
      new_home.goes_to_its_taker(village.housing(), built, site.plot, family, advice_year(village))
    }
  }

  sites
}

fn open_plots(village: Village) -> List<Plot> {
  claim every plot: Plot {
    result.has(plot) == every it in village.stock.buildings { not it.stands_on(plot) }
  }

  List
    .filled_by(ring.plot_count, plot => Plot(plot))
    .filter(plot => village.stock.standing_on(plot) is none)
}

// Who would take a home that was built on each of these plots, with nothing else changed. Until
// somebody takes it, everyone chooses just as they would have, so one pass serves for every plot.
fn takers(village: Village, plots: [Plot]) -> Map<Plot, FamilyId> {
  claim every plot in plots {
    result.get(plot) == new_home.taker_among(village.housing(), village.housing().queue(), plot)
  }

  var found = Map<Plot, FamilyId>(), trial = copy village
  queue = village.waiting()
  for at, family in queue {
    invariant identical(trial.housing(), village.housing().after_turns_of(queue[..at]))
    invariant every plot in plots {
      found.get(plot) == new_home.taker_among(village.housing(), queue[..at], plot)
    }

    preferred = trial.plots_preferred_by(family, plots)
    spec before = found
    for i, plot in preferred {
      invariant every it in plots {
        found.get(it)
          == if not before.has(it) and preferred[..i].has(it) { family } else { before.get(it) }
      }

      if not found.has(plot) { found[plot] = family }
    }

    _ = trial.settle(family)
  }

  found
}

// The plots as sites for a family, with the green ones first, and then the shortest combined walks.
// Parents who are waiting too will choose first, so the walks are to their homes in the forecast.
fn ranked(settled: Village, family: FamilyId, plots: [Plot]) -> List<Site> {
  claim every site in result {
    plots.has(site.plot)
      and site.minutes == settled.housing().walk_to_parents(family, site.plot)
      and site.is_near_enough
        == settled.housing().is_near_parents(family, site.plot, settled.year + 1)
  }

  calls = wishes.calls_to_pay(settled, family, advice_year(settled))
  if calls.is_empty() { return [] }
  parents = settled.walks_to(calls.map(call => call.to))
  var sites = List<Site>()
  for plot in plots {
    var is_near_enough = true
    for i, call in calls {
      invariant is_near_enough
        == calls[..i].all(it => walks.shortest_walk(settled.ground(), plot, it.to) <= it.limit)

      proof walks.is_the_shortest_walk(parents[i], plot)
      if parents[i].minutes_from(plot) > call.limit { is_near_enough = false }
    }

    sites.push(Site { plot, minutes: combined_walk(plot, parents), is_near_enough })
  }

  sites.sort_by(site => (not site.is_near_enough, site.minutes))
  sites
}

// The buildings that nobody would miss, either now or once those who are waiting have moved in.
pub fn idle_buildings(village: Village) -> List<BuildingId> {
  settled = village.forecast()
  households = wishes.survey(village) + wishes.survey(settled)
  var idle = List<BuildingId>()
  for id, building in village.stock.buildings {
    if not building.is_standing() { continue }
    is_idle = match building.kind {
      :home => settled.is_vacant(id)
      :school | :orchard => wishes.is_working(building, village.year)
        and wishes.families_served(households, building.plot) == 0
      :lane => false
      :gantry | :cargo | :mast => true
    }

    if is_idle { idle.push(id) }
  }

  idle
}
