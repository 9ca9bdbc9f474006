// Advice about the families who are looking for a home. It goes by the ages that their parents will
// have next year, when they move in, and foresees no deaths.
import ./census { FamilyId }
import ./choosing { Housing }
import ./ring { Plot }
import ./stock { BuildingId, Stock }
import ./village { Village, combined_walk }
import ./walks
import ./wishes { Call, Wish }

// The home that a family will take when the year turns, and their walks to their parents from it.
pub data Prospect { key family: FamilyId, home: BuildingId?, visits: List<Wish> }

pub fn Prospect.is_good(self) -> Bool { @home is not none and @visits.all(visit => visit.is_met()) }

pub fn prospects(village: Village) -> List<Prospect> {
  // A prospect is good just if the home will be near enough in the year that they move in.
  spec next_year = village.housing().after_choosing()
  claim every prospect in result {
    prospect.home == next_year.homes.get(prospect.family)
      and prospect.is_good()
        == (prospect.home is some(home)
          and next_year.is_near_parents(prospect.family, village.plot_of(home), village.year + 1))
  }

  if village.waiting().is_empty() { return [] }
  settled = village.forecast()
  village.waiting().map(family => prospect_of(settled, family))
}

fn prospect_of(settled: Village, family: FamilyId) -> Prospect {
  home = settled.homes.get(family) else return Prospect { family, home: none, visits: [] }
  door = walks.Walks(settled.ground(), settled.plot_of(home))
  Prospect { family, home, visits: wishes.visits(settled, family, door, moving_year(settled)) }
}

fn moving_year(village: Village) -> Int { village.year + 1 }

// Where a waiting family's parents will be living, and how near to them a home has to be.
pub fn calls_ahead(village: Village, family: FamilyId) -> List<Call> {
  wishes.calls_to_pay(village.forecast(), family, moving_year(village))
}

pub data Site { plot: Plot, minutes: Int, is_near_enough: Bool }

// If a home is built on the site, and nothing else is done, the family takes it when the year
// turns, and their walk is as the site says.
spec fn comes_true(site: Site, village: Village, family: FamilyId) -> Bool {
  every built: Stock {
    if stock.is_raising(village.stock, built, :home, site.plot, village.year) {
      next_year = Housing { ..village.housing(), stock: built }.after_choosing()
      next_year.homes.get(family) == village.stock.buildings.size
        and next_year.walk_to_parents(family, site.plot) == site.minutes
        and next_year.is_near_parents(family, site.plot, village.year + 1) == site.is_near_enough
    }
  }
}

// The open plots that would best suit a family, with the combined walk from each. There are none to
// recommend if they have no parents to visit.
pub fn best_sites(village: Village, family: FamilyId, count: Size) -> List<Site> {
  claim every site in result { comes_true(site, village, family) }

  // Each number is the walk to where the parents will be living once the year has turned.
  claim every site in result {
    site.minutes == village.housing().after_choosing().walk_to_parents(family, site.plot)
  }

  // A site is green just if it will be near enough in the year that they move in.
  claim every site in result {
    site.is_near_enough
      == village.housing().after_choosing().is_near_parents(family, site.plot, village.year + 1)
  }

  claim every site in result {
    every it in village.stock.buildings { not it.stands_on(site.plot) }
  }

  // Parents who are waiting too will choose first, since they paired off first.
  settled = village.forecast()
  calls = wishes.calls_to_pay(settled, family, moving_year(village))
  if calls.is_empty() { return [] }
  parents = settled.walks_to(calls.map(call => call.to))
  var sites = List<Site>()
  for plot in 0..ring.plot_count {
    if village.stock.standing_on(plot) is not none { continue }
    var is_near_enough = true
    for i, call in calls {
      invariant is_near_enough
        == calls[..i].all(it => walks.shortest_walk(settled.ground(), plot, it.to) <= it.limit)

      proof walks.is_the_shortest_walk(parents[i], plot)
      if parents[i].minutes_from(plot) > call.limit { is_near_enough = false }
    }

    sites.push(Site { plot, minutes: combined_walk(plot, parents), is_near_enough })
  }

  sites.sort_by(site => (not site.is_near_enough, site.minutes))
  sites.truncate(count)
  sites
}

// The buildings that nobody would miss, either now or once those who are waiting have moved in.
pub fn idle_buildings(village: Village) -> List<BuildingId> {
  settled = village.forecast()
  households = wishes.survey(village) + wishes.survey(settled)
  var idle = List<BuildingId>()
  for id, building in village.stock.buildings {
    if not building.is_standing() { continue }
    is_idle = match building.kind {
      :home => settled.is_vacant(id)
      :school | :orchard => wishes.is_open(building, village.year)
        and wishes.families_served(households, building.plot) == 0
      :lane => false
      :gantry | :cargo | :mast => true
    }

    if is_idle { idle.push(id) }
  }

  idle
}
