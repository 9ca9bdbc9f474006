// Slow, plain answers for the tests to compare with.
import ./census { FamilyId }
import ./ring { Plot }
import ./village { Village }

// The walking time by Dijkstra's method, written from the rules and sharing nothing with
// walks.stet.
pub fn plain_minutes(village: Village, from: Plot, to: Plot) -> Int {
  lanes = Set.of(
    village.stock.buildings
      .filter(it => it.kind == :lane and it.lowered is none)
      .map(it => Int(it.plot))
  )
  var reached = Map<Int, Int>(), done = Set<Int>()
  reached[from] = 0
  loop {
    at = reached.keys().min_by(it => reached.get(it) else 0) else panic("every plot can be reached")
    minutes = reached.swap_remove(at) else panic("it was just found")
    if at == to { return minutes }
    done.add(at)
    row_start = at / 24 * 24
    for next in [row_start + (at + 1) % 24, row_start + (at + 23) % 24, at - 24, at + 24] {
      if next < 0 or next >= 192 or done.has(next) { continue }
      time = minutes + [at, next].sum(it => if lanes.has(it) { 1 } else { 3 })
      reached[next] = min(time, reached.get(next) else time)
    }
  }
}

// The walk to one partner's parents, and this year's age of the elder of those who are alive.
pub data WalkToParents { minutes: Int, eldest: Int }

pub fn plain_walks_to_parents(
  village: Village,
  family: FamilyId,
  from: Plot,
) -> List<WalkToParents> {
  (people, families) = (village.census.people, village.census.families)
  var found = List<WalkToParents>()
  for partner in families[family].partners {
    parents = people[partner].parents else continue
    their_home = village.homes.get(parents) else continue
    living = families[parents].partners.filter(id => people[id].is_alive)
    eldest = living.map(id => village.year - people[id].born).max() else continue
    if people[partner].is_alive {
      minutes = plain_minutes(village, from, village.plot_of(their_home))
      found.push(WalkToParents { minutes, eldest })
    }
  }

  found
}

pub fn plain_combined_walk(village: Village, family: FamilyId, from: Plot) -> Int {
  plain_walks_to_parents(village, family, from).sum(walk => walk.minutes)
}
