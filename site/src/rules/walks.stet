// How long it takes to walk from one plot to another, and which way to go.
import ./ring { Plot, Way, plot_count }

pub const lane_minutes = 2
pub const field_minutes = 6

// No real walk is this long, since it would have to cross every plot.
const too_far = plot_count * field_minutes

type Minutes = Int where 0 <= it <= too_far
type Times = [Minutes; plot_count]

// Where the lanes are. People can cross any other plot too, but more slowly.
pub data Ground { is_lane: [Bool; plot_count] = [false; plot_count] }

// A step goes from the middle of one plot to the middle of the next, so it crosses half of each.
fn Ground.step_minutes(self, from: Plot, to: Plot) -> Int {
  @half_crossing(from) + @half_crossing(to)
}

fn Ground.half_crossing(self, plot: Plot) -> Int {
  if @is_lane[plot] { lane_minutes / 2 } else { field_minutes / 2 }
}

pub spec fn is_path(path: [Plot]) -> Bool {
  path.size > 0 and every i in 1..path.size { ring.are_neighbors(path[i - 1], path[i]) }
}

// The rule's own numbers, so that the claims don't rest on `step_minutes`.
spec fn crossing_minutes(ground: Ground, plot: Plot) -> Int {
  if ground.is_lane[plot] { 2 } else { 6 }
}

pub spec fn path_minutes(ground: Ground, path: [Plot]) -> Int {
  if path.size < 2 { return 0 }
  last = path.size - 1
  last_step = (crossing_minutes(ground, path[last - 1]) + crossing_minutes(ground, path[last])) / 2
  path_minutes(ground, path[..last]) + last_step
}

// The shortest walks between one plot and all the others.
pub type Walks { pub readonly ground: Ground, pub readonly goal: Plot, minutes: Times }
  claim every plot in 0..plot_count { @minutes[plot] == best_time(@ground, @goal, @minutes, plot) }

// The time from a plot to the goal by way of its best neighbor.
fn best_time(ground: Ground, goal: Plot, minutes: Times, plot: Plot) -> Int {
  if plot == goal { return 0 }
  min(
    min(time_by(ground, minutes, plot, :spinward), time_by(ground, minutes, plot, :antispinward)),
    min(time_by(ground, minutes, plot, :fore), time_by(ground, minutes, plot, :aft)),
  )
}

fn time_by(ground: Ground, minutes: Times, plot: Plot, way: Way) -> Int {
  next = ring.step(plot, way)
  minutes[next] + ground.step_minutes(plot, next)
}

// Sweeps the land, giving each plot the time by its best neighbor, until nothing gets quicker.
pub fn Walks.new(ground: Ground, goal: Plot) -> Walks {
  claim result.ground == ground and result.goal == goal
  claim terminates
  claim never panics

  var minutes: Times = [too_far; plot_count]
  loop {
    decreases minutes.sum()
    invariant every plot in 0..plot_count { is_estimate(ground, goal, minutes, plot) }

    spec total = minutes.sum()
    var has_changed = false
    for plot in 0..plot_count {
      invariant minutes.sum() <= total and (not has_changed or minutes.sum() < total)
      invariant has_changed
        or every other in 0..plot { minutes[other] <= best_time(ground, goal, minutes, other) }

      best = best_time(ground, goal, minutes, plot)
      if best < minutes[plot] {
        minutes[plot] = best
        has_changed = true
      }
    }

    if not has_changed {
      prove every plot in 0..plot_count { minutes[plot] < too_far } by {
        is_reached(ground, goal, minutes, plot)
      }

      return Walks { ground, goal, minutes }
    }
  }
}

// A plot either hasn't been reached yet, or has a time that its best neighbor can match.
spec fn is_estimate(ground: Ground, goal: Plot, minutes: Times, plot: Plot) -> Bool {
  minutes[plot] == too_far or minutes[plot] >= best_time(ground, goal, minutes, plot)
}

spec fn plots_between(a: Plot, b: Plot) -> Int {
  (ring.column_of(a) - ring.column_of(b)).abs() + (ring.row_of(a) - ring.row_of(b)).abs()
}

// Once nothing gets quicker, no plot is slower than a straight walk over the fields.
proof fn is_reached(ground: Ground, goal: Plot, minutes: Times, plot: Plot) {
  require every other in 0..plot_count { minutes[other] <= best_time(ground, goal, minutes, other) }
  claim minutes[plot] <= field_minutes * plots_between(plot, goal)
  decreases plots_between(plot, goal)

  if ring.column_of(plot) < ring.column_of(goal) {
    is_reached(ground, goal, minutes, ring.step(plot, :spinward))
  } else if ring.column_of(plot) > ring.column_of(goal) {
    is_reached(ground, goal, minutes, ring.step(plot, :antispinward))
  } else if plot != goal {
    is_reached(ground, goal, minutes, ring.step(plot, if plot < goal { :fore } else { :aft }))
  }
}

pub fn Walks.minutes_from(self, start: Plot) -> Int { @minutes[start] }

// A way to the goal that takes just as long as `minutes_from` says.
pub fn Walks.route_from(self, start: Plot) -> List<Plot> {
  claim is_path(result) and result[0] == start and result[result.size - 1] == @goal
  claim path_minutes(@ground, result) == @minutes_from(start)
  claim terminates

  var route: List<Plot> = [start], at = start
  while at != @goal {
    decreases @minutes[at]
    invariant is_path(route) and route[0] == start and route[route.size - 1] == at
    invariant path_minutes(@ground, route) + @minutes[at] == @minutes[start]

    at = @next_toward_goal(at)
    route.push(at)
  }

  route
}

fn Walks.next_toward_goal(self, plot: Plot) -> Plot {
  require plot != @goal
  claim ring.are_neighbors(plot, result)
  claim @minutes[plot] == @minutes[result] + @ground.step_minutes(plot, result)

  // Given two ways that are as quick, people keep to the lane.
  ways = Way.all.filter(way => time_by(@ground, @minutes, plot, way) == @minutes[plot])
  best = ways.min_by(way => @ground.half_crossing(ring.step(plot, way)))
  ring.step(plot, best else panic("a settled plot has a best neighbor"))
}

// No path to the goal beats the time that's given, whichever way round the cylinder it goes.
pub proof fn no_path_is_quicker(walks: Walks, path: [Plot]) {
  require is_path(path) and path[path.size - 1] == walks.goal
  claim walks.minutes_from(path[0]) <= path_minutes(walks.ground, path)

  no_detour_helps(walks, path)
}

// Following any path first, and then the best way from its end, saves nothing.
proof fn no_detour_helps(walks: Walks, path: [Plot]) {
  require is_path(path)
  claim walks.minutes[path[0]]
    <= path_minutes(walks.ground, path) + walks.minutes[path[path.size - 1]]

  if path.size > 1 {
    last = path.size - 1
    no_detour_helps(walks, path[..last])
  }
}

// What the other rules mean by a walk. `route_from` shows that a path takes this long, and
// `no_path_is_quicker` that none beats it.
pub spec fn shortest_walk(ground: Ground, from: Plot, to: Plot) -> Int {
  Walks(ground, to).minutes_from(from)
}

// Whichever sweep gave a time, it's the shortest walk in both directions.
pub proof fn is_the_shortest_walk(walks: Walks, plot: Plot) {
  claim walks.minutes_from(plot) == shortest_walk(walks.ground, plot, walks.goal)
  claim walks.minutes_from(plot) == shortest_walk(walks.ground, walks.goal, plot)

  back = Walks(walks.ground, plot)
  is_no_slower_than_the_way_back(walks, back)
  is_no_slower_than_the_way_back(back, walks)
  again = Walks(walks.ground, walks.goal)
  is_no_slower_than_the_way_back(again, back)
  is_no_slower_than_the_way_back(back, again)
}

proof fn is_no_slower_than_the_way_back(there: Walks, back: Walks) {
  require there.ground == back.ground
  claim there.minutes[back.goal] <= back.minutes[there.goal]

  is_no_slower_by(there, back, there.goal)
}

// Going from the goal of `back` to any plot, and on from there, saves nothing.
proof fn is_no_slower_by(there: Walks, back: Walks, plot: Plot) {
  require there.ground == back.ground
  claim there.minutes[back.goal] <= back.minutes[plot] + there.minutes[plot]
  decreases back.minutes[plot]

  if plot != back.goal {
    way = Way.all.first_where(
      way => time_by(back.ground, back.minutes, plot, way) == back.minutes[plot]
    ) else return
    is_no_slower_by(there, back, ring.step(plot, way))
  }
}
