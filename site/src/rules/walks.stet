// How long it takes to walk from one plot to another, and which way to go.
import ./ring { Plot, Way, plot_count }

pub const lane_minutes = 2
pub const field_minutes = 6

// No real walk is this long, since it would have to cross every plot.
const too_far = plot_count * field_minutes

// Where the lanes are. People can cross any other plot too, but more slowly.
pub data Ground { is_lane: [Bool; plot_count] = [false; plot_count] }

// A step goes from the middle of one plot to the middle of the next, so it crosses half of each.
fn Ground.step_minutes(self, from: Plot, to: Plot) -> Int {
  @half_crossing(from) + @half_crossing(to)
}

fn Ground.half_crossing(self, plot: Plot) -> Int {
  if @is_lane[plot] { lane_minutes / 2 } else { field_minutes / 2 }
}

pub spec fn is_path(path: [Plot]) -> Bool {
  path.size > 0 and every i in 1..path.size { ring.are_neighbors(path[i - 1], path[i]) }
}

pub spec fn path_minutes(ground: Ground, path: [Plot]) -> Int {
  if path.size < 2 { return 0 }
  last = path.size - 1
  path_minutes(ground, path[..last]) + ground.step_minutes(path[last - 1], path[last])
}

// The shortest walks between one plot and all the others.
pub type Walks { pub readonly ground: Ground, pub readonly goal: Plot, minutes: [Int; plot_count] }
  claim every plot in 0..plot_count { is_settled(@ground, @goal, @minutes, plot) }

spec fn is_settled(ground: Ground, goal: Plot, minutes: [Int; plot_count], plot: Plot) -> Bool {
  minutes[plot] >= 0 and minutes[plot] == best_time(ground, goal, minutes, plot)
}

// The time from a plot to the goal by way of its best neighbor.
fn best_time(ground: Ground, goal: Plot, minutes: [Int; plot_count], plot: Plot) -> Int {
  if plot == goal { return 0 }
  min(
    min(time_by(ground, minutes, plot, :spinward), time_by(ground, minutes, plot, :antispinward)),
    min(time_by(ground, minutes, plot, :fore), time_by(ground, minutes, plot, :aft)),
  )
}

fn time_by(ground: Ground, minutes: [Int; plot_count], plot: Plot, way: Way) -> Int {
  next = ring.step(plot, way)
  minutes[next] + ground.step_minutes(plot, next)
}

// Sweeps the land, giving each plot the time by its best neighbor, until nothing changes.
pub fn Walks.new(ground: Ground, goal: Plot) -> Walks {
  claim result.ground == ground and result.goal == goal

  var minutes = [too_far; plot_count]
  loop {
    var has_changed = false
    for plot in 0..plot_count {
      best = best_time(ground, goal, minutes, plot)
      if best != minutes[plot] {
        minutes[plot] = best
        has_changed = true
      }
    }

    if not has_changed { return Walks { ground, goal, minutes } }
  }
}

pub fn Walks.minutes_from(self, start: Plot) -> Int { @minutes[start] }

// A way to the goal that takes just as long as `minutes_from` says.
pub fn Walks.route_from(self, start: Plot) -> List<Plot> {
  claim is_path(result) and result[0] == start and result[result.size - 1] == @goal
  claim path_minutes(@ground, result) == @minutes_from(start)

  var route: List<Plot> = [start], at = start
  while at != @goal {
    invariant is_path(route) and route[0] == start and route[route.size - 1] == at
    invariant path_minutes(@ground, route) + @minutes[at] == @minutes[start]

    at = @next_toward_goal(at)
    route.push(at)
  }

  route
}

fn Walks.next_toward_goal(self, plot: Plot) -> Plot {
  require plot != @goal
  claim ring.are_neighbors(plot, result)
  claim @minutes[plot] == @minutes[result] + @ground.step_minutes(plot, result)

  // Given two ways that are as quick, people keep to the lane.
  ways = Way.all.filter(way => time_by(@ground, @minutes, plot, way) == @minutes[plot])
  best = ways.min_by(way => @ground.half_crossing(ring.step(plot, way)))
  ring.step(plot, best else panic("a settled plot has a best neighbor"))
}

// No path to the goal beats the time that's given, whichever way round the cylinder it goes.
pub proof fn no_path_is_quicker(walks: Walks, path: [Plot]) {
  require is_path(path) and path[path.size - 1] == walks.goal
  claim walks.minutes_from(path[0]) <= path_minutes(walks.ground, path)

  no_detour_helps(walks, path)
}

// Following any path first, and then the best way from its end, saves nothing.
proof fn no_detour_helps(walks: Walks, path: [Plot]) {
  require is_path(path)
  claim walks.minutes[path[0]]
    <= path_minutes(walks.ground, path) + walks.minutes[path[path.size - 1]]

  if path.size > 1 {
    last = path.size - 1
    no_detour_helps(walks, path[..last])
  }
}
