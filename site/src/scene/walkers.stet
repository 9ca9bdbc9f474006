// The people who go to and fro on their families' errands.
import browser

import ../rules/ring { Plot }
import ../rules/village { Village }
import ../rules/walks { Walks }
import ../rules/wishes { Household }
import ./camera { Lens }
import ./paint { Pen }

const minutes_per_second = 1.5
const minutes_indoors = 5.0
const coats: List<Text> = ["#d9453a", "#2f5fb3", "#7a3fa0", "#1d7a74", "#e07b1f", "#303a5c"]
const skins: List<Text> = ["#f3cfae", "#d9a273", "#a56c44", "#6e452c"]

// A plot on a walker's way, and how many minutes from home it is.
data Milestone { plot: Plot, minutes: F64 }

pub type Walker { looks: Int, is_child: Bool, way: List<Milestone> }

pub fn walkers_for(village: Village, households: [Household]) -> List<Walker> {
  ground = village.ground()
  var walkers = List<Walker>()
  for household in households {
    door = Walks(ground, village.plot_of(household.home else continue))
    for i, wish in household.wishes {
      errand = wish.errand() else continue
      route = door.route_from(errand.to).reversed()
      way = route.map(plot => Milestone { plot, minutes: F64(door.minutes_from(plot)) })
      walkers.push(Walker { looks: household.family * 8 + i, is_child: wish is :school(_), way })
    }
  }

  walkers
}

pub data Figure { looks: Int, is_child: Bool, around: F64, along: F64 }

// Where a walker has got to, or none while they're indoors at either end.
pub fn Walker.figure_at(self, seconds: F64) -> Figure? {
  leg = (try @way.last()).minutes + minutes_indoors
  clock = seconds * minutes_per_second + 2.0 * leg * paint.scatter(@looks, 1)
  minutes = leg - (clock.floor_mod(2.0 * leg) - leg).abs() - minutes_indoors / 2.0
  next = try @way.find_where(milestone => milestone.minutes > minutes)
  (from, to) = (try @way.get(next - 1), @way[next])
  share = (minutes - from.minutes) / (to.minutes - from.minutes)
  (around, along) = camera.middle_of(from.plot)
  Figure {
    looks: @looks,
    is_child: @is_child,
    around: around + share * F64(ring.columns_between(from.plot, to.plot)),
    along: along + share * F64(ring.row_of(to.plot) - ring.row_of(from.plot)),
  }
}

pub fn Figure.draw(self, pen: Pen, lens: Lens, seconds: F64) {
  frame = lens.frame(lens.offset_of(@around), @along)
  height = if @is_child { 0.13 } else { 0.19 }
  aside = 0.2 * paint.scatter(@looks, 2) - 0.1
  bob = 0.012 * (seconds * 9.0 + F64(@looks)).sin()
  body = [frame.at(aside, 0.03, aside), frame.at(aside, height * 0.6 + bob, aside)]
  paint.line(pen, body, frame.scale() * height * 0.42, paint.one_of(coats, @looks, 3))
  head = frame.at(aside, height + bob, aside)
  paint.disc(pen, head, frame.scale() * 0.037, paint.one_of(skins, @looks, 4))
}
