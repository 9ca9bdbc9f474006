// Spare beams are kept in the sky, where they weigh next to nothing. They float up from what's
// taken down, and sink to whatever is built.
import browser

import ../rules/ring { Plot }
import ../rules/stock { Kind, Stock }
import ./camera { Lens, mix }
import ./colors
import ./paint { Pen, scatter }

// Where a beam belongs, which is a plot or else the sky, and what it was last part of.
pub data Berth { plot: Plot?, last_kind: Kind? }

// Each beam's berth, by its number.
pub fn berths_of(stock: Stock) -> List<Berth> {
  stock.all_beams().map(beam => {
    standing = beam.uses.last_where(id => stock.buildings[id].is_standing())
    former = beam.uses.last_where(id => not stock.buildings[id].is_standing())
    Berth {
      plot: standing.map(id => stock.buildings[id].plot),
      last_kind: former.map(id => stock.buildings[id].kind),
    }
  })
}

data Position { around: F64, along: F64, up: F64 }

const on_the_ground = 0.15

fn resting_place(number: Int, berth: Berth, seconds: F64) -> Position {
  if berth.plot is some(plot) {
    (around, along) = camera.middle_of(plot)
    return Position { around, along, up: on_the_ground }
  }

  // Stepping round by the golden ratio spreads any run of numbers evenly.
  around = F64(number) * 0.618 * F64(ring.columns) + seconds * 0.2
  Position { around, along: camera.length - 0.2, up: 1.25 + 0.4 * scatter(number, 1) }
}

pub type Drift { positions: List<Position> = [] }

pub fn Drift.new() -> Drift { Drift {} }

pub fn Drift.advance(edit self, berths: [Berth], seconds: F64, elapsed: F64) {
  for number, berth in berths {
    goal = resting_place(number, berth, seconds)
    if number == @positions.size { @positions.push(goal) }
    at = @positions[number]
    share = 1.0 - (-elapsed * (3.0 + 3.0 * scatter(number, 2))).exp()
    @positions[number] = Position {
      around: at.around + camera.short_way(goal.around - at.around) * share,
      along: mix(at.along, goal.along, share),
      up: mix(at.up, goal.up, share),
    }
  }
}

pub fn Drift.draw(self, pen: Pen, lens: Lens, berths: [Berth], seconds: F64) {
  for number, at in @positions {
    if at.up < on_the_ground + 0.08 { continue }
    frame = lens.frame(lens.offset_of(at.around), at.along)
    tilt = F64(number) + seconds * (scatter(number, 3) - 0.5)
    (across, up) = (0.17 * tilt.cos(), 0.17 * tilt.sin())
    ends = [frame.at(-across, at.up - up, 0.0), frame.at(across, at.up + up, 0.0)]
    paint.line(pen, ends, frame.scale() * 0.1, colors.of_timber(berths[number].last_kind))
  }
}
