// How each kind of building looks.
import browser

import ../rules/ring
import ../rules/stock { Kind }
import ../rules/wishes
import ./camera { Frame, Lens }
import ./colors
import ./paint { Color, Pen, hsl }
import ./scenery { Scenery, Structure }
import ./solids { Block, Sketch }

const plaster = hsl(42.0, 62.0, 91.0)
const lamplight = "#ffc94d"
const steel = "#4a6aa8"

const roofs: List<Color> = [
  hsl(12.0, 58.0, 52.0),
  hsl(24.0, 66.0, 54.0),
  hsl(354.0, 42.0, 50.0),
  hsl(186.0, 36.0, 42.0),
  hsl(326.0, 26.0, 48.0),
]

// The buildings that are painted in a row, in the order that they're painted.
pub fn painted_in(scenery: Scenery, row: ring.Row, lens: Lens) -> List<Structure> {
  scenery.lots[ring.plot_at(0, row)..][..ring.columns]
    .filter_map(lot => lot)
    .filter(it => it.kind != :lane and camera.faces_us(lens.outline(it.plot)))
}

pub fn draw(pen: Pen, frame: Frame, structure: Structure, seconds: F64) {
  if shadow_of(structure.kind) is some((half_width, half_depth)) {
    solids.draw_shadow(pen, frame, half_width, half_depth)
  }

  for shape in sketch_of(frame, structure, seconds).shapes { shape.draw(pen) }
  if structure.kind == :home and not structure.is_vacant {
    draw_smoke(pen, frame, seconds * 0.22 + paint.scatter(structure.id, 4))
  }
}

// All of a building but its smoke and its shadow.
pub fn sketch_of(frame: Frame, structure: Structure, seconds: F64) -> Sketch {
  var sketch = Sketch { frame }
  match structure.kind {
    :home => sketch_home(edit sketch, structure)
    :school => sketch_school(edit sketch)
    :orchard => sketch_orchard(edit sketch, structure)
    :gantry => sketch_gantry(edit sketch)
    :cargo => sketch_cargo(edit sketch)
    :mast => sketch_mast(edit sketch, seconds)
    :lane => {}
  }

  sketch
}

// Half of the shadow's width, and half of its depth.
table shadow_of(kind: Kind) -> (F64, F64)? {
  :home   => (0.37, 0.33)
  :school => (0.48, 0.37)
  :cargo  => (0.43, 0.32)
  else    => none
}

// Where a home's six beams show on its front: two posts, a tie, a king post and two braces.
const timber_frame: List<((F64, F64), (F64, F64))> = [
  ((-0.27, 0.02), (-0.27, 0.33)),
  ((0.27, 0.02), (0.27, 0.33)),
  ((-0.27, 0.33), (0.27, 0.33)),
  ((0.0, 0.33), (0.0, 0.57)),
  ((0.0, 0.33), (-0.13, 0.46)),
  ((0.0, 0.33), (0.13, 0.46)),
]

fn sketch_home(edit sketch: Sketch, home: Structure) {
  walls = solids.centered(0.29, 0.26, 0.35)
  wall = if home.is_vacant { hsl(210.0, 14.0, 80.0) } else { plaster }
  roof = if home.is_vacant { hsl(215.0, 10.0, 55.0) } else { roofs[home.id % roofs.size] }
  sketch.block(walls, wall)
  sketch.roof(walls, 0.62, wall, roof)
  sketch.panel((-0.19, -0.05), (0.0, 0.23), walls.front, roof.css(lighter: -18.0))
  glass = if home.is_vacant { "#39446b" } else { lamplight }
  sketch.panel((0.04, 0.19), (0.1, 0.24), walls.front, glass)

  for i, former in home.timbers {
    color = colors.of_timber(former)
    sketch.timber(timber_frame[i].0, timber_frame[i].1, walls.front, color)
  }

  if not home.is_vacant {
    chimney = Block { left: 0.11, right: 0.19, front: 0.0, back: 0.1, bottom: 0.5, top: 0.66 }
    sketch.block(chimney, hsl(14.0, 26.0, 42.0))
  }
}

fn draw_smoke(pen: Pen, frame: Frame, phase: F64) {
  for puff in 0..2 {
    rise = (phase + F64(puff) / 2.0).floor_mod(1.0)
    at = frame.at(0.15 + 0.16 * rise * rise, 0.7 + 0.3 * rise, 0.05)
    color = "rgb(255 255 255 / {(0.6 * (1.0 - rise)).to_fixed(2)})"
    paint.disc(pen, at, frame.scale() * (0.03 + 0.05 * rise), color)
  }
}

fn sketch_school(edit sketch: Sketch) {
  (brick, slate) = (hsl(6.0, 58.0, 56.0), hsl(222.0, 24.0, 38.0))
  hall = solids.centered(0.42, 0.28, 0.38)
  tower = Block { left: -0.11, right: 0.11, front: -0.32, back: -0.08, top: 0.8 }
  sketch.block(hall, brick)
  sketch.roof(hall, 0.6, brick, slate)
  for left in [-0.34, 0.19] {
    sketch.panel((left, left + 0.15), (0.11, 0.29), hall.front, "#fff1c2")
  }

  sketch.block(tower, plaster)
  sketch.roof(tower, 0.98, plaster, slate)
  sketch.panel((-0.065, 0.065), (0.0, 0.24), tower.front, slate.css())
  sketch.disc((0.0, 0.66), tower.front, 0.065, "#d9a93c")
}

fn sketch_orchard(edit sketch: Sketch, orchard: Structure) {
  growth = min(F64(orchard.age + 2) / F64(wishes.years_to_fruit + 2), 1.0)
  fruit = paint.one_of(["#e8493c", "#ffb03a", "#f7b9d4"], orchard.id, 5)
  for (across, back) in [(0.0, 0.28), (-0.25, -0.14), (0.25, -0.2)] {
    size = 0.2 * growth
    sketch.timber((across, 0.0), (across, 0.25 * growth), back, "#6b4a34", width: size * 0.3)
    sketch.disc((across, 0.36 * growth), back, size, "#2f7040")
    sketch.disc((across - 0.03, 0.4 * growth), back, size * 0.74, "#48914b")
    if orchard.age < wishes.years_to_fruit { continue }
    for (right, up) in [(-0.1, 0.32), (0.02, 0.46), (0.1, 0.33)] {
      sketch.disc((across + right, up), back, size * 0.17, fruit)
    }
  }
}

const gantry_levels = 4

// Where a gantry's right leg is at the foot of a level, as (across, up).
fn gantry_leg(level: Int) -> (F64, F64) { (0.24 - F64(level) * 0.035, 0.07 + F64(level) * 0.25) }

fn sketch_gantry(edit sketch: Sketch) {
  (foot, top) = (gantry_leg(0), gantry_leg(gantry_levels))
  sketch.openwork = [(-foot.0, foot.1), foot, top, (-top.0, top.1)]
  sketch.block(solids.centered(0.34, 0.3, foot.1), hsl(220.0, 14.0, 66.0))
  for level in 0..gantry_levels {
    ((wide, low), (narrow, high)) = (gantry_leg(level), gantry_leg(level + 1))
    for side in [-1.0, 1.0] {
      sketch.timber((side * wide, low), (side * narrow, high), 0.0, steel)
      sketch.timber((side * wide, low), (-side * narrow, high), 0.0, "#6f92d4")
    }
  }

  sketch.timber((-0.2, top.1), (0.42, top.1), 0.0, steel)
  (pulley, hook) = (sketch.frame.at(0.38, top.1, 0.0), sketch.frame.at(0.38, 0.78, 0.0))
  sketch.shapes.push(:line(pulley, hook, 1.0, "#28345c"))
  sketch.panel((0.33, 0.43), (0.7, 0.78), 0.0, "#f08c3a")
}

fn sketch_cargo(edit sketch: Sketch) {
  for (left, bottom, hue) in [(-0.37, 0.0, 220.0), (0.02, 0.0, 205.0), (-0.2, 0.26, 228.0)] {
    crate = Block { left, right: left + 0.35, front: -0.24, back: 0.24, bottom, top: bottom + 0.26 }
    sketch.block(crate, hsl(hue, 42.0, 56.0))
    band = (bottom + 0.11, bottom + 0.15)
    sketch.panel((left + 0.05, left + 0.3), band, crate.front, "#dfe8ff")
  }
}

fn sketch_mast(edit sketch: Sketch, seconds: F64) {
  (spread, plinth) = (0.14, 0.16)
  tip = (0.0, 0.95)
  sketch.openwork = [(-spread, plinth), (spread, plinth), tip]
  sketch.block(solids.centered(0.22, 0.22, plinth), hsl(220.0, 36.0, 60.0))
  for foot in [-spread, 0.0, spread] { sketch.timber((foot, plinth), tip, 0.0, steel) }

  dish = (0.0, 0.66)
  sketch.disc(dish, -0.05, 0.19, steel)
  sketch.disc(dish, -0.05, 0.15, "#dfe8ff")
  sketch.disc(dish, -0.05, 0.04, steel)
  beacon = if seconds.floor_mod(2.0) < 1.0 { "#ff5a4d" } else { "#8f3a3a" }
  sketch.disc((0.0, 0.98), 0.0, 0.05, beacon)
}
