// How each kind of building looks.
import browser

import ../rules/wishes
import ./camera { Frame }
import ./colors
import ./paint { Color, Pen, hsl }
import ./scenery { Structure }
import ./solids { Block }

const plaster = hsl(42.0, 62.0, 91.0)
const lamplight = "#ffc94d"
const steel = "#4a6aa8"

const roofs: List<Color> = [
  hsl(12.0, 58.0, 52.0),
  hsl(24.0, 66.0, 54.0),
  hsl(354.0, 42.0, 50.0),
  hsl(186.0, 36.0, 42.0),
  hsl(326.0, 26.0, 48.0),
]

pub fn draw(pen: Pen, frame: Frame, structure: Structure, seconds: F64) {
  match structure.kind {
    :home => draw_home(pen, frame, structure, seconds)
    :school => draw_school(pen, frame)
    :orchard => draw_orchard(pen, frame, structure)
    :gantry => draw_gantry(pen, frame)
    :cargo => draw_cargo(pen, frame)
    :mast => draw_mast(pen, frame, seconds)
    :lane => {}
  }
}

// Where a home's six beams show on its front: two posts, a tie, a king post and two braces.
const timber_frame: List<((F64, F64), (F64, F64))> = [
  ((-0.27, 0.02), (-0.27, 0.33)),
  ((0.27, 0.02), (0.27, 0.33)),
  ((-0.27, 0.33), (0.27, 0.33)),
  ((0.0, 0.33), (0.0, 0.57)),
  ((0.0, 0.33), (-0.13, 0.46)),
  ((0.0, 0.33), (0.13, 0.46)),
]

fn draw_home(pen: Pen, frame: Frame, home: Structure, seconds: F64) {
  walls = solids.centered(0.29, 0.26, 0.35)
  wall = if home.is_vacant { hsl(210.0, 14.0, 80.0) } else { plaster }
  roof = if home.is_vacant { hsl(215.0, 10.0, 55.0) } else { roofs[home.id % roofs.size] }
  solids.draw_shadow(pen, frame, 0.37, 0.33)
  solids.draw_block(pen, frame, walls, wall)
  solids.draw_roof(pen, frame, walls, 0.62, wall, roof)
  solids.draw_panel(pen, frame, (-0.19, -0.05), (0.0, 0.23), walls.front, roof.css(lighter: -18.0))
  glass = if home.is_vacant { "#39446b" } else { lamplight }
  solids.draw_panel(pen, frame, (0.04, 0.19), (0.1, 0.24), walls.front, glass)

  for i, former in home.timbers {
    color = colors.of_timber(former)
    solids.draw_timber(pen, frame, timber_frame[i].0, timber_frame[i].1, walls.front, color)
  }

  if not home.is_vacant {
    draw_smoke(pen, frame, seconds * 0.22 + paint.scatter(home.id, 4))
  }
}

fn draw_smoke(pen: Pen, frame: Frame, phase: F64) {
  chimney = Block { left: 0.11, right: 0.19, front: 0.0, back: 0.1, bottom: 0.5, top: 0.66 }
  solids.draw_block(pen, frame, chimney, hsl(14.0, 26.0, 42.0))
  for puff in 0..2 {
    rise = (phase + F64(puff) / 2.0).floor_mod(1.0)
    at = frame.at(0.15 + 0.16 * rise * rise, 0.7 + 0.3 * rise, 0.05)
    color = "rgb(255 255 255 / {(0.6 * (1.0 - rise)).to_fixed(2)})"
    paint.disc(pen, at, frame.scale() * (0.03 + 0.05 * rise), color)
  }
}

fn draw_school(pen: Pen, frame: Frame) {
  (brick, slate) = (hsl(6.0, 58.0, 56.0), hsl(222.0, 24.0, 38.0))
  hall = solids.centered(0.42, 0.28, 0.38)
  tower = Block { left: -0.11, right: 0.11, front: -0.32, back: -0.08, top: 0.8 }
  solids.draw_shadow(pen, frame, 0.48, 0.37)
  solids.draw_block(pen, frame, hall, brick)
  solids.draw_roof(pen, frame, hall, 0.6, brick, slate)
  for left in [-0.34, 0.19] {
    solids.draw_panel(pen, frame, (left, left + 0.15), (0.11, 0.29), hall.front, "#fff1c2")
  }

  solids.draw_block(pen, frame, tower, plaster)
  solids.draw_roof(pen, frame, tower, 0.98, plaster, slate)
  solids.draw_panel(pen, frame, (-0.065, 0.065), (0.0, 0.24), tower.front, slate.css())
  paint.disc(pen, frame.at(0.0, 0.66, tower.front), frame.scale() * 0.065, "#d9a93c")
}

fn draw_orchard(pen: Pen, frame: Frame, orchard: Structure) {
  growth = min(F64(orchard.age + 2) / F64(wishes.years_to_fruit + 2), 1.0)
  fruit = paint.one_of(["#e8493c", "#ffb03a", "#f7b9d4"], orchard.id, 5)
  for (across, back) in [(0.0, 0.28), (-0.25, -0.14), (0.25, -0.2)] {
    size = frame.scale() * 0.2 * growth
    trunk = [frame.at(across, 0.0, back), frame.at(across, 0.25 * growth, back)]
    paint.line(pen, trunk, size * 0.3, "#6b4a34")
    paint.disc(pen, frame.at(across, 0.36 * growth, back), size, "#2f7040")
    paint.disc(pen, frame.at(across - 0.03, 0.4 * growth, back), size * 0.74, "#48914b")
    if orchard.age < wishes.years_to_fruit { continue }
    for (right, up) in [(-0.1, 0.32), (0.02, 0.46), (0.1, 0.33)] {
      paint.disc(pen, frame.at(across + right, up, back), size * 0.17, fruit)
    }
  }
}

fn draw_gantry(pen: Pen, frame: Frame) {
  solids.draw_block(pen, frame, solids.centered(0.34, 0.3, 0.07), hsl(220.0, 14.0, 66.0))
  for level in 0..4 {
    (low, high) = (0.07 + F64(level) * 0.25, 0.32 + F64(level) * 0.25)
    (wide, narrow) = (0.24 - F64(level) * 0.035, 0.205 - F64(level) * 0.035)
    for side in [-1.0, 1.0] {
      solids.draw_timber(pen, frame, (side * wide, low), (side * narrow, high), 0.0, steel)
      solids.draw_timber(pen, frame, (side * wide, low), (-side * narrow, high), 0.0, "#6f92d4")
    }
  }

  solids.draw_timber(pen, frame, (-0.2, 1.07), (0.42, 1.07), 0.0, steel)
  paint.line(pen, [frame.at(0.38, 1.07, 0.0), frame.at(0.38, 0.78, 0.0)], 1.0, "#28345c")
  solids.draw_panel(pen, frame, (0.33, 0.43), (0.7, 0.78), 0.0, "#f08c3a")
}

fn draw_cargo(pen: Pen, frame: Frame) {
  solids.draw_shadow(pen, frame, 0.43, 0.32)
  for (left, bottom, hue) in [(-0.37, 0.0, 220.0), (0.02, 0.0, 205.0), (-0.2, 0.26, 228.0)] {
    crate = Block { left, right: left + 0.35, front: -0.24, back: 0.24, bottom, top: bottom + 0.26 }
    solids.draw_block(pen, frame, crate, hsl(hue, 42.0, 56.0))
    band = (bottom + 0.11, bottom + 0.15)
    solids.draw_panel(pen, frame, (left + 0.05, left + 0.3), band, crate.front, "#dfe8ff")
  }
}

fn draw_mast(pen: Pen, frame: Frame, seconds: F64) {
  solids.draw_block(pen, frame, solids.centered(0.22, 0.22, 0.16), hsl(220.0, 36.0, 60.0))
  for foot in [-0.14, 0.0, 0.14] {
    solids.draw_timber(pen, frame, (foot, 0.16), (0.0, 0.95), 0.0, steel)
  }

  dish = frame.at(0.0, 0.66, -0.05)
  paint.disc(pen, dish, frame.scale() * 0.19, steel)
  paint.disc(pen, dish, frame.scale() * 0.15, "#dfe8ff")
  paint.disc(pen, dish, frame.scale() * 0.04, steel)
  beacon = if seconds.floor_mod(2.0) < 1.0 { "#ff5a4d" } else { "#8f3a3a" }
  paint.disc(pen, frame.at(0.0, 0.98, 0.0), frame.scale() * 0.05, beacon)
}
