// What a click or a tap on the picture is taken to mean.
import test_tabs { BrowserTab, TestColor }

import ./playing {
  click_at, land, launch, lens_of, on_land, redraw, save_from_another_tab, save_of, spare, tap_at,
  text_of, unroll,
}
import ./rules/ring { Plot }
import ./rules/samples { plot, salvaging_in }
import ./rules/voyage { Order, Voyage }
import ./scene/camera { Lens, Point }
import ./scene/pointing { plot_meant }
import ./scene/scenery { scenery_in }

with test_tabs

fn thimbles_roof(tab: BrowserTab) -> Point { on_land(tab, 332.0, 536.0) }

test "a click on a roof means that house, to Take down, Look and Move" {
  set_time_limit(120s)
  tab = launch()
  unroll(tab)
  tab.click("Take down")
  roof = thimbles_roof(tab)
  tab.point_at(land, roof.x, roof.y)
  expect text_of(tab, ".caption") == "V2 · Thimble House · Saul & Hal"
  click_at(tab, roof)
  expect tab.is_visible("Take down Thimble House?")
  tab.click("Cancel")

  tab.click("Look")
  click_at(tab, roof)
  expect text_of(tab, "hgroup h2") == "Thimble House"
  tab.click("Move")
  click_at(tab, roof)
  expect tab.is_visible("Let go") and spare(tab) == "0 of 240"
}

test "a roof means its house with the ship rolled up, and to a finger on a phone" {
  set_time_limit(120s)
  is_on_a_phone = each(false, true)
  tab = launch()
  tab.click("Take down")
  if is_on_a_phone {
    tab.resize(360, 640)
    unroll(tab)
    tap_at(tab, on_land(tab, 103.0, 314.0))
  } else {
    click_at(tab, on_land(tab, 340.0, 578.0))
  }

  expect tab.is_visible("Take down Thimble House?") and spare(tab) == "0 of 240"
}

test "a lane can be taken down where it shows above a roof" {
  tab = launch()
  unroll(tab)
  tab.click("Take down")
  click_at(tab, on_land(tab, 332.0, 500.0))
  expect spare(tab) == "1 of 240" and text_of(tab, ".caption") == "V3 · Open field"
}

test "a builder points at the ground behind a roof, and Take down at the roof in front" {
  set_time_limit(120s)
  tab = launch(orders: salvaging_in(0))
  unroll(tab)
  roof = on_land(tab, 618.0, 307.0)
  tab.click("School")
  click_at(tab, roof)
  expect text_of(tab, ".caption").starts_with("C7 · ") and spare(tab) == "6 of 240"
  tab.click("Take down")
  click_at(tab, roof)
  expect text_of(tab, "dialog h2") == "Take down Comet House?" and spare(tab) == "6 of 240"
}

// Buildings of every kind, several of which overlap. Nobody is housed and there are no lanes, so
// there's no smoke, and no signs or walkers.
fn still_life() -> Voyage {
  var voyage = Voyage(1)
  for building in Voyage(1).village.stock.buildings {
    if building.kind is :home | :lane { voyage.obey(:take_down(building.plot)) }
  }

  for address in "A6 F1 F2".words() { voyage.obey(:raise(:home, plot(address))) }
  for address in "D1 D7".words() { voyage.obey(:raise(:school, plot(address))) }
  voyage.obey(:raise(:orchard, plot("V7")))
  voyage
}

// The beams are laid as lanes on the far side of the ship, or they would float in the sky.
fn orders_to_remove(voyage: Voyage, target: Plot) -> List<Order> {
  building = voyage.village.stock.buildings.first_where(it => it.stands_on(target))
    else panic("it's part of the still life")
  lanes = List.filled_by(building.kind.beams, at => ring.plot_at(9 + at % 6, 1 + at / 6))
  [Order.take_down(target)] + lanes.map(it => Order.raise(:lane, it))
}

fn grid_round(lens: Lens, target: Plot) -> List<Point> {
  frame = lens.frame_of(target)
  List
    .filled_by(11 * 18, at => frame.at(F64(at % 11) * 0.1 - 0.5, F64(at / 11) * 0.1 - 0.35, 0.0))
    .map(it => Point { x: it.x.floor() + 0.5, y: it.y.floor() + 0.5 })
}

// A pixel on an edge belongs to both sides.
fn round_about(point: Point) -> List<Point> {
  List.filled_by(25, at => {
    Point { x: point.x + F64(at % 5 - 2) * 0.5, y: point.y + F64(at / 5 - 2) * 0.5 }
  })
}

fn difference(a: TestColor, b: TestColor) -> Int {
  max((a.r - b.r).abs(), max((a.g - b.g).abs(), (a.b - b.b).abs()))
}

// What's behind a roof tints the seam between its slopes, so a change this small proves nothing.
const faint = 32

// The browser's own pixels say where a building is: they're those that change when it's removed.
test "a building is meant just where it or its plot shows, whatever its kind and in either view" {
  set_time_limit(120s)
  flatness = each(0.0, 1.0)
  target = plot(each("A5", "A6", "A7", "D1", "D2", "D8", "F1", "F2", "V7"))
  voyage = still_life()
  scenery = scenery_in(voyage.village, 0)
  tab = launch(orders: voyage.orders)
  if flatness == 1.0 { unroll(tab) }
  lens = lens_of(tab, flatness: flatness)
  points = grid_round(lens, target)
  before = points.map(it => tab.color_at(land, it.x, it.y))

  orders = voyage.orders + orders_to_remove(voyage, target)
  save_from_another_tab(tab, save_of(orders))
  redraw()
  has_gaps = scenery.lots[target]?.kind is some(:gantry | :mast)
  var shown = 0, mistaken = List<Point>()
  for at, point in points {
    change = difference(before[at], tab.color_at(land, point.x, point.y))
    shows = change > faint
    if shows { shown += 1 } else if change > 0 or has_gaps { continue }
    if round_about(point).all(it => (plot_meant(scenery, lens, it) == target) != shows) {
      mistaken.push(point)
    }
  }

  expect mistaken == []
  expect 0 < shown < points.size
}

test "a roof means its house however far the picture is zoomed" {
  set_time_limit(120s)
  tab = launch()
  unroll(tab)
  roof = thimbles_roof(tab)
  for _ in 0..3 {
    tab.finger_down(land, roof.x - 40.0, roof.y)
    tab.finger_down(land, roof.x + 40.0, roof.y, finger: 2)
    tab.finger_move(land, roof.x - 56.0, roof.y)
    tab.finger_move(land, roof.x + 56.0, roof.y, finger: 2)
    tab.finger_up()
    tab.finger_up(finger: 2)
    tab.point_at(land, roof.x, roof.y)
    expect text_of(tab, ".caption") == "V2 · Thimble House · Saul & Hal"
  }

  // Before the pinches, this point was in the lane.
  tab.point_at(land, roof.x, roof.y - 36.0)
  expect text_of(tab, ".caption") == "V2 · Thimble House · Saul & Hal"
}
