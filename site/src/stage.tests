import test_tabs { BrowserTab, css }

import ./playing {
  click_plot, land, launch, lens_of, place_of, point_at, redraw, text_of, use_tool,
}
import ./rules/samples { plot, years }

with test_tabs

test "there's green land underfoot and overhead, and night outside the hull" {
  tab = launch()
  for address in ["A2", "L1"] {
    place = place_of(tab, address)
    field = tab.color_at(land, place.x, place.y)
    expect field.g > 130 and field.g > field.b + 30
  }

  space = tab.color_at(land, 20.0, 200.0)
  expect space.b > space.g and space.g < 50
}

test "the caption names what's under the pointer" {
  tab = launch()
  point_at(tab, "M1")
  expect text_of(tab, ".caption") == "M1 · Marigold Cottage · Vacant"
  point_at(tab, "X4")
  expect text_of(tab, ".caption") == "X4 · Lane"
  point_at(tab, "B1")
  expect text_of(tab, ".caption") == "B1 · Open field"
}

// The caption, and any advice, while the mouse is off the land.
fn prompts(tab: BrowserTab) -> Text {
  tab.hover(css("h1"))
  text_of(tab, ".caption, .advice")
}

test "with nothing pointed at, the caption and the advice say what to do with the tool" {
  set_time_limit(120s)
  tab = launch(orders: years(1))
  tab.click("Lane")
  expect prompts(tab) == "Drag to lay a lane"
  tab.click("Move")
  expect prompts(tab) == "Pick a family’s home"
  click_plot(tab, "M1")
  expect prompts(tab).starts_with("Pick a marked home | ")
  use_tool(tab, "Move", "H3")
  expect prompts(tab).ends_with(" | No move would be agreed to. Pick any home to hear why.")
  tab.click("Take down")
  expect prompts(tab)
    .ends_with(" | The marked things are standing idle, and would give that many beams.")
}

test "dragging turns the ship, and selects nothing" {
  tab = launch()
  point_at(tab, "G1")
  tab.pointer_down()
  point_at(tab, "A1")
  tab.pointer_up()
  point_at(tab, "A2")
  expect text_of(tab, ".caption") == "G2 · Open field"
  tab.hover(css("h1"))
  expect text_of(tab, ".caption") == "Drag to turn the ship"
}

test "the arrow keys cross the seam, and stop at the end wall" {
  tab = launch()
  click_plot(tab, "A1")
  for key in ["left", "down", "up"] { tab.press(key) }
  expect text_of(tab, ".caption") == "X2 · Open field"
}

test "the map can be unrolled, and zooming keeps what's under the pointer there" {
  tab = launch()
  tab.click("Unroll")
  redraw()
  point_at(tab, "W1", flatness: 1.0)
  expect text_of(tab, ".caption") == "W1 · Open field"

  tab.click("Roll up")
  redraw()
  place = place_of(tab, "B1")
  tab.finger_down(land, place.x - 20.0, place.y)
  tab.finger_down(land, place.x + 20.0, place.y, finger: 2)
  tab.finger_move(land, place.x - 40.0, place.y)
  tab.finger_move(land, place.x + 40.0, place.y, finger: 2)
  tab.finger_up()
  tab.finger_up(finger: 2)

  // Before the pinch, this point was in the next plot.
  tab.point_at(land, place.x - 60.0, place.y)
  expect text_of(tab, ".caption") == "B1 · Open field"
}

test "a house that's asked for comes into view, even from a close look at somewhere else" {
  tab = launch()
  for _ in 0..3 { tab.click("Zoom in") }
  tab.click(css(".household button", text: "Maud & Vera H6"))
  redraw()
  box = tab.bounding_box(land)
  tab.point_at(land, box.width / 2.0, box.height / 2.0)
  expect text_of(tab, ".caption") == "H6 · Sorrel Lodge · Maud & Vera"
}

test "the caption follows the land when it's unrolled under a resting pointer" {
  tab = launch()
  point_at(tab, "D2")
  tab.press("u")
  redraw()
  expect text_of(tab, ".caption") == "D1 · Open field"
}

test "whatever changes under a resting pointer, the caption names what a click would act on" {
  set_time_limit(120s)
  change = each("u", "2", "zoom", "click", "resize")
  tab = launch()
  tab.click("Take down")

  // This is the top of the gantry at M7, which stands in front of the sky.
  top = lens_of(tab).frame_of(plot("M7")).at(0, 0.8, -0.1)
  tab.point_at(land, top.x, top.y)
  before = text_of(tab, ".caption")
  match change {
    "zoom" => tab.press_in("Zoom in", "enter")
    "click" => {
      tab.pointer_down()
      tab.pointer_up()
    }
    "resize" => tab.resize(1280, 600)
    else => tab.press(change)
  }

  redraw()
  resting = text_of(tab, ".caption")
  tab.point_at(land, top.x + 0.5, top.y)
  expect resting == text_of(tab, ".caption") and resting != before
}
