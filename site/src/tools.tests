import test_tabs { BrowserTab, css, wait }

import ./playing {
  caption_at, click_at, click_plot, color_over, land, launch, lens_of, paving, place_of, point_at,
  save_from_another_tab, save_of, spare, use_tool,
}
import ./rules/samples { plot, taking_down, years }
import ./rules/voyage { Order }
import ./scene/signs { Bubble }

with test_tabs

fn drag_lane(tab: BrowserTab, from: Str, to: Str) {
  tab.click("Lane")
  point_at(tab, from)
  tab.pointer_down()
  point_at(tab, to)
}

test "a home can only be built from something that has been taken down" {
  tab = launch()
  use_tool(tab, "Home", "A2")
  expect tab.is_visible("That takes 6 beams, and you have 0 spare. Take something down first.")
  expect caption_at(tab, "A2") == "A2 · Open field"

  use_tool(tab, "Take down", "A7")
  expect spare(tab) == "18 of 240"
  use_tool(tab, "Home", "A2")
  expect spare(tab) == "12 of 240" and caption_at(tab, "A2") == "A2 · Pepper House · Vacant"
}

test "a second click in the same place does no harm" {
  tab = launch()
  use_tool(tab, "Take down", "D2 D2")
  expect tab.is_visible("There’s nothing there to take down.")
  use_tool(tab, "Orchard", "B2 B2")
  expect tab.is_visible("Apricot Orchard is in the way.") and spare(tab) == "9 of 240"
}

test "a lane is dragged across the seam, drawn there, and undone in one step" {
  tab = launch()
  use_tool(tab, "Take down", "A7")
  drag_lane(tab, "B1", "W2")
  tab.pointer_up()
  expect spare(tab) == "13 of 240"
  for address in ["B1", "A1", "X1", "W1", "W2"] {
    expect caption_at(tab, address) == "{address} · Lane"
  }

  expect color_over(tab, "X1") == paving

  tab.click("Undo")
  expect spare(tab) == "18 of 240" and caption_at(tab, "X1") == "X1 · Open field"
  tab.click("Undo")
  expect spare(tab) == "0 of 240" and tab.is_disabled("Undo")
}

test "a lane that's too long isn't begun" {
  tab = launch()
  use_tool(tab, "Take down", "B4 C4")
  drag_lane(tab, "A1", "C1")
  tab.pointer_up()
  expect tab.is_visible("That takes 3 beams, and you have 2 spare. Take something down first.")
  expect spare(tab) == "2 of 240"
}

test "Escape or a second finger drops a lane that's being dragged" {
  tab = launch()
  use_tool(tab, "Take down", "A7")
  drag_lane(tab, "A1", "C1")
  tab.press("escape")
  tab.pointer_up()

  tab.click("Lane")
  (first, second) = (place_of(tab, "A1"), place_of(tab, "C1"))
  tab.finger_down(land, first.x, first.y)
  tab.finger_down(land, second.x, second.y, finger: 2)
  tab.finger_up(finger: 2)
  tab.finger_up()
  expect spare(tab) == "18 of 240"
}

test "a home that's lived in is only taken down after a question" {
  tab = launch()
  use_tool(tab, "Take down", "V2")
  expect tab.is_visible("Take down Thimble House?")
  tab.click("Cancel")
  expect spare(tab) == "0 of 240"
  click_plot(tab, "V2")
  tab.click("Take it down")
  expect spare(tab) == "6 of 240"
}

test "the keyboard can take down and build" {
  tab = launch()
  tab.click("Take down")
  for key in ["up", "up", "up", "up", "enter"] { tab.press_in(land, key) }
  expect spare(tab) == "1 of 240"
  tab.click("Lane")
  for key in ["down", "enter"] { tab.press_in(land, key) }
  expect tab.texts(css(".caption")) == ["A3 · Lane"]
}

test "a lane stops following the pointer once it's let go" {
  tab = launch()
  use_tool(tab, "Take down", "A7")
  field = color_over(tab, "C1")
  drag_lane(tab, "A1", "B1")
  tab.pointer_up()
  point_at(tab, "E1")
  expect color_over(tab, "C1") == field
}

test "a click on a sign takes down its building, and not whatever is behind it" {
  tab = launch()
  tab.click("Take down")
  click_at(tab, Bubble { plot: plot("D2"), text: "+12" }.center(lens_of(tab)))
  expect spare(tab) == "12 of 240"
}

fn last_year_with_beams() -> List<Order> { taking_down("A7") + years(199) }

test "the ship doesn't arrive in the middle of dragging a lane" {
  set_time_limit(120s)
  tab = launch(orders: last_year_with_beams())
  tab.click("Play")
  drag_lane(tab, "A1", "C1")
  wait(3s)
  tab.pointer_up()
  expect spare(tab) == "15 of 240"
}

test "a lane that's let go after the arrival is refused for that reason" {
  set_time_limit(120s)
  is_by_another_tab = each(false, true)
  tab = launch(orders: last_year_with_beams())
  drag_lane(tab, "A1", "C1")
  if is_by_another_tab {
    save_from_another_tab(tab, save_of(last_year_with_beams() + years(1)))
  } else {
    tab.press("n")
  }

  tab.pointer_up()
  expect tab.is_visible("The ship has arrived, so the village stays as it is.")
}

// Some colors from the ground of a plot, and from the space above it.
fn colors_at(tab: BrowserTab, address: Str) -> List<Text> {
  [(0.3, 0.0), (0.0, 0.0), (0.0, 0.3)].map(
    ((across, up)) => color_over(tab, address, across: across, up: up)
  )
}

test "each tool shows what it would do to the plot that the keys are on, as it does for a mouse" {
  set_time_limit(120s)
  tool = each(Tool.home, Tool.school, Tool.orchard, Tool.lane, Tool.take_down)
  tab = launch()
  for key in ["{Int(tool) + 1}", "up"] { tab.press(key) }
  by_keys = colors_at(tab, "A1")
  point_at(tab, "A1")
  expect colors_at(tab, "A1") == by_keys
  point_at(tab, "M2")
  expect colors_at(tab, "A1") != by_keys
}
