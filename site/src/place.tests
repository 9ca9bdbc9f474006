import test_tabs { css }

import ./playing { color_over, launch, text_of, use_tool }
import ./rules/samples { plot, years }
import ./rules/voyage { Order }

with test_tabs

test "a house shows each of its beams' lives, with their years" {
  first: List<Order> = [:take_down(plot("D2")), :raise(:orchard, plot("A2"))]
  tab = launch(orders: first + years(12))
  use_tool(tab, "Take down", "A2")
  use_tool(tab, "Home", "B2")
  use_tool(tab, "Look", "B2")
  expect text_of(tab, ".story")
    == "I was raised in year 12. Three of my beams came from the cargo stack at D2 and three from"
      + " Apricot Orchard. Before that, I was part of the cargo stack at D2."
  expect tab.texts(css(".timeline li")) == [
    "The cargo stack at D2 launch–0",
    "Apricot Orchard 0–12",
    "Pepper House 12–now",
    "The cargo stack at D2 launch–0",
    "Pepper House 12–now",
  ]

  // The bar spans the years from -4 to 16, so the orchard's part is 12 twentieths of it.
  (bar, parts) = (tab.bounding_boxes(css(".bar"))[0], tab.bounding_boxes(css(".bar span")))
  expect (parts[1].width / bar.width).is_near(0.6, 0.01)
  expect ((parts[1].x - bar.x) / bar.width).is_near(0.2, 0.01)
}

test "the panel follows its plot when the building is taken down or brought back" {
  tab = launch()
  tab.click("Place")
  expect tab.is_visible("Choose Look, and click on anything in the village to hear about it.")
  use_tool(tab, "Look", "D2")
  expect text_of(tab, ".title") == "The cargo stack at D2"
  use_tool(tab, "Take down", "D2")
  expect text_of(tab, ".title") == "Open field"
  tab.click("Undo")
  expect text_of(tab, ".title") == "The cargo stack at D2"
}

test "a house's timbers have the color of what they were, and its window lights when it's taken" {
  tab = launch()
  use_tool(tab, "Take down", "T3")
  use_tool(tab, "Home", "A1")
  tab.click("Look")
  expect color_over(tab, "A1", across: -0.27, up: 0.17, back: -0.26) == "#d9534a"
  expect color_over(tab, "A1", across: 0.12, up: 0.17, back: -0.26) == "#39446b"
  tab.click("Next year")
  expect color_over(tab, "A1", across: 0.12, up: 0.17, back: -0.26) == "#ffc94d"
}

test "a new orchard says when it will bear, and a school how many it teaches" {
  tab = launch(orders: years(1))
  use_tool(tab, "Take down", "D2")
  use_tool(tab, "Orchard", "A1")
  use_tool(tab, "Look", "A1")
  expect text_of(tab, "hgroup p") == "A1 · First fruit in year 4"

  // Its pupils come from C6, W5, S5 and P6. The family at P6 is nearer to it than to K5.
  use_tool(tab, "Look", "T3")
  expect text_of(tab, "hgroup p") == "T3 · Teaches 4 of the 5 families that it could"
}

test "each place says what it's for, and a house what once stood on its plot" {
  set_time_limit(120s)
  tab = launch()
  for (address, purpose) in [
    ("A7", "Idle since the launch, with 18 beams to give"),
    ("A4", "Takes 2 minutes to cross"),
    ("V2", "Lived in"),
  ] {
    use_tool(tab, "Look", address)
    expect text_of(tab, "hgroup p") == "{address} · {purpose}"
  }

  use_tool(tab, "Look", "B1")
  expect tab.is_visible("It takes 6 minutes to cross. A lane would take 2.")
  for tool in ["Take down", "Home", "Look"] { use_tool(tab, tool, "A7") }
  expect text_of(tab, ".story").ends_with("Where I stand, there was once a launch gantry.")
}
