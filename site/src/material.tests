import test_tabs { css }

import ./playing { launch, text_of, use_tool }

with test_tabs

test "the beams add up to 240 before and after rebuilding" {
  tab = launch()
  tab.click("Beams")
  expect text_of(tab, "#shares li")
    == "Homes 66 | Schools 24 | Orchards 9 | Lanes 33 | Launch gear 108 | Spare 0"
  use_tool(tab, "Take down", "A7 T3 B4")
  use_tool(tab, "Home", "A2")
  use_tool(tab, "Orchard", "B2")
  expect text_of(tab, "#shares li")
    == "Homes 72 | Schools 12 | Orchards 12 | Lanes 32 | Launch gear 90 | Spare 22"
  expect tab.is_visible("Where the 240 beams are")
  expect text_of(tab, "#pile li") == "The launch gantry at A7 launch–0 | Meridian School launch–0"
}

test "the register begins with the beam that has had the most lives" {
  tab = launch()
  use_tool(tab, "Take down", "B4")
  use_tool(tab, "Lane", "A1")
  tab.click("Beams")
  tab.click("Open the register")
  expect tab.texts(css("tbody tr:first-child td"))[1..]
    == ["The lane at A1", "2", "The lane at B4 → The lane at A1"]
  tab.click("Close")
  expect tab.count(css("table")) == 0
}

test "a house is idle once no family means to take it, and a school once it has no pupils" {
  tab = launch()
  tab.click("Beams")
  expect tab.count(css("#idle button")) == 9
  use_tool(tab, "Take down", "A7 D2 G1 M7 T7 D8 J8 P8 V8")
  expect tab.count(css("#idle")) == 0
  use_tool(tab, "Home", "A3")
  use_tool(tab, "School", "A8")
  use_tool(tab, "Orchard", "F8")
  expect text_of(tab, "#idle button") == "Marigold Cottage 6 | Hypatia School 12"
}

test "a school isn't idle if a family that's about to move in will need it" {
  tab = launch()
  tab.click("Beams")
  use_tool(tab, "Take down", "A7 D2 G1 M7 T7 D8 J8 P8 V8 W5")
  tab.click("Take it down")
  use_tool(tab, "School", "N1")
  expect text_of(tab, "#idle button") == ""
}
