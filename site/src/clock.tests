import test_tabs { wait }

import ./playing { land, launch, place_of, point_at, text_of, use_tool }

with test_tabs

test "the figures start at the launch" {
  tab = launch()
  expect text_of(tab, ".bridge dd") == "0 of 200 | 38 | 100% | 0 of 240"
}

test "years pass only while it's playing, and four times as quickly when it's fast" {
  tab = launch()
  wait(3s)
  tab.click("Play")
  wait(2300ms)
  expect text_of(tab, "#year") == "0 of 200"
  wait(200ms)
  expect text_of(tab, "#year") == "1 of 200"
  tab.click("Fast")
  wait(700ms)
  expect text_of(tab, "#year") == "2 of 200"
  tab.click("Pause")
  wait(3s)
  expect text_of(tab, "#year") == "2 of 200"
}

test "the clock stops when a tool is used, when a question is asked, and in a hidden tab" {
  interruption = each("tool", "question", "hiding")
  tab = launch()
  tab.click("Play")
  match interruption {
    "tool" => use_tool(tab, "Take down", "A7")
    "question" => use_tool(tab, "Take down", "V2")
    else => tab.hide()
  }

  wait(3s)
  tab.show()
  expect text_of(tab, "#year") == "0 of 200" and text_of(tab, ".play") == "Play"
}

test "the clock stops as soon as any tool starts work, even if the work is refused" {
  set_time_limit(120s)
  how = each("Home", "School", "Orchard", "Lane", "Take down", "mouse drag", "finger drag")
  tab = launch()
  tab.click("Play")
  match how {
    "mouse drag" => {
      tab.click("Lane")
      point_at(tab, "A1")
      tab.pointer_down()
    }
    "finger drag" => {
      tab.click("Lane")
      tab.finger_down(land, place_of(tab, "A1").x, place_of(tab, "A1").y)
    }
    else => use_tool(tab, how, "A1")
  }

  expect text_of(tab, ".play") == "Play"
}

test "nothing can be undone once the year has turned" {
  tab = launch()
  use_tool(tab, "Take down", "A7")
  expect tab.is_enabled("Undo")
  tab.click("Next year")
  expect tab.is_disabled("Undo") and text_of(tab, "#year") == "1 of 200"
}
