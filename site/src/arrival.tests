import test_tabs { css, wait }

import ./playing { color_over, launch, paving, text_of }
import ./rules/samples { plot, replayed, years }
import ./rules/voyage { Order }

with test_tabs

// In year 100, the cargo at D2 becomes a house at A1 and a lane at B1.
fn orders_until(year: Size) -> List<Order> {
  rebuilding: List<Order> = [
    :take_down(plot("D2")),
    :raise(:home, plot("A1")),
    :raise(:lane, plot("B1")),
  ]
  years(100) + rebuilding + years(year - 100)
}

test "the clock stops at year 200, with a report of the voyage" {
  set_time_limit(120s)
  tab = launch(orders: orders_until(199))
  tab.click("Home")
  tab.click("Play")
  wait(3s)
  expect text_of(tab, "#year") == "200 of 200" and tab.is_visible("Landfall")
  expect tab.is_disabled("Home") and tab.attribute("Look", "aria-pressed") == "true"
  expect not tab.is_visible("Play") and not tab.is_visible("Pause")

  voyage = replayed(orders_until(200))
  births = voyage.chronicle.count(entry => entry.event is :born(_, _))
  expect text_of(tab, "#totals dd") == "{voyage.scores.sum() / 200}% | {births} | 2 | 7"
  expect text_of(tab, "#verdict").starts_with("They’re glad to get out.")

  points = (tab.attribute(css("polyline"), "points") else "").words().list()
  expect points.size == 200 and points[0] == "0,0"
  expect points[150] == "150,{100 - voyage.scores[150]}"
}

test "a voyage on which nothing was done reports that nothing was built" {
  set_time_limit(120s)
  tab = launch(orders: years(200))
  expect text_of(tab, "#totals dd") == "46% | 153 | 0 | 0" and text_of(tab, "#people") == "63"
}

test "the tour visits every house, and comes round again" {
  set_time_limit(120s)
  tab = launch(orders: orders_until(200))
  tab.click("Hear what each house used to be")
  expect text_of(tab, ".tour") == "House 1 of 12" and tab.is_focused("Next house")
  expect text_of(tab, ".story")
    .starts_with("I was raised in year 100. All six of my beams came from the cargo stack at D2.")

  var titles = Set<Text>()
  for _ in 0..12 {
    tab.click("Next house")
    titles.add(text_of(tab, ".title"))
  }

  expect titles.size == 12 and text_of(tab, ".title") == "Pepper House"
  tab.click("Previous house")
  expect text_of(tab, ".tour") == "House 12 of 12"
}

test "after the arrival, the keys for the clock, the tools and Undo leave the tour as it is" {
  set_time_limit(120s)
  tab = launch(orders: orders_until(200))
  tab.click("Hear what each house used to be")
  screen = tab.screen()
  for key in ["n", "p", "2", "3", "4", "5", "6", "control+z"] {
    tab.press(key)
    expect text_of(tab, ".tour") == "House 1 of 12" and tab.screen() == screen
    expect tab.is_focused("Next house")
  }
}

test "looking back shows the village as it stood, until the panel is left" {
  set_time_limit(120s)
  tab = launch(orders: orders_until(200))
  tab.type("Year to look back at", "100")
  expect color_over(tab, "B1") == paving
  tab.type("Year to look back at", "99")
  expect color_over(tab, "B1") != paving and text_of(tab, ".caption") == "The village in year 99"
  tab.click("Beams")
  expect color_over(tab, "B1") == paving
  tab.click("Arrival")
  expect tab.value("Year to look back at") == "200"
}
