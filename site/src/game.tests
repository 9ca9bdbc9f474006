import json
import test_tabs { open_tab, wait }

import ./playing {
  caption_at, launch, open_saved, redraw, save_from_another_tab, save_of, saved_in, spare, text_of,
  use_tool,
}
import ./rules/logbook { Logbook }
import ./rules/samples { homes_on, taking_down, years }

with test_tabs

test "a reload brings back the same village, without what was undone" {
  tab = launch()
  use_tool(tab, "Take down", "A7")
  use_tool(tab, "Home", "A2")
  tab.click("Next year")
  use_tool(tab, "Orchard", "B2")
  tab.click("Undo")
  home = caption_at(tab, "A2")
  tab.reload()
  redraw()
  expect text_of(tab, "#year") == "1 of 200" and spare(tab) == "12 of 240"
  expect caption_at(tab, "A2") == home and not home.contains("Vacant")
}

test "undo takes a building out of its beams' histories, and out of the save" {
  tab = launch()
  use_tool(tab, "Take down", "D2")
  saved_before = saved_in(tab)
  use_tool(tab, "Orchard", "A2")
  expect saved_in(tab) != saved_before
  tab.click("Undo")
  expect saved_in(tab) == saved_before

  use_tool(tab, "Home", "B2")
  use_tool(tab, "Look", "B2")
  expect text_of(tab, ".timeline li") == "The cargo stack at D2 launch–0 | Pepper House 0–now"
}

test "a save that's damaged, or that builds from nothing, gives a new voyage" {
  tab = open_saved(each("not a voyage", `{"seed":1,"orders":["wait",{"raise":["home",0]}]}`))
  expect text_of(tab, "#year") == "0 of 200" and caption_at(tab, "A1") == "A1 · Open field"
}

test "two tabs play the same voyage, and only one of them runs the clock" {
  first = launch()
  use_tool(first, "Take down", "A7")
  second = open_tab("/")
  second.set_frame_rate(5)
  first.click("Play")
  second.click("Next year")
  wait(5s)
  expect text_of(first, "#year") == "1 of 200" and first.is_visible("Play")
  expect first.is_disabled("Undo") and spare(second) == "18 of 240"
}

test "a new voyage is only begun after a question" {
  tab = launch(orders: years(3))
  tab.click("New voyage")
  tab.click("Cancel")
  expect text_of(tab, "#year") == "3 of 200"
  tab.click("Take down")
  tab.click("New voyage")
  tab.click("Begin again")
  expect tab.attribute("Look", "aria-pressed") == "true"
  tab.reload()
  expect text_of(tab, "#year") == "0 of 200"
}

test "a yes doesn't take down what another tab built while the question was open" {
  first = launch()
  second = open_tab("/")
  second.set_frame_rate(5)
  redraw()
  use_tool(first, "Take down", "V2")
  use_tool(second, "Take down", "V2")
  second.click("Take it down")
  use_tool(second, "Orchard", "V2")
  first.click("Take it down")
  expect spare(first) == "3 of 240"
}

test "a yes doesn't take down a home in the new voyage that another tab has begun" {
  set_time_limit(120s)
  tab = launch()
  use_tool(tab, "Take down", "V2")
  save_from_another_tab(tab, save_of([], seed: 2))
  tab.click("Take it down")
  expect spare(tab) == "0 of 240"
}

test "no yes acts on a village that has changed since the question was asked" {
  set_time_limit(120s)
  answer = each("Take it down", "Begin again")
  other =
    each(save_of([], seed: 2), save_of(years(40)), save_of(taking_down("V2") + homes_on("V2")))
  tab = launch()
  if answer == "Begin again" { tab.click("New voyage") } else { use_tool(tab, "Take down", "V2") }
  save_from_another_tab(tab, other)
  tab.click(answer)
  expect saved_in(tab) == other
  expect tab.is_visible("Another tab changed the village meanwhile, so nothing was done.")
}

test "a save that can't be replayed isn't lost when the new voyage is saved" {
  log = `{"seed":1,"orders":["wait",{"raise":["home",0]}]}`
  tab = open_saved(log)
  tab.click("Next year")
  expect tab.stored(:local, "voyage.unread") == log
}

const refusal_notice =
  "The saved voyage couldn’t be loaded. A copy is kept in this browser, and you can play on."

// Each way that a save can be refused, and one that's fine.
const saves: List<Text> = [
  "not a voyage",
  `{"seed":2,"orders":["sleep"]}`,
  `{"seed":2,"orders":[{"take_down":192}]}`,
  `{"seed":2,"orders":[{"take_down":0}]}`,
  `{"seed":2,"orders":[{"raise":["lane",0]}]}`,
  `{"seed":2,"orders":[{"take_down":144},{"raise":["lane",72]}]}`,
  `{"seed":2,"orders":[{"take_down":144},{"raise":["mast",0]}]}`,
  `{"seed":2,"orders":[{"take_down":144},{"raise":["lane",0]}]}`,
]

test "whatever is saved is either played on from, or else kept, and the player is told" {
  set_time_limit(120s)
  (index, is_from_another_tab) = (each(0..saves.size), each(false, true))
  tab = if is_from_another_tab { launch() } else { open_saved(saves[index]) }
  if is_from_another_tab { save_from_another_tab(tab, saves[index]) }
  tab.click("Next year")

  is_fine = index == saves.size - 1
  expect tab.stored(:local, "voyage.unread") == if is_fine { none } else { some(saves[index]) }
  expect tab.is_visible(refusal_notice) == not is_fine
  if is_fine {
    before = json.decode<Logbook>(saves[index])
    expect json.decode<Logbook>(saved_in(tab))
      == Logbook { ..before, orders: before.orders + years(1) }
  }
}

test "a first visit has no save to complain of" {
  tab = open_tab("/")
  expect text_of(tab, "#year") == "0 of 200" and not tab.is_visible(refusal_notice)
}

test "if there's no room to keep a save that was refused, the player is told so" {
  tab = open_saved(saves[3])
  tab.set_storage_full(true)
  tab.reload()
  expect tab.is_visible(
    "The saved voyage couldn’t be loaded. There’s no room for a copy, so playing on will replace it."
  )
}
