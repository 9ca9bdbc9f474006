import test_tabs { BrowserTab, css, wait }

import ./playing {
  caption_at, homes_listed, launch, redraw, save_from_another_tab, save_of, text_of, use_tool,
}
import ./rules/samples { years }
import ./rules/steward

with test_tabs

fn choose_offer(tab: BrowserTab, position: Int) {
  tab.click(css(".offer", text: tab.texts(css(".offer"))[position]))
}

test "the three best moves are offered wherever the family is listed, and lead to the question" {
  set_time_limit(120s)
  tab = launch(orders: years(1))

  // Cleo & Tariq live at M1, and walk to her parents at V2.
  if each(none, some("M1"), some("V2")) is some(address) { use_tool(tab, "Look", address) }
  expect tab.count(css(".move-finder")) == 1
  tab.click("Find a move for Cleo & Tariq")
  expect tab.texts(css(".offer span")) == [
    "Cleo & Tariq from M1 to S5, and Kenji & Yan from S5 to M1",
    "Cleo & Tariq from M1 to P6, and Wim & Bram from P6 to M1",
    "Cleo & Tariq from M1 to J3, and Bo & Cato from J3 to M1",
  ]
  expect tab.texts(css(".offer small"))[0] == "Mends 2 walks, with contentment at 93%"
  choose_offer(tab, 0)
  expect text_of(tab, ".question h2") == "Swap Cleo & Tariq with Kenji & Yan?"
  tab.click("Cancel")
  choose_offer(tab, 0)
  tab.click("Move them")
  expect caption_at(tab, "S5").ends_with("Cleo & Tariq") and tab.count(css(".move-finder")) == 0
}

test "a move may take the home that was forecast for others, who then take the one that it leaves" {
  set_time_limit(120s)
  tab = launch(orders: years(5))
  tab.click("Find a move for Wim & Bram")
  expect tab.is_visible("No move would help yet.") and tab.count(css(".offer")) == 0

  use_tool(tab, "Take down", "A7")
  use_tool(tab, "Home", "R3")
  expect tab.texts(css(".seeker p"))[0] == "Next year they’ll take Pepper House, at R3."
  expect not tab.is_visible("No move would help yet.")
  tab.click("Find a move for Wim & Bram")
  expect text_of(tab, ".offer span") == "Wim & Bram from P6 to R3 | Quinn & Ulla from P2 to R3"

  choose_offer(tab, 0)
  expect text_of(tab, ".question h2") == "Move Wim & Bram?"
  expect tab.texts(css(".affected li"))[0] == "Would be 10 minutes from Wim’s parents"
  expect text_of(tab, ".diversion") == "Next year, Basil & Isak would take P6 instead of R3."
  tab.click("Move them")
  expect tab.texts(css(".seeker p"))[0].ends_with(", at P6.")

  tab.click("Next year")
  use_tool(tab, "Look", "P6")
  expect text_of(tab, "#residents p").starts_with("Basil ")
  expect text_of(tab, ".story").contains(" I’ve been home to Wim & Bram, then Basil & Isak.")
}

test "asking for a move stops the clock, and the offers go when the village changes" {
  set_time_limit(120s)
  tab = launch(orders: years(1))
  tab.click("Play")
  tab.click("Find a move for Cleo & Tariq")
  wait(3s)
  expect text_of(tab, "#year") == "1 of 200" and tab.count(css(".offer")) == 3
  save_from_another_tab(tab, save_of(years(2)))
  expect tab.is_visible("Find a move for Cleo & Tariq") and tab.count(css(".offer")) == 0
}

test "a second press puts the offers away, and so does Undo, which lets go of a home too" {
  set_time_limit(120s)
  tab = launch(orders: years(1))
  for offers_shown in [3, 0] {
    tab.click("Find a move for Cleo & Tariq")
    expect tab.count(css(".offer")) == offers_shown
  }

  use_tool(tab, "Take down", "A7")
  tab.click("Find a move for Cleo & Tariq")
  use_tool(tab, "Move", "M1")
  expect tab.count(css(".offer")) == 3 and tab.is_visible("Let go")
  tab.click("Undo")
  expect tab.count(css(".offer")) == 0 and not tab.is_visible("Let go")
}

test "open offers go quietly if another tab begins a voyage that has no such family" {
  set_time_limit(120s)
  tab = launch(orders: steward.stewarded(1, 40).orders)
  name = tab.texts(css(".household:has(+ .move-finder) strong")).last() else ""
  tab.click("Find a move for {name}")
  save_from_another_tab(tab, save_of([], seed: 2))
  expect text_of(tab, "#settled h2 small") == "10" and tab.count(css(".move-finder")) == 0
}

test "on the smallest screens, the best offer comes into sight and can be taken by touch" {
  set_time_limit(120s)
  (width, height) = each((360, 640), (844, 390))
  tab = launch(orders: years(1))
  tab.resize(width, height)
  tab.tap("Find a move for Cleo & Tariq")
  redraw()
  (panel, best) = (tab.bounding_box(css(".panel")), tab.bounding_boxes(css(".offer"))[0])
  expect best.y >= panel.y and best.y + best.height <= F64(height) + 0.5
  expect not tab.overflows_horizontally(css(".panel"))
  tab.tap(css(".offer", text: tab.texts(css(".offer"))[2]))
  tab.tap("Move them")
  expect homes_listed(tab).has("Cleo & Tariq J3")
}

test "no move is offered after the arrival" {
  set_time_limit(120s)
  tab = launch(orders: steward.stewarded(1, 199).orders)
  far_off = tab.texts(css(".household:has(+ .move-finder) button")).last() else ""
  tab.click(css(".household button", text: far_off))
  expect tab.count(css("#residents .move-finder")) == 1
  tab.click("Next year")
  tab.click("Place")
  expect text_of(tab, "#residents li.unmet").contains("parents")
  expect tab.count(css(".move-finder")) == 0
}
