import json
import test_tabs { BrowserTab, css, open_tab, wait }

import ./playing { caption_at, click_plot, launch, redraw, spare, text_of, use_tool, years }
import ./rules/logbook { Logbook }
import ./rules/samples { plot }
import ./rules/voyage { Order }

with test_tabs

fn family_at(tab: BrowserTab, address: Str) -> Text {
  caption_at(tab, address).split_text(" · ").list()[2]
}

fn wishes_at(tab: BrowserTab, address: Str) -> List<Text> {
  use_tool(tab, "Look", address)
  tab.texts(css("#residents li"))
}

fn last_notice(tab: BrowserTab) -> Text {
  tab.texts(css(".toast")).first()?.strip_suffix(" ×") else ""
}

fn swapped() -> List<Order> { years(1) + [Order.move(plot("M1"), plot("S5"))] }

test "the question shows what a swap would do, and a no changes nothing" {
  set_time_limit(120s)
  tab = launch(orders: years(1))
  saved = tab.stored(:local, "voyage")
  use_tool(tab, "Move", "M1 S5")
  expect text_of(tab, ".question h2") == "Swap Cleo & Tariq with Kenji & Yan?"
  expect text_of(tab, ".journey") == "Cleo & Tariq from M1 to S5 | Kenji & Yan from S5 to M1"
  expect tab.texts(css(".affected h3, .affected li")) == [
    "Cleo & Tariq",
    "Would be 16 minutes from Cleo’s parents",
    "Would be 26 minutes from Tariq’s parents",
    "Would gain an orchard, 6 minutes away",
    "Would miss their old home for 2 years",
    "Kenji & Yan",
    "Would lose their orchard",
    "Would miss their old home for 2 years",
  ]
  expect text_of(tab, ".contentment") == "Contentment would go from 93% to 93%."
  expect tab.count(css(".diversion")) == 0

  if each(true, false) { tab.click("Cancel") } else { tab.press("escape") }
  expect tab.count(css(".question")) == 0 and family_at(tab, "M1") == "Cleo & Tariq"
  expect tab.stored(:local, "voyage") == saved and tab.is_disabled("Undo")
}

test "after a yes, all that was shown is so, and still is after a reload" {
  set_time_limit(120s)
  tab = launch(orders: years(1))
  use_tool(tab, "Move", "M1 S5")
  tab.click("Move them")
  if each(false, true) {
    tab.reload()
    redraw()
  }

  expect family_at(tab, "S5") == "Cleo & Tariq" and family_at(tab, "M1") == "Kenji & Yan"
  expect text_of(tab, "#content") == "93%" and spare(tab) == "0 of 240"
  expect wishes_at(tab, "S5") == [
    "16 min to Cleo’s parents",
    "26 min to Tariq’s parents",
    "6 min to an orchard",
    "Room to breathe",
    "Will miss their old home for 2 more years",
  ]
  use_tool(tab, "Look", "M1")
  expect text_of(tab, "#residents li.unmet")
    == "26 min to an orchard, 10 too many | Will miss their old home for 2 more years"
}

test "one undo puts both families back, free to move" {
  tab = launch(orders: years(1))
  (saved, listed) = (tab.stored(:local, "voyage"), text_of(tab, ".household"))
  use_tool(tab, "Move", "M1 S5")
  tab.click("Move them")
  expect text_of(tab, ".household") != listed
  tab.click("Undo")
  expect text_of(tab, ".household") == listed and tab.stored(:local, "voyage") == saved
  use_tool(tab, "Move", "M1 S5")
  expect tab.is_visible("Move them")
}

test "families miss their old homes for two years, and won't move again for six" {
  set_time_limit(120s)
  tab = launch(orders: swapped())
  for left in ["2 more years", "1 more year"] {
    expect tab.count(css(".household li", text: "Will miss their old home for {left}")) == 2
    tab.click("Next year")
  }

  expect not tab.has_text(css(".panel"), "Will miss") and text_of(tab, "#content") == "96%"
  for _ in 3..6 { tab.click("Next year") }
  use_tool(tab, "Move", "S5 W5")
  expect last_notice(tab) == "Cleo & Tariq won’t move before year 7."
  tab.click("Next year")
  use_tool(tab, "Move", "S5 W5")
  expect last_notice(tab) == "That would mend no walk to parents, so they won’t move."
}

test "a move that's refused says why, and changes nothing" {
  set_time_limit(120s)
  tab = launch(orders: years(1))
  saved = tab.stored(:local, "voyage")
  for (plots, reason) in [
    ("M1 P2", "Wim would be 32 minutes from Wim’s parents, and 28 is the limit."),
    ("J3 J6", "That would mend no walk to parents, so they won’t move."),
    ("M1 T3", "T3 isn’t a home."),
    ("M1 M1", "They live at M1 already. Pick another home."),
    ("T3", "Nobody lives at T3."),
  ] {
    use_tool(tab, "Move", plots)
    expect last_notice(tab) == reason and tab.count(css(".question")) == 0
    wait(6s)
  }

  // The roof of M1 covers the middle of M2.
  use_tool(tab, "Move", "M1")
  field = playing.place_of(tab, "M2")
  tab.point_at(playing.land, field.x + 30.0, field.y)
  tab.pointer_down()
  tab.pointer_up()
  expect last_notice(tab) == "M2 isn’t a home."
  expect tab.stored(:local, "voyage") == saved and tab.is_disabled("Undo")
}

test "a walk that's already too long may get longer" {
  tab = launch(orders: years(5))
  use_tool(tab, "Move", "M1 P2")
  tab.click("Move them")
  expect family_at(tab, "P2") == "Cleo & Tariq"
}

test "a family that loses its new home has one wish for it, and waits six years from then" {
  set_time_limit(120s)
  tab = launch(orders: swapped() + years(1))
  use_tool(tab, "Take down", "M1")
  tab.click("Take it down")
  use_tool(tab, "Home", "N3")
  tab.click("Next year")
  expect family_at(tab, "N3") == "Kenji & Yan"
  expect wishes_at(tab, "N3").filter(it => it.contains("old home"))
    == ["Will miss their old home for 5 more years"]
  use_tool(tab, "Move", "N3 J3")
  expect last_notice(tab) == "Kenji & Yan won’t move before year 8."
  use_tool(tab, "Move", "N3 S5")
  expect last_notice(tab)
    == "Kenji & Yan won’t move before year 8. Cleo & Tariq won’t move before year 7."
}

test "a move stops the clock, and reaches another tab" {
  set_time_limit(120s)
  first = launch(orders: years(1))
  second = open_tab("/")
  second.set_frame_rate(5)
  first.click("Play")
  use_tool(first, "Move", "M1")
  expect first.is_visible("Play")
  first.click("Play")
  click_plot(first, "S5")
  wait(5s)
  first.click("Move them")
  expect text_of(first, "#year") == "1 of 200" and first.is_visible("Play")
  expect playing.homes_listed(second).has("Cleo & Tariq S5")
}

test "a yes does nothing if another tab has turned the year, or changed the village at all" {
  set_time_limit(120s)
  other = each(
    Logbook { seed: 1, orders: years(2) },
    Logbook { seed: 1, orders: swapped() },
    Logbook { seed: 2, orders: [] },
  )
  tab = launch(orders: years(1))
  use_tool(tab, "Move", "M1 S5")
  asked = text_of(tab, ".account")
  tab.store(:local, "voyage", json.encode(other))
  expect text_of(tab, ".account") == asked
  tab.click("Move them")
  expect tab.stored(:local, "voyage") == json.encode(other)
  expect tab.is_visible("Another tab changed the village meanwhile, so nothing was done.")
}

test "Move can't be picked up after the arrival" {
  set_time_limit(120s)
  tab = launch(orders: years(200))
  tab.press("7")
  expect tab.is_disabled("Move") and tab.attribute("Look", "aria-pressed") == "true"
}
