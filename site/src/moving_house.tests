// The Move tool: its marks, its refusals and its question.
import test_tabs { BoundingBox, BrowserTab, css, open_tab, wait }

import ./playing {
  caption_at, click_at, click_plot, homes_listed, land, last_notice, launch, place_of, redraw,
  save_from_another_tab, save_of, saved_in, spare, tap_plot, text_of, use_tool, wishes_at,
}
import ./reading { UnseenLettering, signs_over }
import ./rules/samples { move, years }
import ./rules/voyage { Order }
import ./scene/camera { Point }
import ./scene/paint { Lettering }

with test_tabs

fn family_at(tab: BrowserTab, address: Str) -> Text {
  caption_at(tab, address).split_text(" · ").list()[2]
}

fn swapped() -> List<Order> { years(1) + move("M1", "S5") }

// The signs that say which home Move has picked, and which would be agreed to.
fn move_marks(tab: BrowserTab, flatness: F64 = 0.0) -> Text {
  signs_over(tab, text => text is "🚚" | "✅", flatness: flatness).join(", ")
}

test "once a home is picked, just the homes that would be agreed to are marked"
    with Lettering = UnseenLettering {} {
  set_time_limit(120s)
  tab = launch(orders: years(1))
  tab.click("Move")
  expect move_marks(tab) == ""
  click_plot(tab, "M1")
  expected = "C6 ✅, J3 ✅, J6 ✅, M1 🚚, P6 ✅, S5 ✅"
  expect move_marks(tab) == expected
  expect text_of(tab, ".advice") == "The marked homes would be agreed to: J3, S5, C6, J6 and P6."
  tab.click("Unroll")
  expect move_marks(tab, flatness: 1.0) == expected
}

test "if no move would be agreed to, only the picked home is marked, and the page says so"
    with Lettering = UnseenLettering {} {
  tab = launch(orders: years(1))
  use_tool(tab, "Move", "H3")
  tab.hover(css("h1"))
  expect move_marks(tab) == "H3 🚚" and text_of(tab, ".caption") == "No move would be agreed to"
}

test "Move holds on after a refusal or a no, and lets go when it's asked to or the village changes"
    with Lettering = UnseenLettering {} {
  set_time_limit(180s)
  way = each("escape", "Let go", "Move", "Next year", "another tab")
  tab = launch(orders: years(1))
  use_tool(tab, "Move", "M1 P2 S5")
  tab.press("escape")
  expect move_marks(tab).contains("M1 🚚")
  match way {
    "escape" => tab.press(way)
    "another tab" => save_from_another_tab(tab, save_of([], seed: 2))
    else => tab.click(way)
  }

  expect move_marks(tab) == "" and not tab.is_visible("Let go")
  expect tab.attribute("Move", "aria-pressed") == "true"
  tab.press("escape")
  expect tab.attribute("Look", "aria-pressed") == "true"
}

test "the question shows what a swap would do, and a no changes nothing" {
  set_time_limit(120s)
  tab = launch(orders: years(1))
  saved = saved_in(tab)
  use_tool(tab, "Move", "M1 S5")
  expect text_of(tab, ".question h2") == "Swap Cleo & Tariq with Kenji & Yan?"
  expect text_of(tab, ".journey") == "Cleo & Tariq from M1 to S5 | Kenji & Yan from S5 to M1"
  expect tab.texts(css(".affected h3, .affected li")) == [
    "Cleo & Tariq",
    "Would be 16 minutes from Cleo’s parents",
    "Would be 26 minutes from Tariq’s parents",
    "Would gain an orchard, 6 minutes away",
    "Would miss their old home for 2 years",
    "Kenji & Yan",
    "Would lose their orchard",
    "Would miss their old home for 2 years",
  ]
  expect text_of(tab, ".contentment") == "Contentment would go from 93% to 93%."
  expect tab.count(css(".diversion")) == 0

  if each(true, false) { tab.click("Cancel") } else { tab.press("escape") }
  expect tab.count(css(".question")) == 0 and family_at(tab, "M1") == "Cleo & Tariq"
  expect saved_in(tab) == saved and tab.is_disabled("Undo")
}

test "after a yes, all that was shown is so, and still is after a reload" {
  set_time_limit(120s)
  tab = launch(orders: years(1))
  use_tool(tab, "Move", "M1 S5")
  tab.click("Move them")
  if each(false, true) {
    tab.reload()
    redraw()
  }

  expect family_at(tab, "S5") == "Cleo & Tariq" and family_at(tab, "M1") == "Kenji & Yan"
  expect text_of(tab, "#content") == "93%" and spare(tab) == "0 of 240"
  expect wishes_at(tab, "S5") == [
    "16 min to Cleo’s parents",
    "26 min to Tariq’s parents",
    "6 min to an orchard",
    "Room to breathe",
    "Will miss their old home for 2 more years",
  ]
  use_tool(tab, "Look", "M1")
  expect text_of(tab, "#residents li.unmet")
    == "26 min to an orchard, 10 too many | Will miss their old home for 2 more years"
}

test "one undo puts both families back, free to move" {
  tab = launch(orders: years(1))
  (saved, listed) = (saved_in(tab), text_of(tab, ".household"))
  use_tool(tab, "Move", "M1 S5")
  tab.click("Move them")
  expect text_of(tab, ".household") != listed
  tab.click("Undo")
  expect text_of(tab, ".household") == listed and saved_in(tab) == saved
  use_tool(tab, "Move", "M1 S5")
  expect tab.is_visible("Move them")
}

test "families miss their old homes for two years, and won't move again for six" {
  set_time_limit(120s)
  tab = launch(orders: swapped())
  for left in ["2 more years", "1 more year"] {
    expect tab.count(css(".household li", text: "Will miss their old home for {left}")) == 2
    tab.click("Next year")
  }

  expect not tab.has_text(css(".panel"), "Will miss") and text_of(tab, "#content") == "96%"
  for _ in 3..6 { tab.click("Next year") }
  use_tool(tab, "Move", "S5 W5")
  expect last_notice(tab) == "Cleo & Tariq won’t move before year 7."
  tab.click("Next year")
  use_tool(tab, "Move", "S5 W5")
  expect last_notice(tab) == "That would mend no walk to parents, so they won’t move."
}

test "a move that's refused says why, and changes nothing" {
  set_time_limit(120s)
  tab = launch(orders: years(1))
  saved = saved_in(tab)
  for (plots, reason) in [
    ("M1 P2", "Wim would be 32 minutes from Wim’s parents, and 28 is the limit."),
    ("J3 J6", "That would mend no walk to parents, so they won’t move."),
    ("M1 T3", "T3 isn’t a home."),
    ("M1 M1", "They live at M1 already. Pick another home."),
    ("T3", "Nobody lives at T3."),
  ] {
    use_tool(tab, "Move", plots)
    expect last_notice(tab) == reason and tab.count(css(".question")) == 0
    wait(6s)
  }

  // The roof of M1 covers the middle of M2.
  use_tool(tab, "Move", "M1")
  field = place_of(tab, "M2")
  click_at(tab, Point { ..field, x: field.x + 30.0 })
  expect last_notice(tab) == "M2 isn’t a home."
  expect saved_in(tab) == saved and tab.is_disabled("Undo")
}

test "a walk that's already too long may get longer" {
  tab = launch(orders: years(5))
  use_tool(tab, "Move", "M1 P2")
  tab.click("Move them")
  expect family_at(tab, "P2") == "Cleo & Tariq"
}

test "a family that loses its new home has one wish for it, and waits six years from then" {
  set_time_limit(120s)
  tab = launch(orders: swapped() + years(1))
  use_tool(tab, "Take down", "M1")
  tab.click("Take it down")
  use_tool(tab, "Home", "N3")
  tab.click("Next year")
  expect family_at(tab, "N3") == "Kenji & Yan"
  expect wishes_at(tab, "N3").filter(it => it.contains("old home"))
    == ["Will miss their old home for 5 more years"]
  use_tool(tab, "Move", "N3 J3")
  expect last_notice(tab) == "Kenji & Yan won’t move before year 8."
  use_tool(tab, "Move", "N3 S5")
  expect last_notice(tab)
    == "Kenji & Yan won’t move before year 8. Cleo & Tariq won’t move before year 7."
}

test "a move stops the clock, and reaches another tab" {
  set_time_limit(120s)
  first = launch(orders: years(1))
  second = open_tab("/")
  second.set_frame_rate(5)
  first.click("Play")
  use_tool(first, "Move", "M1")
  expect first.is_visible("Play")
  first.click("Play")
  click_plot(first, "S5")
  wait(5s)
  first.click("Move them")
  expect text_of(first, "#year") == "1 of 200" and first.is_visible("Play")
  expect homes_listed(second).has("Cleo & Tariq S5")
}

test "a yes does nothing if another tab has turned the year, or changed the village at all" {
  set_time_limit(120s)
  other = each(save_of(years(2)), save_of(swapped()), save_of([], seed: 2))
  tab = launch(orders: years(1))
  use_tool(tab, "Move", "M1 S5")
  asked = text_of(tab, ".account")
  save_from_another_tab(tab, other)
  expect text_of(tab, ".account") == asked
  tab.click("Move them")
  expect saved_in(tab) == other
  expect tab.is_visible("Another tab changed the village meanwhile, so nothing was done.")
}

test "Move can't be picked up after the arrival" {
  set_time_limit(120s)
  tab = launch(orders: years(200))
  tab.press("7")
  expect tab.is_disabled("Move") and tab.attribute("Look", "aria-pressed") == "true"
}

test "a move can be made by the keys alone, rolled up or unrolled" {
  set_time_limit(120s)
  tab = launch(orders: years(1))
  if each(false, true) { tab.press("u") }
  to_m1 = ["7", "up"] + List.filled(12, "right") + ["enter"]
  to_s5 = List.filled(6, "right") + List.filled(4, "up") + ["enter"]
  for key in to_m1 + to_s5 { tab.press(key) }

  // Enter may be held down, or pressed twice.
  tab.press("enter")
  expect text_of(tab, ".question h2") == "Swap Cleo & Tariq with Kenji & Yan?"
  for key in ["tab", "enter"] { tab.press(key) }
  expect tab.count(css(".question")) == 0 and tab.is_disabled("Undo")
  for key in ["enter", "tab", "tab", "enter"] { tab.press(key) }
  expect text_of(tab, ".caption") == "S5 · Kettle Croft · Cleo & Tariq"
  tab.press("control+z")
  expect text_of(tab, ".caption") == "S5 · Kettle Croft · Kenji & Yan"
}

fn is_inside(inner: BoundingBox, outer: BoundingBox) -> Bool {
  inner.x >= outer.x - 0.5
    and inner.y >= outer.y - 0.5
    and inner.x + inner.width <= outer.x + outer.width + 0.5
    and inner.y + inner.height <= outer.y + outer.height + 0.5
}

test "on the smallest screens, a finger can make a move, and the whole question shows" {
  set_time_limit(120s)
  (width, height) = each((360, 640), (844, 390))
  tab = launch(orders: years(1))
  tab.resize(width, height)
  redraw()
  tab.tap("Move")

  // The move to P2 is refused, and its notice stays for a while.
  for address in ["M1", "P2", "S5"] { tap_plot(tab, address) }
  expect not tab.bounding_box(css(".toast")).overlaps(tab.bounding_box("Move them"))
  screen = BoundingBox { x: 0.0, y: 0.0, width: F64(width), height: F64(height) }
  account = tab.bounding_box(css(".account"))
  expect [account, tab.bounding_box("Cancel"), tab.bounding_box("Move them")].all(
    box => is_inside(box, screen)
  )
  expect tab.bounding_boxes(css(".account :is(h2, h3, p, li)")).all(box => is_inside(box, account))
  tab.tap("Move them")
  expect homes_listed(tab).has("Cleo & Tariq S5")
}

test "a question that's too long for the screen scrolls, and its buttons stay in reach" {
  tab = launch(orders: years(1))
  use_tool(tab, "Move", "M1 S5")
  tab.resize(360, 300)
  last_line = css(".contentment")
  expect not is_inside(tab.bounding_box(last_line), tab.bounding_box(css(".account")))
  tab.scroll_by(css(".account"), 0.0, 1000.0)
  redraw()
  expect is_inside(tab.bounding_box(last_line), tab.bounding_box(css(".account")))
  expect is_inside(tab.bounding_box("Move them"), tab.bounding_box(css(".question")))
}

test "a finger can make a move on the map" {
  tab = launch(orders: years(1))
  tab.tap(css(".household button", text: "Wim & Bram P6"))
  for button in ["Unroll", "Move"] { tab.tap(button) }
  redraw()
  for address in ["M1", "S5"] { tap_plot(tab, address, turn: 15.0, flatness: 1.0) }
  tab.tap("Move them")
  tab.tap("Families")
  expect homes_listed(tab).has("Cleo & Tariq S5")
}

test "the tap that asks the question doesn't answer it, though a button appears under the finger" {
  tab = launch(orders: years(1))
  tab.click(css(".household button", text: "Maud & Vera H6"))
  tab.click("Move")
  redraw()
  for address in ["S5", "M1"] { tap_plot(tab, address, turn: 7.0) }
  redraw()
  expect tab.count(css(".question")) == 1
  (stage, place) = (tab.bounding_box(land), place_of(tab, "M1", turn: 7.0))
  finger = BoundingBox { x: stage.x + place.x, y: stage.y + place.y, width: 0.0, height: 0.0 }
  expect is_inside(finger, tab.bounding_box("Cancel"))
}
