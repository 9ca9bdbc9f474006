// Move in now, the button on a waiting family's card.
import test_tabs { BrowserTab, css, open_tab, wait }

import ./playing {
  caption_at, homes_listed, last_notice, launch, open_saved, redraw, saved_in, spare, text_of,
  use_tool, wishes_at,
}
import ./rules/samples { homes_on, salvaging_in, taking_down, years }

with test_tabs

const cleos_button = "Move in now, Cleo & Tariq"

fn has_cleo_moved_in(tab: BrowserTab) -> Bool {
  text_of(tab, "#year, #content") == "0 of 200 | 93%"
    and tab.count(css(".seeker")) == 0
    and homes_listed(tab).has("Cleo & Tariq M1")
}

fn is_cleo_waiting(tab: BrowserTab) -> Bool {
  text_of(tab, "#year, #content") == "0 of 200 | 100%"
    and text_of(tab, ".seeker p") == "Next year they’ll take Marigold Cottage, at M1."
}

test "a family moves into the home on its card at once, which is undone in one step, and saved" {
  set_time_limit(120s)
  tab = launch()
  expect is_cleo_waiting(tab)
  tab.click(cleos_button)
  expect has_cleo_moved_in(tab)
  tab.click("Undo")
  expect is_cleo_waiting(tab) and tab.is_disabled("Undo")

  tab.click(cleos_button)
  tab.reload()
  redraw()
  expect has_cleo_moved_in(tab)
  expect wishes_at(tab, "M1")[..2]
    == ["40 min to Cleo’s parents, 12 too many", "42 min to Tariq’s parents, 14 too many"]
}

test "the chronicle tells of it once, under that year, and the house's story names them" {
  set_time_limit(120s)
  tab = launch()
  for button in [cleos_button, "Next year", "Chronicle"] { tab.click(button) }
  news = "Marigold Cottage took in Cleo & Tariq’s family."
  expect tab.texts(css(".annal p")).count(line => line == news) == 1
  expect text_of(tab, ".annal:last-of-type h2") == "Year 0"
  expect tab.texts(css(".annal:last-of-type p")).last() == news
  use_tool(tab, "Look", "M1")
  expect text_of(tab, ".story").ends_with(" I’ve been home to Cleo & Tariq.")
}

test "a card names those who are left, and the chronicle names their family by its couple" {
  set_time_limit(120s)
  tab = launch(orders: years(15) + taking_down("P2") + homes_on("A1"))
  expect text_of(tab, ".seeker:nth-of-type(1) header > *") == "Quinn | Lost their home in year 15"
  for button in ["Move in now, Quinn", "Chronicle"] { tab.click(button) }
  expect tab.texts(css(".annal:first-of-type p")).last()
    == "Pepper House took in Quinn & Ulla’s family."
}

test "moving in isn't a move, so they miss no old home and can be moved at once" {
  set_time_limit(120s)
  tab = launch()
  tab.click(cleos_button)
  expect not wishes_at(tab, "M1").any(wish => wish.contains("old home"))
  use_tool(tab, "Move", "M1 S5")
  tab.click("Move them")
  expect caption_at(tab, "S5").ends_with("Cleo & Tariq") and text_of(tab, "#year") == "0 of 200"
}

test "a family has no button until there's a home for them, and no advice once they're in it" {
  set_time_limit(120s)
  tab = launch(orders: years(4))
  expect text_of(tab, ".seeker h3, .seeker button") == "Basil & Isak | Find a site"
  use_tool(tab, "Take down", "A7")
  use_tool(tab, "Home", "R3")
  expect text_of(tab, ".seeker h3, .seeker button") == "Basil & Isak | Move in now"
  expect text_of(tab, ".advice").ends_with("Basil & Isak’s parents.")

  tab.click("Move in now, Basil & Isak")
  expect tab.attribute("Home", "aria-pressed") == "true" and text_of(tab, ".advice") == ""
  expect spare(tab) == "12 of 240"
  expect wishes_at(tab, "R3")[..2] == ["24 min to Basil’s parents", "18 min to Isak’s parents"]
  expect tab.count(css("#residents li.unmet")) == 0
  tab.click("Undo")
  expect text_of(tab, "hgroup h2, hgroup p") == "Pepper House | R3 · Vacant"
}

test "a family that lost its home still misses it, and still won't move for six years" {
  set_time_limit(120s)
  tab = launch(orders: years(1))
  use_tool(tab, "Take down", "W5")
  tab.click("Take it down")
  expect text_of(tab, "#content") == "84%"
  use_tool(tab, "Home", "W3")
  tab.click("Move in now, Zeke & Ezra")
  expect text_of(tab, "#content") == "91%"
  use_tool(tab, "Look", "W3")
  expect text_of(tab, "#residents li.unmet") == "Will miss their old home for 6 more years"
  use_tool(tab, "Move", "W3 J3")
  expect last_notice(tab) == "Zeke & Ezra won’t move before year 7."
}

test "a new couple who lose the home that they've moved into count against contentment" {
  set_time_limit(120s)
  tab = launch()
  tab.click(cleos_button)
  use_tool(tab, "Take down", "M1")
  tab.click("Take it down")
  expect text_of(tab, "#content") == "90%"
}

// Basil & Isak, and then Otto & Sol, are waiting, and these homes are vacant.
fn with_two_waiting(addresses: Str) -> BrowserTab {
  launch(orders: salvaging_in(5) + homes_on(addresses))
}

fn are_both_housed(tab: BrowserTab) -> Bool {
  ["Basil & Isak R3", "Otto & Sol A1"].all(home => homes_listed(tab).has(home))
    and tab.count(css(".seeker")) == 0
    and text_of(tab, "#content") == "88%"
}

test "the family that's ahead moves in first, which is undone in the same step, and saved" {
  set_time_limit(120s)
  tab = with_two_waiting("R3 A1")
  cards = tab.texts(css(".seeker"))
  expect text_of(tab, "#content") == "83%"
  tab.click("Move in now, Otto & Sol")
  expect are_both_housed(tab)
  tab.click("Undo")
  expect tab.texts(css(".seeker")) == cards

  wait(1s)
  tab.click("Move in now, Otto & Sol")
  tab.reload()
  redraw()
  expect are_both_housed(tab)
}

test "the first in line moves in alone, and only the card behind says that others would too" {
  tab = with_two_waiting("R3 A1")
  expect tab.texts(css(".seeker")).map(card => card.contains("would move in too")) == [false, true]
  expect text_of(tab, ".ahead") == "Basil & Isak would move in too, since they’re ahead in line."
  tab.click("Move in now, Basil & Isak")
  expect homes_listed(tab).has("Basil & Isak R3")
  expect text_of(tab, ".seeker h3, .seeker p")
    == "Otto & Sol | Next year they’ll take Swallow Lodge, at A1."
}

// Quinn & Ulla, Wim & Bram, and then Cleo & Tariq are waiting, and there's a home for each.
fn with_three_waiting() -> BrowserTab {
  launch(orders: taking_down("A7 P6 P2") + homes_on("Q8 W3"))
}

test "the last of three moves them all in, with an order and a line for each, and one Undo" {
  set_time_limit(120s)
  tab = with_three_waiting()
  saved = saved_in(tab)
  expect tab.texts(css(".ahead")).last()
    == "Quinn & Ulla and Wim & Bram would move in too, since they’re ahead in line."
  expect text_of(tab, "#content") == "80%"
  tab.click(cleos_button)
  expect text_of(tab, "#content") == "90%"
  expect saved_in(tab).ends_with(`{"move_in":1},{"move_in":5},{"move_in":10}]}`)

  tab.click("Chronicle")
  lines = tab.texts(css(".annal p"))
  expect lines[lines.size - 3..] == [
    "Marigold Cottage took in Quinn & Ulla’s family.",
    "Pepper House took in Wim & Bram’s family.",
    "Swallow Lodge took in Cleo & Tariq’s family.",
  ]
  tab.click("Undo")
  expect saved_in(tab) == saved
}

test "a family that's behind goes on waiting for the same home" {
  set_time_limit(120s)
  tab = with_three_waiting()
  tab.click("Move in now, Wim & Bram")
  expect homes_listed(tab).has("Quinn & Ulla M1") and homes_listed(tab).has("Wim & Bram Q8")
  expect text_of(tab, ".seeker h3, .seeker p")
    == "Cleo & Tariq | Next year they’ll take Swallow Lodge, at W3."
}

test "an old save in which a family moved in out of turn still loads as it was" {
  tab = open_saved(
    `{"seed":1,"orders":["wait","wait","wait","wait","wait",{"take_down":144},`
      + `{"raise":["home",65]},{"raise":["home",0]},{"move_in":12}]}`
  )
  expect homes_listed(tab).has("Otto & Sol A1")
  expect text_of(tab, ".seeker h3, .seeker p")
    == "Basil & Isak | Next year they’ll take Pepper House, at R3."
}

test "a vacant home that's forecast for a family ahead gives no button to the next" {
  tab = with_two_waiting("R3")
  expect tab.is_visible("Move in now, Basil & Isak")
  expect text_of(tab, ".seeker h3") == "Basil & Isak | Otto & Sol"
  expect not tab.is_visible("Move in now, Otto & Sol")
}

test "a double click moves in just one family" {
  tab = with_two_waiting("R3 A1")
  tab.double_click("Move in now, Basil & Isak")
  expect text_of(tab, ".seeker h3") == "Otto & Sol"
}

test "moving in stops the clock, and reaches another tab" {
  set_time_limit(120s)
  first = launch()
  second = open_tab("/")
  second.set_frame_rate(5)
  first.click("Play")
  first.click(cleos_button)
  wait(5s)
  expect first.is_visible("Play") and has_cleo_moved_in(first) and has_cleo_moved_in(second)
}

test "a family can be moved in by the keys alone, and the focus stays in the panel" {
  set_time_limit(120s)
  tab = launch()
  for _ in 0..30 {
    if not tab.is_focused(cleos_button) { tab.press("tab") }
  }

  tab.press(each("enter", "space"))
  expect has_cleo_moved_in(tab) and tab.is_focused(css(".panel"))
  tab.press("control+z")
  expect is_cleo_waiting(tab)
}

test "on the smallest screens, a finger can move a family in" {
  set_time_limit(120s)
  (width, height) = each((360, 640), (844, 390))
  tab = launch()
  tab.resize(width, height)
  redraw()
  expect not tab.overflows_horizontally(css(".panel"))
  tab.tap(cleos_button)
  expect has_cleo_moved_in(tab)
  tab.tap("Undo")
  expect is_cleo_waiting(tab)
}
