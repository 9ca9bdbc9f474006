import test_tabs { BrowserTab, css, wait }

import ./playing {
  caption_at, click_plot, color_at, color_over, green, land, launch, place_of, red, redraw, text_of,
  use_tool,
}
import ./rules/samples { homes_on, salvaging_in, taking_down, years }

with test_tabs

// On the first ship, Cleo's parents live at V2 and Tariq's at C6, with the seam between them.

test "the forecast follows what's built, and comes true" {
  tab = launch()
  expect text_of(tab, ".seeker p") == "Next year they’ll take Marigold Cottage, at M1."
  expect text_of(tab, ".seeker li")
    == "40 min to Cleo’s parents, 12 too many" + " | 42 min to Tariq’s parents, 14 too many"

  use_tool(tab, "Take down", "A7")
  use_tool(tab, "Home", "A3")
  expect text_of(tab, ".seeker p") == "Next year they’ll take Pepper House, at A3."
  expect text_of(tab, ".seeker li") == "16 min to Cleo’s parents | 14 min to Tariq’s parents"

  tab.click("Next year")
  expect caption_at(tab, "A3") == "A3 · Pepper House · Cleo & Tariq"
}

test "the clock stops for a couple who have no home, unless it's told not to" {
  stops = each(true, false)
  tab = launch(orders: years(3))
  if not stops {
    tab.click("Pause when a new couple has no home near their parents")
  }

  tab.click("Play")
  wait(5s)
  expect text_of(tab, "#year") == if stops { "4 of 200" } else { "5 of 200" }
  expect text_of(tab, ".seeker p").starts_with("There’s no vacant home for them.")
  expect text_of(tab, ".seeker small")
    .starts_with(if stops { "Just paired off" } else { "Waiting since year 4" })
}

// The elder of Isak's parents is 64 in year 9.

test "a waiting family's card goes by next year's ages" {
  tab = launch(orders: salvaging_in(9))
  use_tool(tab, "Home", "C3")
  walks = "22 min to Basil’s parents | 20 min to Isak’s parents, 6 too many"
  expect text_of(tab, ".seeker:not(.good) li") == walks
  tab.click("Next year")
  use_tool(tab, "Look", "C3")
  expect text_of(tab, "#residents li").starts_with("{walks} | ")
}

test "a housed family's wishes go by this year's ages" {
  tab = launch(orders: salvaging_in(8))
  use_tool(tab, "Home", "C3")
  walks = "22 min to Basil’s parents | 20 min to Isak’s parents"
  expect text_of(tab, ".seeker.good li") == walks
  tab.click("Next year")
  use_tool(tab, "Look", "C3")
  expect text_of(tab, "#residents li").starts_with("{walks} | ")
}

test "the clock stops for a couple whose home will be too far by the time they move in" {
  orders = salvaging_in(1) + homes_on("A3") + years(2)
  tab = launch(orders: orders, seed: 21)
  tab.click("Play")
  wait(5s)
  expect text_of(tab, "#year") == "4 of 200" and text_of(tab, ".play") == "Play"
  expect text_of(tab, ".seeker h3") == "Uma & Tariq"
  expect text_of(tab, ".seeker li.unmet") == "28 min to Uma’s parents, 14 too many"
}

test "a card says who chooses first, if they'd take the best site and none is left" {
  set_time_limit(120s)
  (width, height) = each((1280, 800), (360, 640), (844, 390))
  tab = launch(orders: salvaging_in(5))
  tab.resize(width, height)
  expect text_of(tab, ".seeker h3") == "Basil & Isak | Otto & Sol"
  expect tab.is_visible("Find a site for Basil & Isak") and tab.count(css(".seeker button")) == 1

  // Pointing at the words scrolls the panel to them.
  reason = css(".seeker:nth-of-type(2) .no-site")
  tab.hover(reason)
  expect tab.texts(reason) == ["Basil & Isak choose first, and would take the best site."]
  box = tab.bounding_box(reason)
  expect box.x >= 0.0 and box.x + box.width <= F64(width) and box.y + box.height <= F64(height)
}

test "a card names the home that a family would still choose, if no site would tempt them" {
  tab = launch(orders: salvaging_in(9))
  use_tool(tab, "Home", "W3")
  expect text_of(tab, ".seeker li.unmet") == "30 min to Basil’s parents, 2 too many"
  expect text_of(tab, ".seeker:nth-of-type(1) .no-site")
    == "They’d still choose W3 over a new home."
  expect not tab.is_visible("Find a site for Basil & Isak")
  expect tab.is_visible("Find a site for Otto & Sol")
}

test "a card gives no reason if the family is suited, or has no parents to visit" {
  suited = launch(orders: salvaging_in(0) + homes_on("W3"))
  expect suited.count(css(".seeker.good")) == 1 and suited.count(css(".no-site")) == 0
  suited.close()

  // Saul & Hal will have no home, and their parents stayed on Earth. The one reason is on Cleo &
  // Tariq's card, since Maud & Vera would rather live near their own child than at M1.
  tab = launch(orders: taking_down("H6 V2"))
  expect tab.is_visible("Find a site for Saul & Hal")
  expect text_of(tab, ".no-site") == "Maud & Vera choose first, and would take the best site."
}

test "a house lists its family's walks, and they're drawn the short way round" {
  tab = launch()
  click_plot(tab, "W5")
  expect text_of(tab, "#residents p").starts_with("Zeke 31, Ezra 30, ")
  expect text_of(tab, "#residents li")
    == "12 min to Zeke’s parents | 14 min to school | 12 min to an orchard | Room to breathe"
  expect color_over(tab, "X4") == green and color_over(tab, "B4") != green
}

test "taking up the lane lengthens the walks, and the lists and figures follow" {
  tab = launch()
  use_tool(tab, "Take down", "X4")

  // The orchard at R5 and the school at K5 are now their nearest. Of the ten families, one has lost
  // a wish of 2 and another a wish of 3.
  expect text_of(tab, "#wishing strong") == "Saul & Hal | Ivo & Hana"
  expect text_of(tab, "#wishing li")
    == "18 min to an orchard, 2 too many | 26 min to school, 2 too many"
  expect text_of(tab, "#content") == "91%" and text_of(tab, "#settled h2 small") == "8"
}

fn unmet_for(tab: BrowserTab, name: Str) -> Text {
  tab.texts(css("#wishing .household")).first_where(it => it.starts_with(name)) else ""
}

test "a family says when it's hemmed in, or its orchard has no more to give" {
  set_time_limit(120s)
  tab = launch()
  use_tool(tab, "Take down", "M1 P2")
  tab.click("Take it down")
  wait(1s)
  use_tool(tab, "Home", "I2 J2")
  tab.click("Move in now, Cleo & Tariq")
  expect text_of(tab, "#content") == "82%"
  expect unmet_for(tab, "Quinn & Ulla I2").contains("Hemmed in by 3 neighbors, and 2 is enough")
  expect unmet_for(tab, "Yusuf & Enzo").contains("12 min to an orchard, but it has no more to give")
}

test "families say when there's no school, or no orchard, at all" {
  set_time_limit(120s)
  (addresses, wish, count, contentment) = each(
    ("K5 T3", "There’s no school", 7, "79%"),
    ("A5 R5 J5", "There’s no orchard in fruit", 10, "64%"),
  )
  tab = launch()
  use_tool(tab, "Take down", addresses)
  expect tab.texts(css("#wishing li")) == List.filled(count, Text(wish))
  expect text_of(tab, "#content") == contentment
}

test "an orchard lists the families that it feeds" {
  tab = launch()
  use_tool(tab, "Look", "A5")
  expect text_of(tab, "hgroup p") == "A5 · Feeds 3 of the 4 families that it could"
  expect text_of(tab, "#visitors strong") == "Saul & Hal | Ivo & Hana | Zeke & Ezra"
}

test "a walk that's too long is drawn in red" {
  tab = launch(orders: years(1))
  click_plot(tab, "M1")
  expect color_over(tab, "F4") == red
}

test "asking for a site picks up the home tool and marks the nearest plots" {
  tab = launch()
  tab.click("Find a site for Cleo & Tariq")
  expect tab.attribute("Home", "aria-pressed") == "true"
  expect text_of(tab, ".advice").contains("Cleo & Tariq’s parents")

  // W3 is the best site, and it has been brought underfoot.
  redraw()
  place = place_of(tab, "W3", turn: 22.0)
  expect color_at(tab, place.x, place.y - 6.0) == green

  // Its number is written in white. The tests in guides.tests read what it says.
  expect [-5.0, -4.0, -3.0, -2.0, 2.0, 3.0, 4.0, 5.0].any(
    across => tab.color_at(land, place.x + across, place.y).r > 150
  )
}

test "the number on a site just behind the parents' home isn't hidden by their sign" {
  tab = launch(orders: taking_down("V3"))
  tab.click("Home")
  redraw()
  place = place_of(tab, "V3")
  expect color_at(tab, place.x, place.y - 6.0) == green
}

test "a sign stands over a house only while it has a wish that isn't met" {
  tab = launch()
  expect color_over(tab, "V2", up: 0.76, back: -0.2) != "#fffdf2"
  use_tool(tab, "Take down", "X4")
  tab.click("Look")
  expect color_over(tab, "V2", up: 0.76, back: -0.2) == "#fffdf2"
}
