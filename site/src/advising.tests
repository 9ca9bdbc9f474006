// Which family Home advises, and for how long Find a site lasts.
import test_tabs { BrowserTab }

import ./playing {
  click_plot, launch, redraw, save_from_another_tab, save_of, spare, text_of, turn_to,
}
import ./reading { UnseenLettering, green_and_red_sites, parents_signs, site_numbers }
import ./rules/samples { homes_on, salvaging_in, taking_down }
import ./scene/paint { Lettering }

with test_tabs, Lettering = UnseenLettering {}

fn is_advising(tab: BrowserTab, name: Str) -> Bool {
  tab.click("Home")
  text_of(tab, ".advice") == "Each number is the combined walk from there to {name}’s parents."
}

test "Home passes over a family that needs help but has no plot to number" {
  set_time_limit(120s)
  tab = launch(orders: salvaging_in(9))
  tab.click("Find a site for Basil & Isak")
  click_plot(tab, "W3", turn: turn_to("X3"))
  expect is_advising(tab, "Otto & Sol")
  expect green_and_red_sites(tab, turn: turn_to("X3")).0 == "R3 38"
}

test "if nobody who needs help has a plot to number, Home still advises the first of them" {
  set_time_limit(120s)

  // C3 suits Basil & Isak, who still have plots. P3 is too far for Otto & Sol, but nothing beats
  // it.
  tab = launch(orders: salvaging_in(5) + homes_on("C3 P3"))
  tab.click("Home")
  expect text_of(tab, ".seeker.good h3") == "Basil & Isak"
  expect parents_signs() == ["Otto’s parents", "Sol’s parents"] and site_numbers(tab).is_empty()
}

test "if nobody needs help, Home advises the first family, even if only the second has plots" {
  set_time_limit(120s)
  tab = launch(orders: salvaging_in(0) + homes_on("A3"))
  expect is_advising(tab, "Cleo & Tariq")
  tab.close()

  // Maud & Vera have no parents aboard.
  uprooted = launch(orders: salvaging_in(0) + taking_down("H6") + homes_on("A3 G3"))
  uprooted.click("Home")
  expect text_of(uprooted, ".seeker.good h3") == "Maud & Vera | Cleo & Tariq"
  expect parents_signs().is_empty() and site_numbers(uprooted).is_empty()
}

// Basil & Isak are first, and have plots to number, since C3 will be too far.
fn asking_for_otto_and_sol() -> BrowserTab {
  tab = launch(orders: salvaging_in(9) + homes_on("C3"))
  expect is_advising(tab, "Basil & Isak")
  tab.click("Find a site for Otto & Sol")
  expect is_advising(tab, "Otto & Sol")
  tab
}

fn use_tool_at(tab: BrowserTab, tool: Str, address: Str, turn: F64) {
  tab.click(tool)
  redraw()
  click_plot(tab, address, turn: turn)
}

test "Find a site lasts through other work, a home that's refused, and Undo" {
  set_time_limit(120s)
  (tab, turn) = (asking_for_otto_and_sol(), turn_to("R3"))
  use_tool_at(tab, "Home", "S1", turn)
  tab.click("Find a site for Otto & Sol")
  tab.click("Undo")
  use_tool_at(tab, "Take down", "T7", turn)
  use_tool_at(tab, "Orchard", "S1", turn)
  use_tool_at(tab, "Home", "S1", turn)
  expect spare(tab) == "21 of 240" and is_advising(tab, "Otto & Sol")
}

test "Find a site ends when a home is built in any tab, and Undo doesn't bring it back" {
  set_time_limit(120s)
  tab = asking_for_otto_and_sol()
  if each(true, false) {
    use_tool_at(tab, "Home", "S1", turn_to("R3"))
    expect is_advising(tab, "Basil & Isak")
    tab.click("Undo")
  } else {
    orders = salvaging_in(9) + homes_on("C3 S1")
    save_from_another_tab(tab, save_of(orders))
    redraw()
  }

  expect is_advising(tab, "Basil & Isak")
}

test "Home numbers no plots for a family that has moved in, and goes on to the next" {
  set_time_limit(120s)
  tab = launch(orders: salvaging_in(4) + homes_on("R3"))
  tab.click("Home")
  expect not site_numbers(tab).is_empty()
  tab.click("Move in now, Basil & Isak")
  expect site_numbers(tab).is_empty() and parents_signs().is_empty()
  tab.close()

  second = launch(orders: salvaging_in(5) + homes_on("A1"))
  second.click("Find a site for Basil & Isak")
  expect is_advising(second, "Basil & Isak")
  second.click("Move in now, Basil & Isak")
  expect is_advising(second, "Otto & Sol")
}

test "Find a site ends when the year turns" {
  set_time_limit(120s)
  tab = asking_for_otto_and_sol()
  tab.click("Next year")

  // This puts Basil & Isak back at the head of the queue.
  use_tool_at(tab, "Take down", "C3", turn_to("R3"))
  tab.click("Take it down")
  expect is_advising(tab, "Basil & Isak")
}
