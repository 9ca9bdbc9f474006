// What a click or a tap on the picture is taken to mean.
import test_tabs { BrowserTab }

import ./playing {
  click_at, land, launch, on_land, redraw, salvaging_in, spare, tap_at, text_of, unroll,
}

with test_tabs

fn thimbles_roof(tab: BrowserTab) -> Point { on_land(tab, 332.0, 536.0) }

test "a click on a roof means that house, to Take down, Look and Move" {
  set_time_limit(120s)
  tab = launch()
  unroll(tab)
  tab.click("Take down")
  roof = thimbles_roof(tab)
  tab.point_at(land, roof.x, roof.y)
  expect text_of(tab, ".caption") == "V2 · Thimble House · Saul & Hal"
  click_at(tab, roof)
  expect tab.is_visible("Take down Thimble House?")
  tab.click("Cancel")

  tab.click("Look")
  click_at(tab, roof)
  expect text_of(tab, "hgroup h2") == "Thimble House"
  tab.click("Move")
  click_at(tab, roof)
  expect tab.is_visible("Let go") and spare(tab) == "0 of 240"
}

test "a roof means its house with the ship rolled up, and to a finger on a phone" {
  set_time_limit(120s)
  is_on_a_phone = each(false, true)
  tab = launch()
  tab.click("Take down")
  if is_on_a_phone {
    tab.resize(360, 640)
    unroll(tab)
    tap_at(tab, on_land(tab, 103.0, 314.0))
  } else {
    click_at(tab, on_land(tab, 340.0, 578.0))
  }

  expect tab.is_visible("Take down Thimble House?") and spare(tab) == "0 of 240"
}

test "a lane can be taken down where it shows above a roof" {
  tab = launch()
  unroll(tab)
  tab.click("Take down")
  click_at(tab, on_land(tab, 332.0, 500.0))
  expect spare(tab) == "1 of 240" and text_of(tab, ".caption") == "V3 · Open field"
}

test "a builder points at the ground behind a roof, and Take down at the roof in front" {
  set_time_limit(120s)
  tab = launch(orders: salvaging_in(0))
  unroll(tab)
  roof = on_land(tab, 618.0, 307.0)
  tab.click("School")
  click_at(tab, roof)
  expect text_of(tab, ".caption").starts_with("C7 · ") and spare(tab) == "6 of 240"
  tab.click("Take down")
  click_at(tab, roof)
  expect text_of(tab, "dialog h2") == "Take down Plum Cottage?" and spare(tab) == "6 of 240"
}
