import test_tabs { css }

import ./playing { land, launch, place_of, redraw, spare, text_of }

with test_tabs

test "everything fits the screen, from a phone to a laptop" {
  set_time_limit(120s)
  (width, height) = each((360, 740), (844, 390), (820, 1180), (1024, 700))
  tab = launch()
  tab.resize(width, height)
  redraw()
  expect not tab.overflows_horizontally(css("html"))
  expect not tab.overflows_horizontally(css(".tools"))
  for target in ["Play", "New voyage", "Unroll", "Beams"] {
    box = tab.bounding_box(target)
    expect box.x + box.width <= F64(width) and box.y + box.height <= F64(height)
  }
}

test "a finger can take something down on a phone" {
  tab = launch()
  tab.resize(390, 800)
  redraw()
  tab.click("Take down")
  cargo = place_of(tab, "D2")
  tab.finger_down(land, cargo.x, cargo.y)
  tab.finger_up()
  expect spare(tab) == "12 of 240"
}

test "a finger takes down what it's on, after a small phone is turned on its side" {
  tab = launch()
  tab.resize(568, 320)
  redraw()
  tab.click("Take down")
  cargo = place_of(tab, "G1")
  tab.finger_down(land, cargo.x, cargo.y)
  tab.finger_up()
  expect spare(tab) == "12 of 240"
}

test "pressing things at random breaks nothing" {
  set_time_limit(300s)
  tab = launch(orders: playing.years(each(0, 198)))
  tab.run_random_steps(60)
  expect text_of(tab, "#spare").ends_with(" of 240")
}
