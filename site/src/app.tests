import test_tabs { css }

import ./playing { caption_at, land, launch, redraw, spare, tap_plot, text_of }
import ./rules/samples { years }
import ./tools { Tool }

with test_tabs

test "everything fits the screen, from a phone to a laptop" {
  set_time_limit(120s)
  (width, height) = each((360, 640), (360, 740), (844, 390), (820, 1180), (1024, 700))
  tab = launch()
  tab.resize(width, height)
  redraw()
  expect not tab.overflows_horizontally(css("html"))
  expect not tab.overflows_horizontally(css(".tools"))
  for target in ["Play", "New voyage", "Unroll", "Beams", "Undo"]
      + Tool.all.map(tool => tool.label) {
    box = tab.bounding_box(target)
    expect box.x + box.width <= F64(width) and box.y + box.height <= F64(height)
  }
}

test "a finger can take something down on a phone" {
  tab = launch()
  tab.resize(390, 800)
  redraw()
  tab.click("Take down")
  tap_plot(tab, "D2")
  expect spare(tab) == "12 of 240"
}

test "a finger takes down what it's on, after a small phone is turned on its side" {
  tab = launch()
  tab.resize(568, 320)
  redraw()
  tab.click("Take down")
  tap_plot(tab, "G1")
  expect spare(tab) == "12 of 240"
}

test "however little room the picture has, it's painted to fit and the pointer finds its plots" {
  set_time_limit(120s)
  tab = launch()
  for (width, height) in [
    (568, 320), (480, 300), (320, 568), (200, 220), (1280, 160), (1280, 800),
  ] {
    tab.resize(width, height)
    redraw()
    box = tab.bounding_box(land)
    painted = ["width", "height"].map(side => (tab.attribute(land, side) else "").to_float() else 0)
    expect painted[0].is_near(box.width, 1.0) and painted[1].is_near(box.height, 1.0)
    expect caption_at(tab, "T1") == "T1 · Open field"
  }
}

test "pressing things at random breaks nothing" {
  set_time_limit(300s)
  tab = launch(orders: years(each(0, 198)))
  tab.run_random_steps(60)
  expect text_of(tab, "#spare").ends_with(" of 240")
}
