import test_tabs { css }

import ./playing { launch, text_of, use_tool }
import ./rules/samples { years }

with test_tabs

test "the chronicle tells of the latest year first, and adds up the lanes" {
  tab = launch(orders: years(3))
  tab.click("Chronicle")
  use_tool(tab, "Take down", "A7 B4")
  use_tool(tab, "Orchard", "A2")
  use_tool(tab, "Lane", "A1 B1")
  expect text_of(tab, ".annal h2") == "Year 3 | Year 1 | Year 0"
  latest = tab.texts(css(".annal:first-of-type p"))
  expect latest[0].ends_with(" was born to Cleo & Tariq.")
  expect latest[1..] == [
    "The launch gantry at A7 was taken down.",
    "Apricot Orchard was planted.",
    "1 stretch of lane was taken up.",
    "2 stretches of lane were laid.",
  ]
  expect tab.is_visible("Marigold Cottage took in Cleo & Tariq’s family.")
}

test "earlier years come when they're asked for" {
  tab = launch(orders: years(40))
  tab.click("Chronicle")
  expect not tab.is_visible("Cleo & Tariq paired off.")
  tab.click("Earlier years")
  expect tab.is_visible("Cleo & Tariq paired off.") and not tab.is_visible("Earlier years")
}
