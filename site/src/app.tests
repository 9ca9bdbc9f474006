import test_tabs { css, open_tab, wait }

with test_tabs

test "there's green land underfoot and overhead, and night outside the hull" {
  tab = open_tab("/")
  wait(100ms)
  box = tab.bounding_box(css("canvas"))
  for share in [0.07, 0.9] {
    field = tab.color_at(css("canvas"), box.width / 2.0, box.height * share)
    expect field.g > 130 and field.g > field.b + 30
  }

  space = tab.color_at(css("canvas"), 20.0, 20.0)
  expect space.b > space.g and space.g < 50
}
