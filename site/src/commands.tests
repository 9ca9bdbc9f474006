// The keyboard's shortcuts.
import test_tabs

import ./playing { caption_at, launch, point_at, redraw, spare, text_of, use_tool }

with test_tabs

test "the whole game can be played by its keys" {
  tab = launch()
  for key in ["6", "up", "up", "up", "up", "enter"] { tab.press(key) }
  expect spare(tab) == "1 of 240"
  tab.press("control+z")
  expect spare(tab) == "0 of 240"
  for key in ["escape", "n", "u"] { tab.press(key) }
  expect tab.attribute("Look", "aria-pressed") == "true"
  expect text_of(tab, "#year") == "1 of 200" and tab.is_visible("Roll up")
}

const keys_and_buttons: List<(Text, Text)> = [
  ("control+z", "Undo"),
  ("1", "Look"),
  ("2", "Home"),
  ("3", "School"),
  ("4", "Orchard"),
  ("5", "Lane"),
  ("6", "Take down"),
  ("7", "Move"),
  ("+", "Zoom in"),
  ("-", "Zoom out"),
  ("u", "Unroll"),
  ("n", "Next year"),
  ("p", "Play"),
]

// What the page says after each step, including which plot is at one point of the picture.
fn screens_after_each_step(is_by_keys: Bool) -> List<Text> {
  tab = launch()
  use_tool(tab, "Take down", "D2")
  var screens = List<Text>()
  for (key, button) in keys_and_buttons {
    if is_by_keys { tab.press(key) } else { tab.click(button) }
    redraw()
    point_at(tab, "F1")
    screens.push(tab.screen())
  }

  tab.close()
  screens
}

test "each key in the help does just what its button does" {
  set_time_limit(120s)
  (by_keys, by_buttons) = (screens_after_each_step(true), screens_after_each_step(false))
  for i, (key, _) in keys_and_buttons {
    expect (key, by_keys[i]) == (key, by_buttons[i])
    expect i == 0 or by_keys[i] != by_keys[i - 1]
  }
}

test "the + key zooms in, where it's typed with Shift" {
  tab = launch()
  tab.press("shift++")
  redraw()
  expect caption_at(tab, "F1") == "E3 · Open field"
}
