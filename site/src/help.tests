import test_tabs { wait }

import ./playing { launch, point_at, redraw, spare, text_of, use_tool }

with test_tabs

test "a newcomer who follows the advice houses the first couple" {
  tab = launch()
  expect text_of(tab, "#next-step").contains("Choose Take down")
  use_tool(tab, "Take down", "V8")
  expect text_of(tab, "#next-step").contains("choose Home")
  use_tool(tab, "Home", "B5")
  expect text_of(tab, "#next-step").contains("Press Play")
  tab.click("Play")
  wait(2500ms)
  expect text_of(tab, "#next-step") == "" and text_of(tab, "#waiting") == ""
}

test "once the first couple has moved in, the welcome neither calls them suited nor advises them" {
  set_time_limit(120s)
  tab = launch()
  tab.click("Move in now, Cleo & Tariq")
  expect text_of(tab, "#next-step").starts_with("Everyone has a home. Press Play")
  use_tool(tab, "Take down", "V2")
  tab.click("Take it down")
  expect text_of(tab, "#next-step") == "Now choose Home, and build for those who have lost theirs."
}

test "the help stops the clock, and keeps the shortcuts from acting behind it" {
  tab = launch()
  tab.press("p")
  expect tab.is_visible("Pause")
  tab.press("?")
  tab.press("n")
  tab.click("Close")
  expect tab.is_visible("Play") and text_of(tab, "#year") == "0 of 200"
}

test "the help explains moving, its key, and that advice looks ahead" {
  tab = launch()
  tab.press("?")
  help = text_of(tab, ".help")
  for words in [
    "won’t move for 6 years after moving",
    "a lost home for 6 years, and one that they moved from for 2.",
    "Advice for a waiting family looks a year ahead",
    "Move in now, on a waiting family’s card, puts them in the home that it names at once.",
    "Any families ahead of them move in first",
    "Move 7",
  ] {
    expect help.contains(words)
  }
}

test "the whole game can be played by its keys" {
  tab = launch()
  for key in ["6", "up", "up", "up", "up", "enter"] { tab.press(key) }
  expect spare(tab) == "1 of 240"
  tab.press("control+z")
  expect spare(tab) == "0 of 240"
  for key in ["escape", "n", "u"] { tab.press(key) }
  expect tab.attribute("Look", "aria-pressed") == "true"
  expect text_of(tab, "#year") == "1 of 200" and tab.is_visible("Roll up")
}

test "the advice agrees with the spare beams, all the way up to a home's worth" {
  set_time_limit(120s)
  tab = launch()
  expect text_of(tab, "#next-step").starts_with("Every beam is in use. Choose Take down")
  for i, lane in ["L4", "M4", "N4", "O4", "P4"] {
    use_tool(tab, "Take down", lane)
    expect text_of(tab, "#next-step")
      .starts_with("A home takes 6 beams, and you have {i + 1}. Choose Take down")
  }

  use_tool(tab, "Take down", "F4")
  expect text_of(tab, "#next-step").starts_with("Now choose Home")
}

const keys_and_buttons: List<(Text, Text)> = [
  ("control+z", "Undo"),
  ("1", "Look"),
  ("2", "Home"),
  ("3", "School"),
  ("4", "Orchard"),
  ("5", "Lane"),
  ("6", "Take down"),
  ("7", "Move"),
  ("+", "Zoom in"),
  ("-", "Zoom out"),
  ("u", "Unroll"),
  ("n", "Next year"),
  ("p", "Play"),
]

// What the page says after each step, including which plot is at one point of the picture.
fn screens_after_each_step(is_by_keys: Bool) -> List<Text> {
  tab = launch()
  use_tool(tab, "Take down", "D2")
  var screens = List<Text>()
  for (key, button) in keys_and_buttons {
    if is_by_keys { tab.press(key) } else { tab.click(button) }
    redraw()
    point_at(tab, "F1")
    screens.push(tab.screen())
  }

  tab.close()
  screens
}

test "each key in the help does just what its button does" {
  set_time_limit(120s)
  (by_keys, by_buttons) = (screens_after_each_step(true), screens_after_each_step(false))
  for i, (key, _) in keys_and_buttons {
    expect (key, by_keys[i]) == (key, by_buttons[i])
    expect i == 0 or by_keys[i] != by_keys[i - 1]
  }
}

test "the first couple are housed in a home that's made of the gantry, and it says so" {
  set_time_limit(120s)
  tab = launch(seed: 7)
  use_tool(tab, "Take down", "A7")
  use_tool(tab, "Home", "W3")
  expect text_of(tab, ".seeker h3, .seeker p")
    == "Priya & Arlo | Next year they’ll take Pepper House, at W3."
  expect text_of(tab, ".seeker li") == "8 min to Priya’s parents | 18 min to Arlo’s parents"
  expect text_of(tab, "#next-step").starts_with("That will suit them.")

  tab.click("Next year")
  use_tool(tab, "Look", "W3")
  expect text_of(tab, ".story")
    == "I was raised in year 0. All six of my beams came from the launch gantry at A7."
      + " I’ve been home to Priya & Arlo."
  expect text_of(tab, ".timeline h3") == "Beams 79, 80, 81, 82, 83 and 84"
  expect spare(tab) == "12 of 240"
}

test "the welcome still calls them the new couple after they've lost a home" {
  set_time_limit(120s)
  tab = launch()
  tab.click("Move in now, Cleo & Tariq")
  use_tool(tab, "Take down", "M1")
  tab.click("Take it down")
  expect text_of(tab, ".seeker header small") == "Lost their home in year 0"
  expect text_of(tab, "#next-step")
    == "Now choose Home, and build on a numbered plot between the new couple’s parents."
}
