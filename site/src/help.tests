import test_tabs { wait }

import ./playing { launch, spare, text_of, use_tool }

with test_tabs

test "a newcomer who follows the advice houses the first couple" {
  tab = launch()
  expect text_of(tab, "#next-step").contains("Choose Take down")
  use_tool(tab, "Take down", "V8")
  expect text_of(tab, "#next-step").contains("choose Home")
  use_tool(tab, "Home", "B5")
  expect text_of(tab, "#next-step").contains("Press Play")
  tab.click("Play")
  wait(2500ms)
  expect text_of(tab, "#next-step") == "" and text_of(tab, "#waiting") == ""
}

test "once the first couple has moved in, the welcome neither calls them suited nor advises them" {
  set_time_limit(120s)
  tab = launch()
  tab.click("Move in now, Cleo & Tariq")
  expect text_of(tab, "#next-step").starts_with("Everyone has a home. Press Play")
  use_tool(tab, "Take down", "V2")
  tab.click("Take it down")
  expect text_of(tab, "#next-step") == "Now choose Home, and build for those who have lost theirs."
}

test "the help stops the clock, and keeps the shortcuts from acting behind it" {
  tab = launch()
  tab.press("p")
  expect tab.is_visible("Pause")
  tab.press("?")
  tab.press("n")
  tab.click("Close")
  expect tab.is_visible("Play") and text_of(tab, "#year") == "0 of 200"
}

test "the help explains moving, its key, and that advice looks ahead" {
  tab = launch()
  tab.press("?")
  help = text_of(tab, ".help")
  for words in [
    "won’t move for 6 years after moving",
    "a lost home for 6 years, and one that they moved from for 2.",
    "Advice for a waiting family looks a year ahead",
    "Move in now, on a waiting family’s card, puts them in the home that it names at once.",
    "Any families ahead of them move in first",
    "Move 7",
  ] {
    expect help.contains(words)
  }
}

test "the advice agrees with the spare beams, all the way up to a home's worth" {
  set_time_limit(120s)
  tab = launch()
  expect text_of(tab, "#next-step").starts_with("Every beam is in use. Choose Take down")
  for i, lane in ["L4", "M4", "N4", "O4", "P4"] {
    use_tool(tab, "Take down", lane)
    expect text_of(tab, "#next-step")
      .starts_with("A home takes 6 beams, and you have {i + 1}. Choose Take down")
  }

  use_tool(tab, "Take down", "F4")
  expect text_of(tab, "#next-step").starts_with("Now choose Home")
}

test "the first couple are housed in a home that's made of the gantry, and it says so" {
  set_time_limit(120s)
  tab = launch(seed: 7)
  use_tool(tab, "Take down", "A7")
  use_tool(tab, "Home", "W3")
  expect text_of(tab, ".seeker h3, .seeker p")
    == "Priya & Arlo | Next year they’ll take Pepper House, at W3."
  expect text_of(tab, ".seeker li") == "8 min to Priya’s parents | 18 min to Arlo’s parents"
  expect text_of(tab, "#next-step").starts_with("That will suit them.")

  tab.click("Next year")
  use_tool(tab, "Look", "W3")
  expect text_of(tab, ".story")
    == "I was raised in year 0. All six of my beams came from the launch gantry at A7."
      + " I’ve been home to Priya & Arlo."
  expect text_of(tab, ".timeline h3") == "Beams 79, 80, 81, 82, 83 and 84"
  expect spare(tab) == "12 of 240"
}

test "the welcome still calls them the new couple after they've lost a home" {
  set_time_limit(120s)
  tab = launch()
  tab.click("Move in now, Cleo & Tariq")
  use_tool(tab, "Take down", "M1")
  tab.click("Take it down")
  expect text_of(tab, ".seeker header small") == "Lost their home in year 0"
  expect text_of(tab, "#next-step")
    == "Now choose Home, and build on a numbered plot between the new couple’s parents."
}
