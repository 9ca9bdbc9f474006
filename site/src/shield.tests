// Double clicks and taps on buttons that go away when they're pressed.
import test_tabs { BrowserTab, css, wait }

import ./playing { click_plot, launch, point_at, spare, text_of, unroll }

with test_tabs

fn press(tab: BrowserTab, button: Str, is_touch: Bool) {
  if is_touch { tab.tap(button) } else { tab.click(button) }
}

// The second press is on whatever is then where the button was.
fn press_twice(tab: BrowserTab, button: Str, gap: Duration, is_touch: Bool = false) {
  box = tab.bounding_box(button)
  press(tab, button, is_touch)
  wait(gap)
  if is_touch {
    tab.finger_down(css("html"), box.x + box.width / 2.0, box.y + box.height / 2.0)
    tab.finger_up()
  } else {
    tab.pointer_down()
    tab.pointer_up()
  }
}

fn wrecking_on_the_map(width: Int = 1280, height: Int = 800) -> BrowserTab {
  tab = launch()
  tab.resize(width, height)
  unroll(tab)
  tab.click("Take down")
  tab
}

fn ask_about_v2(tab: BrowserTab) {
  click_plot(tab, "V2", flatness: 1.0)
  wait(1s)
}

fn is_untouched(tab: BrowserTab) -> Bool {
  spare(tab) == "0 of 240" and tab.is_disabled("Undo") and text_of(tab, "dialog, .toast") == ""
}

test "a double click on Cancel takes nothing down, and one on Take it down just the house" {
  set_time_limit(120s)
  gap = each(60ms, 300ms)
  tab = wrecking_on_the_map()
  ask_about_v2(tab)
  press_twice(tab, "Cancel", gap)
  expect is_untouched(tab)

  tab.click("New voyage")
  wait(1s)
  press_twice(tab, "Cancel", gap)
  expect is_untouched(tab)

  ask_about_v2(tab)
  press_twice(tab, "Take it down", gap)
  expect spare(tab) == "6 of 240"
}

test "a double tap on Cancel takes nothing down, on a phone that's on its side" {
  set_time_limit(120s)
  tab = wrecking_on_the_map(width: 844, height: 390)
  ask_about_v2(tab)
  press_twice(tab, "Cancel", each(60ms, 300ms), is_touch: true)
  expect is_untouched(tab)
}

test "a click elsewhere works at once, and one in the same place a second later" {
  set_time_limit(120s)
  tab = wrecking_on_the_map()
  ask_about_v2(tab)
  tab.click("Cancel")
  click_plot(tab, "C4", flatness: 1.0)
  expect spare(tab) == "1 of 240"

  ask_about_v2(tab)
  press_twice(tab, "Cancel", 1s)
  expect spare(tab) == "2 of 240"
}

// Presses each button that goes away, with a tool in hand that would act on whatever is behind it.
// Returns how things stand after each.
fn press_every_button(width: Int, height: Int, is_double: Bool) -> List<Text> {
  tab = wrecking_on_the_map(width: width, height: height)
  tab.click("Next year")
  var outcomes = List<Text>()
  for (opener, button) in [
    ("V2", "Cancel"),
    ("New voyage", "Cancel"),
    ("How to play", "Close"),
    ("offer", "Cancel"),
    ("offer", "Move them"),
    ("Move", "Let go"),
    ("notice", css(".toast button")),
    ("V2", "Take it down"),
    ("New voyage", "Begin again"),
  ] {
    bring_up(tab, opener)
    wait(1s)
    is_touch = width < 1280
    if is_double {
      press_twice(tab, button, 200ms, is_touch: is_touch)
    } else {
      press(tab, button, is_touch)
    }

    wait(1s)
    shown = text_of(tab, "dialog, .toast, .bridge, [aria-selected=true], [aria-pressed=true]")
    outcomes.push("{button}: {shown} {tab.count(css(".let-go"))}")
  }

  tab.close()
  outcomes
}

fn bring_up(tab: BrowserTab, opener: Str) {
  match opener {
    "V2" => ask_about_v2(tab)
    "offer" => {
      if tab.count(css(".offer")) == 0 { tab.click("Find a move for Cleo & Tariq") }
      tab.click(css("[aria-expanded] + .offer"))
    }
    "Move" => {
      tab.click("Move")
      click_plot(tab, "V2", flatness: 1.0)
    }
    "notice" => {
      tab.click("Take down")
      click_plot(tab, "B1", flatness: 1.0)
    }
    else => tab.click(opener)
  }
}

test "pressing any button twice as it goes away does just what pressing it once does" {
  set_time_limit(180s)
  (width, height) = each((1280, 800), (844, 390), (360, 640))
  expect press_every_button(width, height, true) == press_every_button(width, height, false)
}

test "a double click outside the help only closes it" {
  tab = wrecking_on_the_map()
  point_at(tab, "S4", flatness: 1.0)
  tab.press("?")
  for _ in 0..2 {
    tab.pointer_down()
    tab.pointer_up()
    wait(200ms)
  }

  expect is_untouched(tab)
}
