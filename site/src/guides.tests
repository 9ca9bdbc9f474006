// These read back the numbers that are drawn on the canvas, and the plots that they're drawn at.
import test_tabs { BrowserTab }

import ./playing {
  click_plot, green, homes_listed, launch, lens_of, point_at, red, text_of, turn_to, use_tool,
}
import ./reading {
  Label, UnseenLettering, by_address, green_and_red_sites, ground_of, labels, signs_over,
  site_numbers,
}
import ./rules/outlook
import ./rules/plain { plain_combined_walk }
import ./rules/samples { homes_on, plot, replayed, salvaging_in, taking_down }
import ./rules/voyage { Order }
import ./scene/paint { Lettering }

with test_tabs, Lettering = UnseenLettering {}

// A route's time is written in front of the place where it ends.
fn route_times(tab: BrowserTab) -> List<Text> {
  lens = lens_of(tab)
  times = labels().filter(label => label.text.ends_with(" min"))
  by_address(times, it => lens.frame_of(it).at(0.0, 0.0, -0.55))
}

// On the first ship, Cleo's parents live at V2 and Tariq's at C6. The lanes between them take 22
// minutes, across the seam.

test "each site is numbered with its walk to both sets of parents" {
  set_time_limit(120s)
  tab = launch()
  expect site_numbers(tab).is_empty()
  tab.click("Home")
  expect site_numbers(tab)
    == ["A3 30", "B3 30", "B5 26", "C3 30", "D5 30", "U3 30", "V5 30", "W2 30", "W3 26", "X3 30"]

  // The map also has the rows' numbers, down its edge.
  on_the_cylinder = site_numbers(tab)
  tab.click("Unroll")
  expect site_numbers(tab, flatness: 1.0)
    == on_the_cylinder + List.filled_by(8, row => "nowhere {row + 1}")
}

test "pointing at a site shows the minutes to each partner's parents" {
  set_time_limit(120s)
  tab = launch()
  tab.click("Home")
  point_at(tab, "A3")
  expect route_times(tab) == ["C6 14 min", "V2 16 min"]

  use_tool(tab, "Take down", "X4")
  tab.click("Home")
  point_at(tab, "A3")
  expect route_times(tab) == ["C6 14 min", "V2 20 min"]
}

test "the arrow keys show a site's minutes to each partner's parents too" {
  set_time_limit(120s)
  tab = launch()
  for key in ["2", "up", "up", "up"] { tab.press(key) }
  expect route_times(tab) == ["C6 14 min", "V2 16 min"]
}

test "a place shows the minutes of each walk that starts or ends there" {
  set_time_limit(120s)
  tab = launch()
  expect route_times(tab).is_empty()
  click_plot(tab, "W5")
  expect route_times(tab) == ["A5 12 min", "T3 14 min", "V2 12 min"]
  click_plot(tab, "A5")
  expect route_times(tab) == ["C6 14 min", "V2 16 min", "W5 12 min"]
}

test "what's idle is marked with the beams that it would give" {
  set_time_limit(120s)
  tab = launch()
  tab.click("Take down")
  expect signs_over(tab, text => text.starts_with("+"))
    == ["A7 +18", "D2 +12", "D8 +9", "G1 +12", "J8 +9", "M7 +18", "P8 +9", "T7 +12", "V8 +9"]
}

test "later on, each waiting family's numbers agree with a plain path finder" {
  set_time_limit(120s)
  orders = taking_down("X4") + salvaging_in(12)
  var village = copy replayed(orders).village
  tab = launch(orders: orders)
  expect village.waiting().size >= 3
  for family in copy village.waiting()[..3] {
    tab.click("Find a site for {village.census.household_name(family)}")
    best = outlook.best_sites(village, family, 10).map(site => site.plot)
    turn = F64(ring.column_of(best[0]))
    expect site_numbers(tab, turn: turn)
      == best.map(it => "{ring.address(it)} {plain_combined_walk(village, family, it)}").sorted()

    // Until they have a home to go to, they'd take any that was built for the next family.
    click_plot(tab, ring.address(best[0]), turn: turn)
    _ = village.raise(:home, best[0])
  }
}

test "parents who have lost their home are visited at the one that they'll take" {
  set_time_limit(120s)
  tab = launch(orders: taking_down("V2"))
  tab.click("Home")
  point_at(tab, "G3")
  expect route_times(tab) == ["C6 18 min", "M1 32 min"]
}

// Basil & Isak pair off in year 4. The elder of Isak's parents is 63 in year 8, and 64 in year 9.

test "a parent who will only be 64 next year is near enough at 28 minutes" {
  set_time_limit(120s)
  tab = launch(orders: salvaging_in(8))
  tab.click("Home")
  expect green_and_red_sites(tab)
    == ("A3 42, B3 42, C3 42, D3 42, E3 42, F3 42, G3 42, M3 42, N3 42, O3 42", "")
}

test "a site is green only within 14 minutes of a parent who will be 65 next year" {
  set_time_limit(120s)
  tab = launch(orders: salvaging_in(9))
  tab.click("Home")
  expect green_and_red_sites(tab)
    == ("T5 42, X3 42, X5 42", "A3 42, I2 42, K3 38, U2 42, U3 38, W2 42, W3 38")

  click_plot(tab, "X3")
  tab.click("Next year")
  use_tool(tab, "Look", "X3")
  expect text_of(tab, "#residents p").starts_with("Basil ")
  expect text_of(tab, "#residents li:not(.unmet)")
    .starts_with("28 min to Basil’s parents | 14 min to Isak’s parents")
}

test "the previewed walk to a parent who is 64 is red if it's over 14 minutes" {
  set_time_limit(120s)
  (year, to_isaks) = each((8, green), (9, red))
  tab = launch(orders: salvaging_in(year))
  tab.click("Home")
  point_at(tab, "C3")
  times = labels().filter(label => label.text.ends_with(" min"))
  expect times.map(it => (it.text, ground_of(tab, it))) == [("22 min", green), ("20 min", to_isaks)]
}

test "a plot that a family would pass over for a vacant home has no number" {
  set_time_limit(120s)
  tab = launch(orders: salvaging_in(9) + homes_on("C3"))
  tab.click("Find a site for Basil & Isak")

  // X3 is near enough, but it ties with C3, and they'd take the older home.
  expect green_and_red_sites(tab, turn: turn_to("K3")) == ("", "K3 38, U3 38, W3 38")
}

test "a plot that a family ahead would take has no number" {
  set_time_limit(120s)
  tab = launch(orders: salvaging_in(5) + homes_on("C3"))
  tab.click("Find a site for Otto & Sol")

  // Basil & Isak would rather have U3 or W3 than C3.
  turn = turn_to("R3")
  expect green_and_red_sites(tab, turn: turn)
    == ("R3 38", "A3 42, B3 42, B5 38, D5 42, P3 38, Q1 42, R2 42, S3 42, X3 42")

  click_plot(tab, "R3", turn: turn)
  tab.click("Next year")
  expect ["Otto & Sol R3", "Basil & Isak C3"].all(home => homes_listed(tab).has(home))
}

// No font makes a character narrower than this, on average, or a label shorter.
fn surely_overlap(a: Label, b: Label) -> Bool {
  (a.at.x - b.at.x).abs() < 2.7 * F64(a.text.char_count() + b.text.char_count())
    and (a.at.y - b.at.y).abs() < 17.0
}

test "the parents' signs cover neither a site's number nor each other, on any screen" {
  set_time_limit(300s)
  orders: List<Order> = each(
    [:take_down(plot("V3")), :take_down(plot("C5"))],
    [:take_down(plot("V2")), :raise(:home, plot("D6"))],
  )
  tab = launch(orders: orders)
  tab.click("Home")
  for button in ["Unroll", "Roll up"] {
    tab.click(button)
    for (width, height) in [(1280, 800), (390, 800)] {
      tab.resize(width, height)
      found = labels()
      signs = found.filter(label => label.text.ends_with("parents"))
      numbers = found.filter(label => label.text.parse_digits(10) is not none)
      expect signs.size == 2 and numbers.size >= 10 and not surely_overlap(signs[0], signs[1])
      expect signs.all(sign => not numbers.any(number => surely_overlap(sign, number)))
    }
  }
}
