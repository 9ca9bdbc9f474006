// Reads back what's written on the canvas, for tests that provide `UnseenLettering`.
import test_tabs { BrowserTab }

import ./playing { color_at, green, lens_of, red, redraw }
import ./rules/ring { Plot }
import ./scene/camera { Point }
import ./scene/paint { Lettering, Pen }
import ./scene/signs { Bubble }

pub data UnseenLettering {}

pub UnseenLettering is Lettering {
  fn write(self, _pen: Pen, _text: Str, _at: Point) {}
}

pub data Label { text: Text, at: Point }

// What's written in the frames that follow, each label once.
pub fn labels() -> List<Label> {
  redraw()
  earlier = Lettering.write.calls.size
  redraw()
  var found = List<Label>()
  for call in Lettering.write.calls[earlier..] {
    label = Label { text: call.args.text, at: call.args.at }
    if not found.has(label) { found.push(label) }
  }

  found
}

// Gives some labels as "A3 30", in order of address. `spot` is where a plot's label belongs.
pub fn by_address(found: [Label], spot: fn(Plot) -> Point) -> List<Text> {
  plots = List.filled_by(ring.plot_count, it => Plot(it))
  lines = found.map(label => {
    owner = plots.first_where(it => spot(it).distance_to(label.at) < 1.0)
    "{owner.map(ring.address) else "nowhere"} {label.text}"
  })

  lines.sorted()
}

pub fn site_numbers(tab: BrowserTab, turn: F64 = 0.0, flatness: F64 = 0.0) -> List<Text> {
  lens = lens_of(tab, turn: turn, flatness: flatness)
  numbers = labels().filter(label => label.text.parse_digits(10) is not none)
  by_address(numbers, it => lens.frame_of(it).at(0.0, 0.0, 0.0))
}

// The words themselves aren't painted in these tests, so this is the color that's behind them.
pub fn ground_of(tab: BrowserTab, label: Label) -> Text { color_at(tab, label.at.x, label.at.y) }

pub fn green_and_red_sites(tab: BrowserTab, turn: F64 = 0.0) -> (Text, Text) {
  lens = lens_of(tab, turn: turn)
  numbers = labels().filter(label => label.text.parse_digits(10) is not none)
  lists = [green, red].map(color => {
    found = numbers.filter(label => ground_of(tab, label) == color)
    by_address(found, it => lens.frame_of(it).at(0.0, 0.0, 0.0))
  })

  expect lists[0].size + lists[1].size == numbers.size
  (lists[0].join(", "), lists[1].join(", "))
}

pub fn parents_signs() -> List<Text> {
  labels().map(label => label.text).filter(text => text.ends_with("parents"))
}

// The signs over the buildings, of those with a wanted text.
pub fn signs_over(tab: BrowserTab, is_wanted: fn(Str) -> Bool, flatness: F64 = 0.0) -> List<Text> {
  lens = lens_of(tab, flatness: flatness)
  found = labels().filter(label => is_wanted(label.text))
  by_address(found, it => Bubble { plot: it, text: "" }.center(lens))
}
