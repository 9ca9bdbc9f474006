// Steps that the page tests share.
import json
import test_tabs { BrowserTab, css, open_blank_tab, wait }

import ./rules/logbook { Logbook }
import ./rules/ring
import ./rules/samples { plot }
import ./rules/voyage { Order }
import ./scene/camera { Camera, Lens, Point }

pub const land = "The village. The arrow keys move from plot to plot, and Enter uses the tool."

// The colors of a walk or a site that's near enough, of one that's too far, and of a lane.
pub const green = "#17683a"
pub const red = "#c92f22"
pub const paving = "#efdfb4"

pub fn save_of(orders: List<Order>, seed: u32 = 1) -> Text { json.encode(Logbook { seed, orders }) }

// Opens the page on a voyage, after these orders.
pub fn launch(orders: List<Order> = [], seed: u32 = 1) -> BrowserTab {
  open_saved(save_of(orders, seed: seed))
}

// The page's animations are off, so that the picture holds still.
pub fn open_saved(saved: Str) -> BrowserTab {
  tab = open_blank_tab()
  tab.store(:local, "voyage", saved)
  tab.set_reduced_motion(true)
  tab.set_frame_rate(5)
  tab.visit("/")
  redraw()
  tab
}

pub fn saved_in(tab: BrowserTab) -> Text { tab.stored(:local, "voyage") else "" }

// The page hears this as it would hear another tab's play.
pub fn save_from_another_tab(tab: BrowserTab, saved: Str) { tab.store(:local, "voyage", saved) }

pub fn redraw() { wait(600ms) }

// The page's own lens, if the ship has been turned and unrolled this far.
pub fn lens_of(tab: BrowserTab, turn: F64 = 0.0, flatness: F64 = 0.0) -> Lens {
  box = tab.bounding_box(land)

  // The page measures its canvas in whole pixels.
  Lens(Camera { width: box.width.round(), height: box.height.round(), turn, flatness })
}

// How far the ship has turned once this plot is underfoot, as the best is after Find a site.
pub fn turn_to(address: Str) -> F64 { F64(ring.column_of(plot(address))) }

// Where the middle of a plot is on the canvas.
pub fn place_of(tab: BrowserTab, address: Str, turn: F64 = 0.0, flatness: F64 = 0.0) -> Point {
  lens_of(tab, turn: turn, flatness: flatness).frame_of(plot(address)).at(0.0, 0.0, 0.0)
}

pub fn point_at(tab: BrowserTab, address: Str, turn: F64 = 0.0, flatness: F64 = 0.0) {
  place = place_of(tab, address, turn: turn, flatness: flatness)
  tab.point_at(land, place.x, place.y)
}

pub fn click_at(tab: BrowserTab, at: Point) {
  tab.point_at(land, at.x, at.y)
  tab.pointer_down()
  tab.pointer_up()
}

pub fn tap_at(tab: BrowserTab, at: Point) {
  tab.finger_down(land, at.x, at.y)
  tab.finger_up()
}

pub fn click_plot(tab: BrowserTab, address: Str, turn: F64 = 0.0, flatness: F64 = 0.0) {
  click_at(tab, place_of(tab, address, turn: turn, flatness: flatness))
}

pub fn tap_plot(tab: BrowserTab, address: Str, turn: F64 = 0.0, flatness: F64 = 0.0) {
  tap_at(tab, place_of(tab, address, turn: turn, flatness: flatness))
}

pub fn text_of(tab: BrowserTab, selector: Str) -> Text { tab.texts(css(selector)).join(" | ") }

pub fn use_tool(tab: BrowserTab, tool: Str, addresses: Str) {
  tab.click(tool)
  for address in addresses.words() { click_plot(tab, address) }
}

pub fn spare(tab: BrowserTab) -> Text { text_of(tab, "#spare") }

// Such as "Saul & Hal V2".
pub fn homes_listed(tab: BrowserTab) -> List<Text> { tab.texts(css(".household button")) }

pub fn wishes_at(tab: BrowserTab, address: Str) -> List<Text> {
  use_tool(tab, "Look", address)
  tab.texts(css("#residents li"))
}

pub fn last_notice(tab: BrowserTab) -> Text {
  tab.texts(css(".toast")).first()?.strip_suffix(" ×") else ""
}

pub fn caption_at(tab: BrowserTab, address: Str) -> Text {
  point_at(tab, address)
  text_of(tab, ".caption")
}

// The color on the canvas at a point that's measured from the middle of a plot.
pub fn color_over(
  tab: BrowserTab,
  address: Str,
  across: F64 = 0.0,
  up: F64 = 0.0,
  back: F64 = 0.0,
) -> Text {
  redraw()
  point = lens_of(tab).frame_of(plot(address)).at(across, up, back)
  color_at(tab, point.x, point.y)
}

pub fn color_at(tab: BrowserTab, x: F64, y: F64) -> Text {
  color = tab.color_at(land, x, y)
  "#{color.r.hex(2)}{color.g.hex(2)}{color.b.hex(2)}"
}

// A point of the window, as a point of the canvas.
pub fn on_land(tab: BrowserTab, x: F64, y: F64) -> Point {
  box = tab.bounding_box(land)
  Point { x: x - box.x, y: y - box.y }
}

pub fn unroll(tab: BrowserTab) {
  tab.click("Unroll")
  redraw()
}
