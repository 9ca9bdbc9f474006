// Steps that the page tests share.
import json
import test_tabs { BrowserTab, css, open_blank_tab, wait }

import ./rules/logbook { Logbook }
import ./rules/samples { plot }
import ./rules/voyage { Order }
import ./scene/camera { Camera, Lens, Point }

pub const land = "The village. The arrow keys move from plot to plot, and Enter uses the tool."

// Opens the page on the first ship's voyage, after these orders.
pub fn launch(orders: List<Order> = []) -> BrowserTab {
  open_saved(json.encode(Logbook { seed: 1, orders }))
}

// The page's animations are off, so that the picture holds still.
pub fn open_saved(saved: Str) -> BrowserTab {
  tab = open_blank_tab()
  tab.store(:local, "voyage", saved)
  tab.set_reduced_motion(true)
  tab.set_frame_rate(5)
  tab.visit("/")
  redraw()
  tab
}

pub fn redraw() { wait(600ms) }

// Where a plot is on the canvas, if the ship has been turned and unrolled this far.
pub fn place_of(tab: BrowserTab, address: Str, turn: F64 = 0.0, flatness: F64 = 0.0) -> Point {
  box = tab.bounding_box(land)
  lens = Lens(Camera { width: box.width, height: box.height, turn, flatness })
  lens.frame_of(plot(address)).at(0.0, 0.0, 0.0)
}

pub fn point_at(tab: BrowserTab, address: Str, turn: F64 = 0.0, flatness: F64 = 0.0) {
  place = place_of(tab, address, turn: turn, flatness: flatness)
  tab.point_at(land, place.x, place.y)
}

pub fn click_plot(tab: BrowserTab, address: Str, turn: F64 = 0.0) {
  point_at(tab, address, turn: turn)
  tab.pointer_down()
  tab.pointer_up()
}

pub fn text_of(tab: BrowserTab, selector: Str) -> Text { tab.texts(css(selector)).join(" | ") }

pub fn use_tool(tab: BrowserTab, tool: Str, addresses: Str) {
  tab.click(tool)
  for address in addresses.words() { click_plot(tab, address) }
}

pub fn spare(tab: BrowserTab) -> Text { text_of(tab, "#spare") }

// Such as "Saul & Hal V2".
pub fn homes_listed(tab: BrowserTab) -> List<Text> { tab.texts(css(".household button")) }

pub fn wishes_at(tab: BrowserTab, address: Str) -> List<Text> {
  use_tool(tab, "Look", address)
  tab.texts(css("#residents li"))
}

pub fn last_notice(tab: BrowserTab) -> Text {
  tab.texts(css(".toast")).first()?.strip_suffix(" ×") else ""
}

pub fn caption_at(tab: BrowserTab, address: Str) -> Text {
  point_at(tab, address)
  text_of(tab, ".caption")
}

// The color on the canvas at a point that's measured from the middle of a plot.
pub fn color_over(tab: BrowserTab, address: Str, across: F64, up: F64, back: F64) -> Text {
  redraw()
  box = tab.bounding_box(land)
  frame = Lens(Camera { width: box.width, height: box.height }).frame_of(plot(address))
  point = frame.at(across, up, back)
  color_at(tab, point.x, point.y)
}

pub fn color_at(tab: BrowserTab, x: F64, y: F64) -> Text {
  color = tab.color_at(land, x, y)
  "#{color.r.hex(2)}{color.g.hex(2)}{color.b.hex(2)}"
}

// A point of the window, as a point of the canvas.
pub fn on_land(tab: BrowserTab, x: F64, y: F64) -> Point {
  box = tab.bounding_box(land)
  Point { x: x - box.x, y: y - box.y }
}

pub fn click_at(tab: BrowserTab, at: Point) {
  tab.point_at(land, at.x, at.y)
  tab.pointer_down()
  tab.pointer_up()
}

pub fn tap_at(tab: BrowserTab, at: Point) {
  tab.finger_down(land, at.x, at.y)
  tab.finger_up()
}

pub fn unroll(tab: BrowserTab) {
  tab.click("Unroll")
  redraw()
}
