// A dialog is gone after the first half of a double click or tap, which leaves the second half to
// whatever lay behind it. So the place that was pressed is covered for a moment.
import browser

const double_click_time = 500ms

// What floats over the page, and goes away when it's pressed.
const fleeting_buttons = "dialog button, .toast button, .let-go"

// In pixels, from the window's top left corner.
data Area { left: F64, top: F64, width: F64 = 0.0, height: F64 = 0.0 }

var covered: Area? = none

action cover(area: Area) {
  restart if running

  @covered = area
  await sleep(double_click_time)
  @covered = none
}

fn hear(click: browser.PointerEvent) {
  is_by_a_key = click.detail == 0
  if is_by_a_key { return }
  target = click.target?.as<Element>() else return
  if target.closest(fleeting_buttons) is some(button) {
    box = button.get_bounding_client_rect()
    cover(Area { left: box.left, top: box.top, width: box.width, height: box.height })
  } else if target.matches("dialog") {
    // A click outside a dialog is sent to the dialog itself, and may close it.
    cover(Area { left: click.client_x, top: click.client_y })
  }
}

pub view Shield() {
  task listen { document.on_click(click => hear(click), capture: true) }

  if @covered is some(area) {
    <div
      class="shield"
      style.left="{area.left}px"
      style.top="{area.top}px"
      style.width="{area.width}px"
      style.height="{area.height}px"
      // This leaves the focus where the dialog put it back.
      on.mousedown={event.prevent_default()}
    ></div>
  }
}
