// The first click of a double click may close a dialog or a list, or scroll the page. The second is
// then a stray, which wasn't meant for what it lands on. Stet only drops a quick one's click, and
// lets it move the focus, while a grid acts before there's any click.
import browser

// The browser only counts a finger's taps once it has lifted, and by then it has brushed or picked.
const double_tap_time = 500ms
const double_tap_pixels = 30.0

data Point { x: F64, y: F64 }

var first_control: browser.Element? = none
var recent_tap: Point? = none

// Whether the latest press is a stray. A mouse's clicks are only counted at mousedown, so its
// pointerdown has got through by then.
pub var is_stray = false

// This draws nothing. For as long as it's there, it stops strays anywhere on the page.
pub view StrayGuard() {
  task stop_strays {
    document.on_pointerdown(event => {
      @is_stray = false
      if event.pointer_type == "mouse" { @recent_tap = none } else { judge_tap(event) }
      if @is_stray { event.stop_propagation() }
    }, capture: true)

    document.on_mousedown(event => {
      if @recent_tap is none { judge_click(event) }

      // This leaves the focus where it is.
      if @is_stray { event.prevent_default() }
    }, capture: true)

    document.on_pointerup(event => if @is_stray { event.stop_propagation() }, capture: true)

    // A click that's made with the keys has no count.
    document.on_click(event => {
      if not @is_stray or event.detail == 0 { return }
      event.prevent_default()
      event.stop_propagation()
    }, capture: true)
  }
}

fn control_at(element: browser.Element?) -> browser.Element? {
  element?.closest("button, input, select, [role=option], .cells, .cells .tag")
}

fn judge_click(event: MouseEvent) {
  control = control_at(event.target_element)
  if event.detail <= 1 { @first_control = control }
  @is_stray = control != @first_control
}

fn judge_tap(event: MouseEvent) {
  control = control_at(event.target_element)
  if @recent_tap is some(first)
      and (event.client_x - first.x).hypot(event.client_y - first.y) < double_tap_pixels {
    // If what was tapped is still there, this is a quick tap on its neighbour.
    has_gone = control_at(document.element_from_point(first.x, first.y)) != @first_control
    @is_stray = has_gone and control != @first_control
  }

  if @is_stray { return }
  @first_control = control
  remember_tap(Point { x: event.client_x, y: event.client_y })
}

action remember_tap(place: Point) {
  restart if running

  @recent_tap = place
  await sleep(double_tap_time)
  @recent_tap = none
}
