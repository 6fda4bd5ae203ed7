// Making a stroke on a person's grid, with a pointer or with the keys.
import browser
import page
import ./brush { Area }
import ./clock
import ./dates { Cell, Days }
import ./double_clicks
import ./grid { time_under }
import ./grip { Grip }

// A stroke that's made with the keys has no grip.
pub data Stroke { area: Area, grip: Grip? }

// The stroke that's under way, and the cursor. The pointer and the keys share these, so either can
// take over from the other. Nothing changes until a stroke is finished, so it's safe to drop one.
pub helper sketch(days_needed: Days, on.finish: Area) {
  pub var stroke: Stroke? = none
  pub live days = @stroke?.grip?.days else days_needed

  var left_at: Cell = grid.first_cursor
  pub live cursor = @days.nearest(@left_at)

  pub fn hold(area: Area, with_grip: Grip? = none) { @stroke = Stroke { area, grip: with_grip } }

  pub fn drop() { @stroke = none }

  pub fn finish() {
    if @stroke.take() is some(held) { on.finish(held.area) }
  }

  pub fn move_cursor(to: Cell) { @left_at = to }
}

// Follows a pointer on the grid that has the class "canvas". A press goes through the five steps in
// the order that they're written.
pub helper by_pointer(drawing: sketch) {
  // 1. The pointer goes down, and the stroke grips the grid before anything can move it.
  pub fn begin(event: PointerEvent) {
    if event.button != 0 { return }
    time = time_under(event, drawing.days)
    drawing.hold(Area { from: time, to: time }, with_grip: Grip(event, drawing.days))

    // A finger or a pen doesn't wait for step 2, since a stray tap never gets here.
    if event.touch or event.pen {
      bring_cursor()
      finish_typing()
    }
  }

  // 2. A mouse's press isn't known to be meant for the grid until its mousedown. If it is, the
  // browser then gives the grid the focus, which finishes any typing.
  pub fn confirm_or_drop(event: PointerEvent) {
    if event.button != 0 { return }
    if double_clicks.is_stray { drawing.drop() } else { bring_cursor() }
  }

  // 3. If the grid has just got the focus, the typing that this finished may have made it jump.
  pub fn allow_for_jump() {
    await next_draw()
    if drawing.stroke is some(held)
        and held.grip is some(before)
        and page.rect(".canvas") is some(now) {
      drawing.hold(held.area, with_grip: before.after_jump_to(now))
    }
  }

  // 4. The pointer moves.
  pub fn extend(event: PointerEvent) {
    if drawing.stroke is some(held) and held.grip is some(own) and own.pointer == event.id {
      drawing.hold(Area { from: held.area.from, to: own.time_at(event) }, with_grip: own)
    }
  }

  // 5. The pointer is let go.
  pub fn let_go(event: PointerEvent) {
    if drawing.stroke?.grip?.pointer == event.id { drawing.finish() }
  }

  fn bring_cursor() {
    drawing.move_cursor(clock.half_hour_start(drawing.stroke?.area.from else return))
  }
}

// Typing has to be finished before a stroke, and a finger would only take the focus afterward.
fn finish_typing() {
  if page.exists("input:focus") { document.element("div.canvas").focus(prevent_scroll: true) }
}

// The arrows move the cursor, and stretch a stroke if Shift is held. Space or Enter finishes the
// stroke, or makes one at the cursor, and Escape drops it.
pub helper by_keys(drawing: sketch) {
  pub fn press(event: KeyEvent) {
    cursor = drawing.cursor
    if grid.moved(cursor, event.key, drawing.days) is some(to) {
      from = drawing.stroke?.area.from else cursor
      if event.shift { drawing.hold(Area { from, to }) } else { drawing.drop() }
      drawing.move_cursor(to)
    } else if event.key is " " | "Enter" {
      if drawing.stroke is none { drawing.hold(Area { from: cursor, to: cursor }) }
      drawing.finish()
    } else if event.key == "Escape" {
      drawing.drop()
    } else {
      return
    }

    event.prevent_default()
  }
}
