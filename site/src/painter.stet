// The brushes, and the grid that they mark one person's week on.
import browser
import page { Rect }
import ./blocks
import ./brush { Area }
import ./clock
import ./dates { Cell, Days }
import ./double_clicks
import ./grid { Placed, WeekGrid, time_under }
import ./grid_clock { GridClock }
import ./markers { Markers }
import ./person { Mark, Person }
import ./state
import ./wall_clock { WallClock }

// These two carry over from one person to the next.
var mark = Mark.free
var is_on_own_clock = true

pub fn choose_brush(chosen: Mark) { @mark = chosen }

fn fill(area: Area, with_mark: Mark) {
  state.change_person(it => it = brush.painted_on_own_clock(it, area, with_mark))
}

pub view Painter(guest: Person, own: WallClock) {
  live on_clock = if @is_on_own_clock {
    grid_clock.their_own(own)
  } else {
    grid_clock.viewing(own, state.offset)
  }

  <div class="tools">
    <Brushes/>
    <button class="ghost end" on.click={fill(brush.weekdays(9, 17), :free)}>
      "Free weekdays 9–17"
    </button>
    <button class="ghost" on.click={fill(brush.whole_week, :busy)}>"Clear"</button>
  </div>
  <Canvas guest={guest} on_clock={@on_clock}/>
  <div class="tools">
    <small>"Drag to brush half hours. This grid is in {@on_clock.shown.offsets_text()}."</small>
    if own.offsets() != [state.offset] {
      <button class="link end" on.click={@is_on_own_clock = not @is_on_own_clock}>
        if @is_on_own_clock {
          "See it in {clock.offset_text(state.offset)}"
        } else {
          "See it on their clock"
        }
      </button>
    }
  </div>
}

view Brushes() {
  <div class="segmented" role="group" aria-label="Brush">
    for choice in Mark.all {
      <button aria-pressed={@mark == choice} on.click={choose_brush(choice)}>
        <i class="swatch mark-{choice.name}"></i>
        {choice.label}
      </button>
    }
  </div>
}

// A pointer, and the grid as it was when that went down. The press finishes any typing, which may
// make the grid jump or give it other days, and the stroke takes no notice of either.
data Grip { pointer: Int, days: Days, box: Rect, jump_x: F64 = 0.0, jump_y: F64 = 0.0 }

fn Grip.new(event: PointerEvent, days: Days) -> Grip {
  (x, y) = (event.client_x - event.x, event.client_y - event.y)
  Grip { pointer: event.id, days, box: Rect { x, y, width: event.width, height: event.height } }
}

fn Grip.time_at(self, event: PointerEvent) -> Cell {
  (x, y) = (event.x + @jump_x, event.y + @jump_y)
  time_under(PointerEvent { x, y, width: @box.width, height: @box.height }, @days)
}

// A stroke that's made with the keys has no grip.
data Stroke { area: Area, grip: Grip? }

// A stroke is only drawn until it's let go, so one that's interrupted changes nothing.
view Canvas(guest: Person, on_clock: GridClock) {
  live days = @stroke?.grip?.days else on_clock.days_for(guest)

  var left_at: Cell = grid.first_cursor
  live cursor = @days.nearest(@left_at)
  var stroke: Stroke? = none
  live preview = if @stroke is some(held) {
    on_clock.painted(guest, held.area, @mark)
  } else {
    guest
  }

  fn paint(area: Area) {
    state.change_person(it => it = on_clock.painted(it, area, @mark))
  }

  fn begin(event: PointerEvent) {
    if event.button != 0 { return }
    time = time_under(event, @days)
    @stroke = Stroke { area: Area { from: time, to: time }, grip: Grip(event, @days) }
    if not (event.touch or event.pen) { return }
    take_hold()

    // Any typing has to be finished first, and a finger would only take the focus after its stroke.
    if page.exists("input:focus") { document.element("div.canvas").focus(prevent_scroll: true) }
  }

  // A mouse's press isn't known to be meant for the grid until its mousedown.
  fn take_hold() {
    if double_clicks.is_stray { @stroke = none }
    @left_at = clock.half_hour_start(@stroke?.area.from else return)
  }

  // By the time that the grid has the focus, the field that had it has been finished.
  fn measure_jump() {
    await next_draw()
    if edit @stroke is some(held)
        and edit held.grip is some(grip)
        and page.rect(".canvas") is some(now) {
      grip.jump_x = now.x - grip.box.x
      grip.jump_y = now.y - grip.box.y
    }
  }

  fn extend(event: PointerEvent) {
    if edit @stroke is some(held) and held.grip is some(grip) and grip.pointer == event.id {
      held.area.to = grip.time_at(event)
    }
  }

  fn finish(event: PointerEvent) {
    if @stroke?.grip?.pointer != event.id { return }
    if @stroke.take() is some(held) { paint(held.area) }
  }

  fn press(event: KeyEvent) {
    if grid.moved(@cursor, event.key, @days) is some(to) {
      from = @stroke?.area.from else @cursor
      @stroke = if event.shift { Stroke { area: Area { from, to }, grip: none } } else { none }
      @left_at = to
    } else if event.key is " " | "Enter" {
      paint(@stroke?.area else Area { from: @cursor, to: @cursor })
      @stroke = none
    } else if event.key == "Escape" {
      @stroke = none
    } else {
      return
    }

    event.prevent_default()
  }

  <WeekGrid
    days={@days}
    cursor={@cursor}
    class="canvas"
    tabindex="0"
    role="application"
    aria-label="{guest.name}’s half hours"
    on.pointerdown={begin(event)}
    on.mousedown={if event.button == 0 { take_hold() }}
    on.pointermove={extend(event)}
    on.pointerup={finish(event)}
    on.pointercancel={@stroke = none}
    on.keydown={press(event)}
    on.focus={await measure_jump()}
    on.blur={@stroke = none}
  >
    <Marks marks={on_clock.marks(@preview, @days)}/>
    <Markers shown={on_clock.shown} days={@days}/>
  </WeekGrid>
  <p class="sr-only" role="status">
    "{state.timeline.day_and_time_text(@cursor)}, {on_clock.mark_at(guest, @cursor).label}"
  </p>
}

view Marks(marks: [Mark]) {
  for block in blocks.of_week(marks) key block.start {
    if block.value == :busy { continue }
    <Placed start={block.start} length={block.length} class="marked mark-{block.value.name}">
      if block.length > 1 {
        "{clock.time_text(block.start)}–{clock.time_text(block.start + block.length)}"
      }
    </Placed>
  }
}
