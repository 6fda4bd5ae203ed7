// The brushes, and the grid that they mark one person's week on.
import ./blocks
import ./brush { Area }
import ./clock
import ./grid { Placed, WeekGrid }
import ./grid_clock { GridClock }
import ./markers { Markers }
import ./person { Mark, Person }
import ./state
import ./strokes
import ./wall_clock { WallClock }

// These two carry over from one person to the next.
var mark = Mark.free
var is_on_own_clock = true

pub fn choose_brush(chosen: Mark) { @mark = chosen }

fn fill(area: Area, with_mark: Mark) {
  state.change_person(it => it = brush.painted_on_own_clock(it, area, with_mark))
}

pub view Painter(guest: Person, own: WallClock) {
  live on_clock = if @is_on_own_clock {
    grid_clock.their_own(own)
  } else {
    grid_clock.viewing(own, state.offset)
  }

  <div class="tools">
    <Brushes/>
    <button class="ghost end" on.click={fill(brush.weekdays(9, 17), :free)}>
      "Free weekdays 9–17"
    </button>
    <button class="ghost" on.click={fill(brush.whole_week, :busy)}>"Clear"</button>
  </div>
  <Canvas guest={guest} on_clock={@on_clock}/>
  <div class="tools">
    <small>"Drag to brush half hours. This grid is in {@on_clock.shown.offsets_text()}."</small>
    if own.offsets() != [state.offset] {
      <button class="link end" on.click={@is_on_own_clock = not @is_on_own_clock}>
        if @is_on_own_clock {
          "See it in {clock.offset_text(state.offset)}"
        } else {
          "See it on their clock"
        }
      </button>
    }
  </div>
}

view Brushes() {
  <div class="segmented" role="group" aria-label="Brush">
    for choice in Mark.all {
      <button aria-pressed={@mark == choice} on.click={choose_brush(choice)}>
        <i class="swatch mark-{choice.name}"></i>
        {choice.label}
      </button>
    }
  </div>
}

view Canvas(guest: Person, on_clock: GridClock) {
  live days_needed = on_clock.days_for(guest)
  live drawing = strokes.sketch(@days_needed, on.finish: paint(value))
  live pointer = strokes.by_pointer(@drawing)
  live keys = strokes.by_keys(@drawing)
  live preview = if @drawing.stroke is some(held) {
    on_clock.painted(guest, held.area, @mark)
  } else {
    guest
  }

  fn paint(area: Area) {
    state.change_person(it => it = on_clock.painted(it, area, @mark))
  }

  <WeekGrid
    days={@drawing.days}
    cursor={@drawing.cursor}
    class="canvas"
    tabindex="0"
    role="application"
    aria-label="{guest.name}’s half hours"
    on.pointerdown={@pointer.begin(event)}
    on.mousedown={@pointer.confirm_or_drop(event)}
    on.focus={await @pointer.allow_for_jump()}
    on.pointermove={@pointer.extend(event)}
    on.pointerup={@pointer.let_go(event)}
    on.keydown={@keys.press(event)}
    on.pointercancel={@drawing.drop()}
    on.blur={@drawing.drop()}
  >
    <Marks marks={on_clock.marks(@preview, @drawing.days)}/>
    <Markers shown={on_clock.shown} days={@drawing.days}/>
  </WeekGrid>
  <p class="sr-only" role="status">
    "{state.timeline.day_and_time_text(@drawing.cursor)}, {on_clock.mark_at(guest, @drawing.cursor).label}"
  </p>
}

view Marks(marks: [Mark]) {
  for block in blocks.of_week(marks) key block.start {
    if block.value == :busy { continue }
    <Placed start={block.start} length={block.length} class="marked mark-{block.value.name}">
      if block.length > 1 {
        "{clock.time_text(block.start)}–{clock.time_text(block.start + block.length)}"
      }
    </Placed>
  }
}
