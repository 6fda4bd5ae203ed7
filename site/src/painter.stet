// The brushes, and the grid that they mark one person's week on.
import ./blocks
import ./brush { Area }
import ./clock { Offset, Quarter }
import ./grid { Placed, WeekGrid, time_under }
import ./markers { Markers }
import ./person { Invitee, Mark, Person }
import ./state
import ./wall_clock

// These two carry over from one person to the next.
var mark = Mark.free
var is_on_own_clock = true

pub fn choose_brush(chosen: Mark) { @mark = chosen }

fn fill(area: Area, with_mark: Mark) {
  state.change_person(it => it = brush.painted_on_own_clock(it, area, with_mark))
}

pub view Painter(guest: Person) {
  live offset: Offset = if @is_on_own_clock { guest.offset } else { state.offset }

  <div class="tools">
    <Brushes/>
    <button class="ghost end" on.click={fill(brush.weekdays(9, 17), :free)}>
      "Free weekdays 9–17"
    </button>
    <button class="ghost" on.click={fill(brush.whole_week, :busy)}>"Clear"</button>
  </div>
  <Canvas guest={guest} offset={@offset}/>
  <div class="tools">
    <small>"Drag to brush half hours. This grid is in {clock.offset_text(@offset)}."</small>
    if guest.offset != state.offset {
      <button class="link end" on.click={@is_on_own_clock = not @is_on_own_clock}>
        if @is_on_own_clock {
          "See it in {clock.offset_text(state.offset)}"
        } else {
          "See it on their clock"
        }
      </button>
    }
  </div>
}

view Brushes() {
  <div class="segmented" role="group" aria-label="Brush">
    for choice in Mark.all {
      <button aria-pressed={@mark == choice} on.click={choose_brush(choice)}>
        <i class="swatch mark-{choice.name}"></i>
        {choice.label}
      </button>
    }
  </div>
}

// A stroke that's made with the keys has no pointer.
data Stroke { area: Area, pointer: Int? }

// A stroke is only drawn until it's let go, so one that's interrupted changes nothing.
view Canvas(guest: Person, offset: Offset) {
  var stroke: Stroke? = none
  var cursor: Quarter = grid.first_cursor
  live own = wall_clock.fixed(state.timeline, guest.offset)
  live shown = if @stroke is some(held) {
    brush.painted(guest, @own, held.area, offset, @mark)
  } else {
    guest
  }

  fn paint(area: Area) {
    state.change_person(it => it = brush.painted(it, @own, area, offset, @mark))
  }

  fn begin(event: PointerEvent) {
    if event.button != 0 { return }
    time = time_under(event)
    @cursor = time - time % 2
    @stroke = Stroke { area: Area { from: time, to: time }, pointer: event.id }
  }

  fn extend(event: PointerEvent) {
    if edit @stroke is some(held) and held.pointer == event.id { held.area.to = time_under(event) }
  }

  fn finish(event: PointerEvent) {
    if @stroke?.pointer != event.id { return }
    if @stroke.take() is some(held) { paint(held.area) }
  }

  fn press(event: KeyEvent) {
    if grid.moved(@cursor, event.key) is some(to) {
      from = @stroke?.area.from else @cursor
      @stroke = if event.shift { Stroke { area: Area { from, to }, pointer: none } } else { none }
      @cursor = to
    } else if event.key is " " | "Enter" {
      paint(@stroke?.area else Area { from: @cursor, to: @cursor })
      @stroke = none
    } else if event.key == "Escape" {
      @stroke = none
    } else {
      return
    }

    event.prevent_default()
  }

  <WeekGrid
    cursor={@cursor}
    class="canvas"
    tabindex="0"
    role="application"
    aria-label="{guest.name}’s half hours"
    on.pointerdown={begin(event)}
    on.pointermove={extend(event)}
    on.pointerup={finish(event)}
    on.pointercancel={@stroke = none}
    on.keydown={press(event)}
    on.blur={@stroke = none}
  >
    <Marks guest={@shown.on(@own)} offset={offset}/>
    <Markers offset={offset}/>
  </WeekGrid>
  <p class="sr-only" role="status">
    "{state.timeline.day_and_time_text(@cursor)}, {guest.on(@own).mark_at(@cursor - offset).label}"
  </p>
}

view Marks(guest: Invitee, offset: Offset) {
  for block in blocks.of_week(guest.seen_from(offset)) key block.start {
    if block.value == :busy { continue }
    <Placed start={block.start} length={block.length} class="marked mark-{block.value.name}">
      if block.length > 1 {
        "{clock.time_text(block.start)}–{clock.time_text(clock.wrap(block.start + block.length))}"
      }
    </Placed>
  }
}
