// The frame of a week, with a column for each day.
import ./clock { quarters_per_day, quarters_per_hour }
import ./dates { Cell, Days }
import ./state

pub view WeekGrid(days: Days, cursor: Cell, children: view(), ...div) {
  <div class="week" style.--days={days.count()}>
    <div class="days" aria-hidden="true">
      for day in days.first..=days.last {
        heading = state.timeline.day_text(day * quarters_per_day)
        (weekday, date) = heading.cut(' ')
        <span>
          {weekday} if date is some(text) { " " <small>{text}</small> }
        </span>
      }
    </div>
    <div class="hours" aria-hidden="true">
      for time in 0..quarters_per_day by 2 * quarters_per_hour {
        <span>{clock.time_text(time)}</span>
      }
    </div>
    <div class="cells" ...>
      children()
      <Placed start={cursor - days.begins()} length={2} class="cursor"/>
    </div>
  </div>
}

// Something that's laid on the grid, within one day. Its start is counted as a block's is.
pub view Placed(start: Int, length: Int, children: view(), ...div) {
  <div
    class="placed"
    style.grid-column={start / quarters_per_day + 1}
    style.grid-row="{start % quarters_per_day + 1} / span {length}"
    ...
  >
    children()
  </div>
}

// The quarter hour at the pointer, or the nearest one if it's been dragged off the grid.
pub fn time_under(event: PointerEvent, days: Days) -> Cell {
  day = days.first + part_at(event.x / event.width, days.count())
  day * quarters_per_day + part_at(event.y / event.height, quarters_per_day)
}

fn part_at(fraction: F64, parts: Int) -> Int {
  (fraction * F64(parts)).floor().to_int_clamped(0, parts - 1)
}

// The keyboard's cursor begins at nine on Monday.
pub const first_cursor: Cell = 9 * quarters_per_hour

// Where an arrow key takes a cursor that moves by half hours, or none for any other key.
pub fn moved(cursor: Cell, key: Str, days: Days) -> Cell? {
  (right, down) = match key {
    "ArrowLeft" => (-1, 0)
    "ArrowRight" => (1, 0)
    "ArrowUp" => (0, -2)
    "ArrowDown" => (0, 2)
    else => return none
  }

  row = (clock.time_of_day(cursor) + down).clamp(0, quarters_per_day - 2)
  days.nearest((clock.day_of(cursor) + right) * quarters_per_day + row)
}
