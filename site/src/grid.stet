// The frame of a week, with a column for each day.
import ./clock { Quarter, quarters_per_day, quarters_per_hour }

pub view WeekGrid(cursor: Quarter, children: view(), ...div) {
  <div class="week">
    <div class="days" aria-hidden="true">
      for day in clock.day_names { <span>{day}</span> }
    </div>
    <div class="hours" aria-hidden="true">
      for time in 0..quarters_per_day by 2 * quarters_per_hour {
        <span>{clock.time_text(time)}</span>
      }
    </div>
    <div class="cells" ...>
      children()
      <Placed start={cursor} length={2} class="cursor"/>
    </div>
  </div>
}

// Something that's laid on the grid, within one day.
pub view Placed(start: Quarter, length: Int, children: view(), ...div) {
  <div
    class="placed"
    style.grid-column={start / quarters_per_day + 1}
    style.grid-row="{start % quarters_per_day + 1} / span {length}"
    ...
  >
    children()
  </div>
}

// The quarter hour at the pointer, or the nearest one if it's been dragged off the grid.
pub fn time_under(event: PointerEvent) -> Quarter {
  day = part_at(event.x / event.width, clock.days_per_week)
  day * quarters_per_day + part_at(event.y / event.height, quarters_per_day)
}

fn part_at(fraction: F64, parts: Int) -> Int {
  (fraction * F64(parts)).floor().to_int_clamped(0, parts - 1)
}

// The keyboard's cursor begins at nine on Monday.
pub const first_cursor: Quarter = 9 * quarters_per_hour

// Where an arrow key takes a cursor that moves by half hours, or none for any other key.
pub fn moved(cursor: Quarter, key: Str) -> Quarter? {
  (right, down) = match key {
    "ArrowLeft" => (-1, 0)
    "ArrowRight" => (1, 0)
    "ArrowUp" => (0, -2)
    "ArrowDown" => (0, 2)
    else => return none
  }

  day = (cursor / quarters_per_day + right).clamp(0, clock.days_per_week - 1)
  day * quarters_per_day + (cursor % quarters_per_day + down).clamp(0, quarters_per_day - 2)
}
