// Marking a rectangle of the grid, which has a column for each day.
import ./clock { Offset, Quarter, quarters_per_day }
import ./person { Mark, Person, half_hours_per_week }

// The rectangle between two corners, in either order, with both included.
pub data Area { from: Quarter, to: Quarter }

pub const whole_week = Area { from: 0, to: clock.quarters_per_week - 1 }

// Monday to Friday, from one hour up to another.
pub fn weekdays(from_hour: Int, to_hour: Int) -> Area {
  friday = 4 * quarters_per_day
  Area {
    from: from_hour * clock.quarters_per_hour,
    to: friday + to_hour * clock.quarters_per_hour - 1,
  }
}

fn is_between(value: Int, one: Int, other: Int) -> Bool {
  min(one, other) <= value <= max(one, other)
}

fn Area.covers(self, time: Quarter) -> Bool {
  is_between(time / quarters_per_day, @from / quarters_per_day, @to / quarters_per_day)
    and is_between(time % quarters_per_day, @from % quarters_per_day, @to % quarters_per_day)
}

// `ahead` is how far the grid's clock is ahead of the clock that the half hour belongs to.
fn Area.touches(self, half_hour: Int, ahead: Int) -> Bool {
  @covers(clock.wrap(2 * half_hour + ahead)) or @covers(clock.wrap(2 * half_hour + ahead + 1))
}

// Neither the time's day nor its time of day is beyond both corners.
spec fn is_inside(area: Area, time: Int) -> Bool {
  (day, one_day, other_day) = (time / 96, area.from / 96, area.to / 96)
  (row, one_row, other_row) = (time % 96, area.from % 96, area.to % 96)
  (one_day <= day <= other_day or other_day <= day <= one_day)
    and (one_row <= row <= other_row or other_row <= row <= one_row)
}

// Which of the person's half hours is drawn at a time on the grid.
spec fn half_hour_at(guest: Person, time: Int, grid_offset: Int) -> Int {
  ((time - grid_offset + guest.offset) * 15).floor_mod(7 * 24 * 60) / 30
}

spec fn is_under(area: Area, guest: Person, grid_offset: Int, half_hour: Int) -> Bool {
  any time: Quarter {
    is_inside(area, time) and half_hour_at(guest, time, grid_offset) == half_hour
  }
}

// Marks each of the person's half hours that the area touches, on a grid with the given clock.
pub fn painted(guest: Person, area: Area, grid_offset: Offset, mark: Mark) -> Person {
  claim identical(result, Person { ..guest, week: result.week })
  claim every half_hour, after in result.week {
    is_touched = area.touches(half_hour, grid_offset - guest.offset)
    after == if is_touched { mark } else { guest.week[half_hour] }
  }

  // All that's drawn under the stroke gets its mark, and nothing else changes.
  claim every time: Quarter {
    if is_inside(area, time) { result.week[half_hour_at(guest, time, grid_offset)] == mark }
  }

  claim every half_hour, after in result.week {
    after == guest.week[half_hour] or is_under(area, guest, grid_offset, half_hour)
  }

  prove every half_hour in 0..half_hours_per_week {
    if area.touches(half_hour, grid_offset - guest.offset) {
      is_under(area, guest, grid_offset, half_hour)
    }
  } by {
    touched_is_under(area, guest, grid_offset, half_hour)
  }

  week = List.filled_by(half_hours_per_week, half_hour => {
    if area.touches(half_hour, grid_offset - guest.offset) { mark } else { guest.week[half_hour] }
  })

  Person { ..guest, week }
}

proof fn touched_is_under(area: Area, guest: Person, grid_offset: Offset, half_hour: Int) {
  require 0 <= half_hour < half_hours_per_week
  require area.touches(half_hour, grid_offset - guest.offset)

  claim is_under(area, guest, grid_offset, half_hour)

  spec first = clock.wrap(2 * half_hour + grid_offset - guest.offset)
  spec second = clock.wrap(2 * half_hour + grid_offset - guest.offset + 1)
  if area.covers(first) {
    prove is_inside(area, first) and half_hour_at(guest, first, grid_offset) == half_hour
  } else {
    prove is_inside(area, second) and half_hour_at(guest, second, grid_offset) == half_hour
  }
}
