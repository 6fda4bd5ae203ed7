// Marking a rectangle of the grid, which has a column for each day.
import ./clock { Offset, day_of, quarters_per_day, time_of_day }
import ./dates { Cell }
import ./person { Mark, Person }
import ./wall_clock { WallClock }

// The rectangle between two corners, in either order, with both included.
pub data Area { from: Cell, to: Cell }

pub const whole_week = Area { from: 0, to: clock.quarters_per_week - 1 }

// Monday to Friday, from one hour up to another.
pub fn weekdays(from_hour: Int, to_hour: Int) -> Area {
  friday = 4 * quarters_per_day
  Area {
    from: from_hour * clock.quarters_per_hour,
    to: friday + to_hour * clock.quarters_per_hour - 1,
  }
}

fn is_between(value: Int, one: Int, other: Int) -> Bool {
  min(one, other) <= value <= max(one, other)
}

fn Area.covers(self, time: Cell) -> Bool {
  is_between(day_of(time), day_of(@from), day_of(@to))
    and is_between(time_of_day(time), time_of_day(@from), time_of_day(@to))
}

// Neither the time's day nor its time of day is beyond both corners.
spec fn is_inside(area: Area, time: Int) -> Bool {
  (day, one_day, other_day) = (time.floor_div(96), area.from.floor_div(96), area.to.floor_div(96))
  (row, one_row, other_row) = (time.floor_mod(96), area.from.floor_mod(96), area.to.floor_mod(96))
  (one_day <= day <= other_day or other_day <= day <= one_day)
    and (one_row <= row <= other_row or other_row <= row <= one_row)
}

// Which of the person's half hours is drawn at a time on the grid. Before or after a real week,
// that's one that they don't have.
spec fn half_hour_at(own: WallClock, time: Int, grid_offset: Int) -> Int {
  shown = own.reading((time - grid_offset) * 15)
  if own.timeline is :repeating { shown.floor_mod(7 * 24 * 60) / 30 } else { shown.floor_div(30) }
}

spec fn is_under(area: Area, own: WallClock, grid_offset: Int, half_hour: Int, end: Int) -> Bool {
  any time in dates.first_cell..end {
    is_inside(area, time) and half_hour_at(own, time, grid_offset) == half_hour
  }
}

// Marks each of the person's half hours that the area touches, on a grid with the given offset.
pub fn painted(
  guest: Person,
  own: WallClock,
  area: Area,
  grid_offset: Offset,
  mark: Mark,
) -> Person {
  // All that's drawn under the stroke gets its mark, and nothing else changes.
  claim identical(result, Person { ..guest, week: result.week })
  claim every half_hour, after in result.week {
    is_touched = is_under(area, own, grid_offset, half_hour, dates.last_cell + 1)
    after == if is_touched { mark } else { guest.week[half_hour] }
  }

  var week = copy guest.week
  for time in dates.first_cell..dates.last_cell + 1 {
    invariant every half_hour, after in week {
      is_touched = is_under(area, own, grid_offset, half_hour, time)
      after == if is_touched { mark } else { guest.week[half_hour] }
    }

    if area.covers(time) and own.half_hour_at(time - grid_offset) is some(half_hour) {
      week[half_hour] = mark
    }
  }

  Person { ..guest, week }
}

// On their own clock, a grid has each of the person's half hours once, whatever that clock does.
pub fn painted_on_own_clock(guest: Person, area: Area, mark: Mark) -> Person {
  painted(guest, wall_clock.fixed(:repeating, 0), area, 0, mark)
}
