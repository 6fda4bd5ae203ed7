// Marking a rectangle of the grid, which has a column for each day.
import ./clock { Offset, Quarter, quarters_per_day }
import ./person { Mark, Person, half_hours_per_week }

// The rectangle between two corners, in either order, with both included.
pub data Area { from: Quarter, to: Quarter }

pub const whole_week = Area { from: 0, to: clock.quarters_per_week - 1 }

// Monday to Friday, from one hour up to another.
pub fn weekdays(from_hour: Int, to_hour: Int) -> Area {
  friday = 4 * quarters_per_day
  Area {
    from: from_hour * clock.quarters_per_hour,
    to: friday + to_hour * clock.quarters_per_hour - 1,
  }
}

fn is_between(value: Int, one: Int, other: Int) -> Bool {
  min(one, other) <= value <= max(one, other)
}

fn Area.covers(self, time: Quarter) -> Bool {
  is_between(time / quarters_per_day, @from / quarters_per_day, @to / quarters_per_day)
    and is_between(time % quarters_per_day, @from % quarters_per_day, @to % quarters_per_day)
}

// `ahead` is how far the grid's clock is ahead of the clock that the half hour belongs to.
fn Area.touches(self, half_hour: Int, ahead: Int) -> Bool {
  @covers(clock.wrap(2 * half_hour + ahead)) or @covers(clock.wrap(2 * half_hour + ahead + 1))
}

// Marks each of the person's half hours that the area touches, on a grid with the given clock.
pub fn painted(guest: Person, area: Area, grid_offset: Offset, mark: Mark) -> Person {
  claim identical(result, Person { ..guest, week: result.week })
  claim every half_hour, after in result.week {
    is_touched = area.touches(half_hour, grid_offset - guest.offset)
    after == if is_touched { mark } else { guest.week[half_hour] }
  }

  week = List.filled_by(half_hours_per_week, half_hour => {
    if area.touches(half_hour, grid_offset - guest.offset) { mark } else { guest.week[half_hour] }
  })

  Person { ..guest, week }
}
