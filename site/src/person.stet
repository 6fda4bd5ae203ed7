// One person's week, and what it means for a meeting.
import ./clock { Length, Offset, Quarter, quarters_per_week }

pub const half_hours_per_week = 336

pub table Mark | label: Str {
  free         | "Free"
  if_needed    | "If needed"
  busy         | "Busy"
}

// The half hours from Monday to Sunday, on the person's own clock.
pub type Week = List<Mark> where it.size == half_hours_per_week

pub data Person {
  name: Text,
  city: Text = "",
  offset: Offset,
  is_required: Bool = false,
  week: Week,
}

pub fn busy_week() -> Week { List.filled(half_hours_per_week, Mark.busy) }

// What the person marked for a minute of the UTC week. The claims are stated with this, in plain
// minutes, so that they share none of the code's arithmetic.
pub spec fn mark_at_minute(person: Person, minute: Int) -> Mark {
  person.week[(minute + person.offset * 15).floor_mod(7 * 24 * 60) / 30]
}

pub spec fn is_available(person: Person, start: Int, length: Int) -> Bool {
  every minute in start * 15..(start + length) * 15 { mark_at_minute(person, minute) != :busy }
}

pub spec fn is_wholly_free(person: Person, start: Int, length: Int) -> Bool {
  every minute in start * 15..(start + length) * 15 { mark_at_minute(person, minute) == :free }
}

pub fn Person.mark_at(self, utc: Int) -> Mark {
  claim every minute in utc * 15..(utc + 1) * 15 { mark_at_minute(self, minute) == result }

  @week[clock.wrap(utc + @offset) / 2]
}

// The worst that the person has marked for any part of a meeting.
pub fn Person.answer(self, start: Quarter, length: Length) -> Mark {
  claim (result != :busy) == is_available(self, start, length)
  claim (result == :free) == is_wholly_free(self, start, length)

  var worst = Mark.free
  for quarter in start..start + length {
    invariant worst != :busy and is_available(self, start, quarter - start)

    match @mark_at(quarter) {
      :busy => return :busy
      :if_needed => worst = :if_needed
      :free => {}
    }
  }

  worst
}

// The session that suits the person best, or none if they can't come to any.
pub fn Person.best_session(self, starts: [Quarter], length: Length) -> Quarter? {
  claim (result is none) == every start in starts { not is_available(self, start, length) }
  claim if result is some(start) { starts.has(start) and is_available(self, start, length) }
  claim if any start in starts { is_wholly_free(self, start, length) } {
    result is some(best) and is_wholly_free(self, best, length)
  }

  free = starts.first_where(start => @answer(start, length) == :free)
  if free is not none { return free }
  starts.first_where(start => @answer(start, length) == :if_needed)
}

// The person's mark for each quarter hour of the week, as another clock tells it.
pub fn Person.seen_from(self, offset: Offset) -> List<Mark> {
  claim result.size == quarters_per_week
  claim every quarter, mark in result { mark == mark_at_minute(self, (quarter - offset) * 15) }

  // No clock gains or loses the person any free time.
  claim result.count(mark => mark == :free) == 2 * @week.count(mark => mark == :free)

  var own = List<Mark>()
  for done, mark in @week {
    invariant own.size == 2 * done and every i in 0..own.size { own[i] == @week[i / 2] }
    invariant own.count(it => it == :free) == 2 * @week[..done].count(it => it == :free)

    own.push(mark)
    own.push(mark)
  }

  first = clock.wrap(@offset - offset)
  own[first..] + own[..first]
}

// This counts the week as it's drawn on the given clock.
pub fn Person.free_half_hours(self, offset: Offset) -> Int {
  claim result == @week.count(mark => mark == :free)

  @seen_from(offset).count(mark => mark == :free) / 2
}
