// One person's week, and what it means for a meeting.
import ./clock { Length, Offset, quarters_per_day }
import ./dates { Days, Instant, Start }
import ./wall_clock { WallClock }

pub const half_hours_per_week = 336

pub table Mark | label: Str {
  free         | "Free"
  if_needed    | "If needed"
  busy         | "Busy"
}

// The half hours from Monday to Sunday, on the person's own clock.
pub type Week = List<Mark> where it.size == half_hours_per_week

pub data Person {
  name: Text,
  city: Text = "",
  offset: Offset,
  is_required: Bool = false,
  week: Week,
}

pub fn busy_week() -> Week { List.filled(half_hours_per_week, Mark.busy) }

// A person, with the clock that they keep in the plan's week. This is never saved.
pub data Invitee { name: Text, city: Text, is_required: Bool, week: Week, clock: WallClock }

pub fn Person.on(self, own: WallClock) -> Invitee {
  // No week or clock changes anyone's marks or total, or whether they're required.
  claim result.week == @week and result.is_required == @is_required
  claim result.free_half_hours() == @week.count(mark => mark == :free)

  Invitee { name: @name, city: @city, is_required: @is_required, week: @week, clock: own }
}

// What the person marked for a minute in UTC. The claims are stated with this, in plain minutes, so
// that they share none of the code's arithmetic.
pub spec fn mark_at_minute(person: Invitee, minute: Int) -> Mark {
  shown = person.clock.reading(minute)
  if person.clock.timeline is :repeating { return person.week[shown.floor_mod(7 * 24 * 60) / 30] }
  if 0 <= shown < 7 * 24 * 60 { person.week[shown / 30] } else { :busy }
}

pub spec fn is_available(person: Invitee, start: Int, length: Int) -> Bool {
  every minute in start * 15..(start + length) * 15 { mark_at_minute(person, minute) != :busy }
}

pub spec fn is_wholly_free(person: Invitee, start: Int, length: Int) -> Bool {
  every minute in start * 15..(start + length) * 15 { mark_at_minute(person, minute) == :free }
}

// The searches only try the timeline's own starts, and in a real week that misses nobody's time.
pub proof fn no_time_is_left_untried(guest: Invitee, start: Int, length: Length) {
  require guest.clock.timeline is :dated(_) and is_available(guest, start, length)

  claim guest.clock.timeline.begins() <= start < guest.clock.timeline.ends()
}

pub fn Invitee.mark_at(self, utc: Instant) -> Mark {
  claim every minute in utc * 15..(utc + 1) * 15 { mark_at_minute(self, minute) == result }

  @week[@clock.half_hour_at(utc) else return :busy]
}

// The worst that the person has marked for any part of a meeting.
pub fn Invitee.answer(self, start: Start, length: Length) -> Mark {
  claim (result != :busy) == is_available(self, start, length)
  claim (result == :free) == is_wholly_free(self, start, length)

  var worst = Mark.free
  for quarter in start..start + length {
    invariant worst != :busy and is_available(self, start, quarter - start)

    match @mark_at(quarter) {
      :busy => return :busy
      :if_needed => worst = :if_needed
      :free => {}
    }
  }

  worst
}

// The session that suits the person best, or none if they can't come to any.
pub fn Invitee.best_session(self, starts: [Start], length: Length) -> Start? {
  claim (result is none) == every start in starts { not is_available(self, start, length) }
  claim if result is some(start) { starts.has(start) and is_available(self, start, length) }
  claim if any start in starts { is_wholly_free(self, start, length) } {
    result is some(best) and is_wholly_free(self, best, length)
  }

  free = starts.first_where(start => @answer(start, length) == :free)
  if free is not none { return free }
  starts.first_where(start => @answer(start, length) == :if_needed)
}

// The person's mark for each quarter hour of some days, as another clock tells it.
pub fn Invitee.seen_from(self, offset: Offset, days: Days) -> List<Mark> {
  claim result.size == days.count() * quarters_per_day
  claim every i, mark in result {
    mark == mark_at_minute(self, (days.begins() + i - offset) * 15)
  }

  List.filled_by(days.count() * quarters_per_day, i => @mark_at(days.begins() + i - offset))
}

// Each brushed half hour counts once, even if the clock skips or repeats it. Neither the week nor
// the viewing clock has any part in this.
pub fn Invitee.free_half_hours(self) -> Int { @week.count(mark => mark == :free) }

// No viewing clock gains or loses the person any free time on the grid of a repeating week.
pub proof fn the_total_is_drawn(guest: Invitee, offset: Offset, drawn: List<Mark>) {
  require guest.clock.timeline is :repeating and guest.clock.before == guest.clock.after
  require drawn == guest.seen_from(offset, dates.seven_days)

  claim drawn.count(mark => mark == :free) == 2 * guest.free_half_hours()

  spec own = in_quarters(guest.week)
  spec first = (guest.clock.before - offset).floor_mod(672)

  // The grid is their own week, cut in two and swapped round.
  prove drawn == own[first..] + own[..first]
}

spec fn in_quarters(marks: [Mark]) -> [Mark] {
  claim result.size == 2 * marks.size and every i in 0..result.size { result[i] == marks[i / 2] }
  claim result.count(it => it == :free) == 2 * marks.count(it => it == :free)

  last = marks.last() else return []
  in_quarters(marks[..marks.size - 1]) + [last, last]
}
