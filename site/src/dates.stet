// A plan's week, which either repeats or has real dates, and the times in and around it. A
// `Timeline` says which kind it is.
import time { Date }
import ./clock { Length, days_per_week, quarters_per_day, quarters_per_week }

pub const earliest = Date { year: 2020, month: 1, day: 1 }
pub const latest = Date { year: 2099, month: 12, day: 31 }

// A week goes by its first day, which for the earliest one is in 2019.
pub type Monday = Date
  where it.weekday() == 1 and earliest.day_number() - 7 < it.day_number() <= latest.day_number()

pub fn week_of(date: Date) -> Monday? {
  claim (result is not none) == (2020 <= date.year <= 2099)
  claim if result is some(monday) { 0 <= date.day_number() - monday.day_number() < 7 }

  if earliest.year <= date.year <= latest.year { date.monday() } else { none }
}

// A time on a grid, in quarter hours since Monday began on the grid's clock. Two clocks can be 26
// hours apart, so a grid can have two more days at each end.
pub type Cell = Int where first_cell <= it <= last_cell

pub const first_cell = -2 * quarters_per_day
pub const last_cell = quarters_per_week + 2 * quarters_per_day - 1

// A grid's columns, where Monday is 0.
pub data Days { first: Int, last: Int } where -2 <= first <= 0 and 6 <= last <= 8

pub const seven_days = Days { first: 0, last: 6 }

pub fn Days.count(self) -> Int { @last + 1 - @first }

pub fn Days.begins(self) -> Cell { @first * quarters_per_day }

pub fn Days.has(self, quarter: Int) -> Bool { @first <= clock.day_of(quarter) <= @last }

// The same time of day, in the nearest column.
pub fn Days.nearest(self, quarter: Int) -> Cell {
  clock.day_of(quarter).clamp(@first, @last) * quarters_per_day + clock.time_of_day(quarter)
}

// A time in UTC, which is less than a day from any grid's clock.
pub type Start = Int where first_start <= it <= last_start

pub const first_start = -3 * quarters_per_day
pub const last_start = quarters_per_week + 3 * quarters_per_day
pub const last_end = last_start + quarters_per_day

// Any time in UTC that a session could cover.
pub type Instant = Int where first_start <= it <= last_end

pub type Timeline = repeating | dated(Monday)

// The starts that are worth trying. A real week begins on the clock that's furthest ahead, and ends
// on the one that's furthest behind.
pub fn Timeline.begins(self) -> Start {
  if self is :repeating { 0 } else { -clock.max_offset }
}

pub fn Timeline.ends(self) -> Start {
  if self is :repeating { quarters_per_week } else { quarters_per_week - clock.min_offset }
}

pub fn Timeline.has(self, start: Start) -> Bool {
  claim if self is :repeating { result == (0 <= start * 15 < 7 * 24 * 60) }

  @begins() <= start < @ends()
}

// A repeating week brings a time that's past one end round to the other.
pub fn Timeline.place(self, quarter: Int) -> Int {
  if self is :repeating { clock.wrap(quarter) } else { quarter }
}

pub spec fn Timeline.share_a_minute(self, first: Int, second: Int, length: Int) -> Bool {
  if self is :repeating { return clock.share_a_minute(first, second, length) }
  any minute in first * 15..(first + length) * 15 { second * 15 <= minute < (second + length) * 15 }
}

pub fn Timeline.overlap(self, first: Start, second: Start, length: Length) -> Bool {
  claim result == @share_a_minute(first, second, length)

  if self is :repeating {
    return clock.overlap(clock.wrap(first), clock.wrap(second), length)
  }

  (first - second).abs() < length
}

// The day on which a clock is, so many minutes after its Monday began.
pub spec fn Timeline.written_day(self, minute: Int, with_year: Bool) -> [u8] {
  :dated(monday) = self else return clock.weekday(minute)
  date = time.date_of_epoch_day(monday.day_number() + minute.floor_div(24 * 60))
  months = ["Jan", "Feb", "Mar", "Apr", "May", "Jun", "Jul", "Aug", "Sep", "Oct", "Nov", "Dec"]
  day = clock.weekday(minute) + " " + signed_decimal(date.day) + " " + months[date.month - 1]
  if with_year { day + " " + signed_decimal(date.year) } else { day }
}

pub fn date_text(date: Date) -> Text { "{date.day} {time.month_names[date.month - 1][..3]}" }

// "Wed", "Wed 17 Mar" or "Wed 17 Mar 2027", for a time on some clock.
pub fn Timeline.day_text(self, local: Int, with_year: Bool = false) -> Text {
  claim result == @written_day(local * 15, with_year)

  day = clock.day_of(local)
  weekday = clock.day_names[day.floor_mod(days_per_week)]
  :dated(monday) = self else return weekday
  date = Date.from_day_number(monday.day_number() + day)
  text = "{weekday} {date_text(date)}"
  if with_year { "{text} {date.year}" } else { text }
}

pub fn Timeline.day_and_time_text(self, local: Int) -> Text {
  claim result == @written_day(local * 15, false) + " " + clock.face(local * 15)

  "{@day_text(local)} {clock.time_text(local)}"
}

pub fn moment_at(monday: Monday, utc: Instant) -> Moment {
  claim result.micros() == (monday.day_number() * 24 * 60 + utc * 15) * 60_000_000

  monday.start_of_day() + 15m * utc
}
