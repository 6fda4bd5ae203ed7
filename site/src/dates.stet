// The real week that a plan may be for.
import time { Date }

pub const earliest = Date { year: 2020, month: 1, day: 1 }
pub const latest = Date { year: 2099, month: 12, day: 31 }

// A week goes by its first day, which for the earliest one is in 2019.
pub type Monday = Date
  where it.weekday() == 1 and earliest.day_number() - 7 < it.day_number() <= latest.day_number()

pub fn week_of(date: Date) -> Monday? {
  claim (result is not none) == (2020 <= date.year <= 2099)
  claim if result is some(monday) { 0 <= date.day_number() - monday.day_number() < 7 }

  if earliest.year <= date.year <= latest.year { date.monday() } else { none }
}
