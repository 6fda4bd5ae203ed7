// Times of day, offsets and lengths, for a plan with or without a real week. `Quarter`, `wrap` and
// `overlap` are for a week that repeats, where Sunday night runs on into Monday morning.
//
// People mark half hours, but some clocks, such as Kathmandu's, are 45 minutes off the hour. So
// times, offsets and lengths are all counted in quarter hours, and nothing is ever rounded.

pub const minutes_per_quarter = 15
pub const quarters_per_hour = 4
pub const quarters_per_day = 96
pub const days_per_week = 7
pub const quarters_per_week = 672

pub const day_names = ["Mon", "Tue", "Wed", "Thu", "Fri", "Sat", "Sun"]

// A quarter hour of the week, where 0 begins at midnight on Monday morning.
pub type Quarter = Int where 0 <= it < quarters_per_week

// How far a clock is ahead of UTC.
pub type Offset = Int where min_offset <= it <= max_offset

// The world's clocks run from 12 hours behind to 14 ahead.
pub const min_offset = -12 * quarters_per_hour
pub const max_offset = 14 * quarters_per_hour

// How long a meeting lasts, up to a day.
pub type Length = Int where 1 <= it <= quarters_per_day

pub fn wrap(quarters: Int) -> Quarter { quarters.floor_mod(quarters_per_week) }

// Monday is day 0, and the Sunday before it is day -1.
pub fn day_of(time: Int) -> Int { time.floor_div(quarters_per_day) }

pub fn time_of_day(time: Int) -> Int { time.floor_mod(quarters_per_day) }

pub fn half_hour_start(time: Int) -> Int { time - time.floor_mod(2) }

spec fn is_under_way(start: Int, length: Int, minute: Int) -> Bool {
  (minute - start * 15).floor_mod(7 * 24 * 60) < length * 15
}

pub spec fn share_a_minute(first: Int, second: Int, length: Int) -> Bool {
  any minute in 0..7 * 24 * 60 {
    is_under_way(first, length, minute) and is_under_way(second, length, minute)
  }
}

// Whether two meetings of the same length share any time.
pub fn overlap(first: Quarter, second: Quarter, length: Length) -> Bool {
  claim result == share_a_minute(first, second, length)
  claim result == (wrap(second - first) < length or wrap(first - second) < length)

  // If they share a minute, then they share the first minute of one of them.
  prove is_under_way(first, length, first * 15) and is_under_way(second, length, second * 15)
  gap = (first - second).abs()
  gap < length or quarters_per_week - gap < length
}

// What a clock shows so many minutes after its Monday began, or before it if they're negative.
pub spec fn face(minute: Int) -> [u8] {
  two_digits(minute.floor_mod(24 * 60) / 60) + ":" + two_digits(minute.floor_mod(60))
}

spec fn two_digits(number: Int) -> [u8] {
  if number < 10 { "0" + signed_decimal(number) } else { signed_decimal(number) }
}

pub spec fn weekday(minute: Int) -> Str {
  ["Mon", "Tue", "Wed", "Thu", "Fri", "Sat", "Sun"][minute.floor_mod(7 * 24 * 60) / (24 * 60)]
}

pub spec fn written_offset(minutes_ahead: Int) -> [u8] {
  if minutes_ahead == 0 { return "UTC" }
  (sign, gap) = if minutes_ahead > 0 { ("+", minutes_ahead) } else { ("−", -minutes_ahead) }
  "UTC"
    + sign
    + signed_decimal(gap / 60)
    + if gap % 60 > 0 { ":" + two_digits(gap % 60) } else { "" }
}

pub fn time_text(time: Int) -> Text {
  claim result == face(time * 15)

  minutes = time_of_day(time) * minutes_per_quarter
  "{(minutes / 60).zero_pad(2)}:{(minutes % 60).zero_pad(2)}"
}

pub fn offset_text(offset: Offset) -> Text {
  claim result == written_offset(offset * 15)

  if offset == 0 { return "UTC" }
  minutes = offset.abs() * minutes_per_quarter
  hours = "UTC{if offset < 0 { "−" } else { "+" }}{minutes / 60}"
  if minutes % 60 == 0 { hours } else { "{hours}:{minutes % 60}" }
}

pub fn length_text(length: Length) -> Text {
  minutes = length * minutes_per_quarter
  if minutes % 60 == 0 { (minutes / 60).with_noun("hour", "hours") } else { "{minutes} minutes" }
}
