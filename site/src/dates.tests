import ./helpers { at, date, dated }

expect week_of(date(each("2027-03-15", "2027-03-17", "2027-03-21"))) == date("2027-03-15")
expect week_of(date("2028-01-01")) == date("2027-12-27")
expect week_of(date("2020-01-01")) == date("2019-12-30")
expect week_of(date("2099-12-31")) == date("2099-12-28")
expect week_of(date(each("2019-12-31", "2100-01-01", "0000-01-01", "9999-12-31"))) is none

expect Timeline.repeating.day_and_time_text(-32) == "Sun 16:00"
expect Timeline.repeating.day_and_time_text(668 + 23) == "Mon 04:45"

test "dates run on past both ends of the week, the month and the year" {
  expect dated("2027-03-01").day_and_time_text(-1) == "Sun 28 Feb 23:45"
  expect dated("2028-02-28").day_text(at("Tue 00:00")) == "Tue 29 Feb"
  expect dated("2024-01-01").day_text(-97, with_year: true) == "Sat 30 Dec 2023"
  expect dated("2099-12-28").day_text(672, with_year: true) == "Mon 4 Jan 2100"
  expect "{moment_at(date("2024-01-01"), -1)}" == "2023-12-31T23:45:00.000Z"
}

test "in a real week, only sessions that share real time overlap" {
  week = dated("2027-01-18")
  expect week.overlap(-2, 1, 4) and week.overlap(673, 670, 4)
  expect not week.overlap(-8, 664, 4) and not week.overlap(670, 1, 4) and not week.overlap(-4, 0, 4)
}

test "a time comes back from any clock" (utc: clock.Quarter, offset: clock.Offset) {
  timeline = each(Timeline.repeating, dated("2027-01-18"))
  expect timeline.place(timeline.place(utc + offset) - offset) == utc
}
