import ./helpers { at, dated }

expect fixed(:repeating, 0).span_text(36, 4) == "Mon 09:00–10:00"
expect fixed(:repeating, 0).span_text(670, 3) == "Sun 23:30–00:15"

fn changing(monday: Str, before: Offset, changes_at: Int, after: Offset) -> WallClock {
  WallClock { timeline: dated(monday), before, changes_at, after }
}

test "a meeting ends at what the clock shows then" {
  spring = changing("2027-03-08", -20, at("Sun 07:00"), -16)
  expect spring.span_text(at("Sun 06:00"), 3) == "Sun 14 Mar 01:00–01:45"
  expect spring.span_text(at("Sun 06:00"), 4) == "Sun 14 Mar 01:00–03:00"
  autumn = changing("2027-11-01", -16, at("Sun 06:00"), -20)
  expect autumn.span_text(at("Sun 05:00"), 8, with_year: true) == "Sun 7 Nov 2027 01:00–02:00"
}

test "only the offsets of a clock's own seven dates are shown" {
  // Tehran's clocks went forward as a Monday began, and back as a Sunday ended.
  expect changing("2021-03-15", 14, at("Sun 20:30"), 18).offsets_text() == "UTC+3:30"
  expect changing("2021-03-22", 14, -14, 18).offsets_text() == "UTC+4:30"
  expect changing("2020-09-14", 18, at("Sun 19:30"), 14).offsets_text() == "UTC+4:30 → UTC+3:30"
  expect changing("2020-09-21", 18, -18, 14).offsets_text() == "UTC+3:30"
}

test "a clock's change is found to the quarter hour" (
  before: Offset,
  start: Start,
  delay: Length,
  after: Offset,
) {
  change = start + delay
  found = following(dated("2027-03-08"), utc => if utc < change { before } else { after })
  expect found?.offset_at(change - 1) == before and found?.offset_at(change) == after
}

expect following(dated("2027-03-08"), _ => none) is none
