import ./helpers { at, dated, someone }

test "a stroke marks a rectangle, whichever way it's dragged" {
  (from, to) =
    each(("Mon 09:00", "Tue 10:15"), ("Tue 10:00", "Mon 09:15"), ("Mon 10:00", "Tue 09:00"))
  expect painted_on_own_clock(someone("Ada"), Area { from: at(from), to: at(to) }, :free)
    == someone("Ada", free: [("Mon 09:00", 3), ("Tue 09:00", 3)])
}

test "a stroke on another clock lands on the person's own half hours" {
  spot = Area { from: at("Sun 20:00"), to: at("Sun 20:00") }
  expect painted(someone("Sita", offset: 23), wall_clock.fixed(:repeating, 23), spot, -20, :free)
    == someone("Sita", offset: 23, free: [("Mon 06:30", 1)])
}

test "what's brushed shows under the brush" (own: Offset, area: Area, offset: Offset, mark: Mark) {
  guest = someone("Ada", offset: own, if_needed: [("Mon 00:00", 100)])
  theirs = wall_clock.fixed(:repeating, own)
  shown = painted(guest, theirs, area, offset, mark).on(theirs).seen_from(offset, dates.seven_days)
  expect shown[clock.wrap(area.from)] == mark and shown[clock.wrap(area.to)] == mark
}

expect painted_on_own_clock(someone("Ada"), weekdays(9, 17), :free).week.count(it => it == :free)
  == 80

expect painted_on_own_clock(someone("Ada"), whole_week, :free).week.count(it => it == :free) == 336

test "in a real week, a stroke past the person's Sunday marks nothing" {
  own = wall_clock.fixed(dated("2027-01-18"), 44)
  area = Area { from: at("Sun 12:30"), to: at("Sun 23:00") }
  expect painted(someone("Kim"), own, area, 0, :free) == someone("Kim", free: [("Sun 23:30", 1)])
}

test "a stroke across a skipped hour leaves that hour as it was" {
  own = WallClock {
    timeline: dated("2027-03-08"),
    before: -20,
    changes_at: at("Sun 07:00"),
    after: -16,
  }

  expect painted(someone("Ann"), own, Area { from: at("Sun 06:30"), to: at("Sun 07:00") }, 0, :free)
    == someone("Ann", free: [("Sun 01:30", 1), ("Sun 03:00", 1)])
}
