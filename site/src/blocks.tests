import ./helpers { at, dated, invitee }

test "blocks end where the count changes, and at midnight" {
  people = [invitee("Ada", free: [("Mon 22:00", 4)]), invitee("Bo", if_needed: [("Mon 22:00", 1)])]
  expect of_week(overlay(people, 4, dates.seven_days)).filter(block => block.value > 0) == [
    Block { start: at("Mon 23:00"), length: 2, value: 2 },
    Block { start: at("Mon 23:30"), length: 2, value: 1 },
    Block { start: at("Tue 00:00"), length: 4, value: 1 },
  ]
}

const week = dated("2027-03-08")

test "a grid has up to two more days at each end, if someone's time is on them" {
  first = Invitee {
    ..invitee("Ada", if_needed: [("Mon 00:00", 1)]),
    clock: wall_clock.fixed(week, 56),
  }

  last = Invitee { ..invitee("Bo", free: [("Sun 23:30", 1)]), clock: wall_clock.fixed(week, -48) }
  expect days_for([first, last], -48, week) == Days { first: -2, last: 6 }
  expect days_for([first, last], 0, week) == Days { first: -1, last: 7 }
  expect days_for([first, last], 56, week) == Days { first: 0, last: 8 }
  expect days_for([first], 55, week) == Days { first: -1, last: 6 }
  expect days_for([], 0, week) == dates.seven_days
}

fn outline(start: Start, length: Length, shown: WallClock) -> List<(Int, Int)> {
  of_session(start, length, shown, dates.seven_days).map(it => (it.start, it.length))
}

test "a session only wraps round a repeating week" {
  expect outline(670, 4, wall_clock.fixed(:repeating, 0)) == [(670, 2), (0, 2)]
  expect outline(670, 4, wall_clock.fixed(week, 0)) == [(670, 2)]
  expect outline(-8, 4, wall_clock.fixed(week, 0)).is_empty()
}

test "on a clock that changes, a session covers just the times that it shows meanwhile" {
  spring = WallClock { timeline: week, before: -20, changes_at: at("Sun 07:00"), after: -16 }
  expect outline(at("Sun 06:00"), 8, spring) == [(at("Sun 01:00"), 4), (at("Sun 03:00"), 4)]
  autumn = WallClock { timeline: week, before: -16, changes_at: at("Sun 06:00"), after: -20 }
  expect outline(at("Sun 05:30"), 3, autumn) == [(at("Sun 01:30"), 2), (at("Sun 01:00"), 1)]
}
