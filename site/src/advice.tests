import ./helpers { on, times }

test "a pair is proposed even if it can't reach everyone" {
  found = advise([on(["Mon"]), on(["Tue"]), on(["Tue"]), on(["Wed"]), on(["Wed"])], 4)
  expect times(found.pair) == "Tue 09:00 + Wed 09:00" and found.fallback is none
  expect found.singles.map(clock.day_and_time_text) == ["Tue 09:00", "Wed 09:00", "Mon 09:00"]
}

test "no pair is proposed for the sake of someone who has no time" {
  found = advise([on(["Mon", "Tue"]), on(["Tue"]), on([], is_required: each(false, true))], 4)
  expect found.pair is none and found.fallback is none
}
