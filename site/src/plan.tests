import ./helpers { date }

expect json.try_decode<Plan>(`{"title":"Retro","length":6,"people":[]}`)
  == Plan { title: "Retro", length: 6, pin: none }

// Without a week, this would be before the first day.
expect json.try_decode<Plan>(`{"pin":-1}`) is none

test "another week removes the pin, and the same week doesn't" {
  weeks: List<Monday?> = [none, date("2027-03-15"), date("2027-03-22")]
  (before, after) = (each(weeks), each(weeks))
  var meeting = Plan { monday: before }
  meeting.set_pin(36)
  meeting.set_week(after)
  expect meeting == Plan { monday: after, pin: if before == after { 36 } else { none } }
}
