import ./helpers { at, invitee, on, pair_text }

test "the best pair needn't include the best single session" {
  people = [
    on(["Mon"]), on(["Mon", "Wed"]), on(["Mon", "Wed"]),
    on(["Fri"]), on(["Fri", "Wed"]), on(["Fri", "Wed"]),
  ]
  expect pair_text(widest(people, 4, :repeating)) == "Mon 09:00 + Fri 09:00"
}

test "there's no pair when one session does as well" {
  expect widest([], 4, :repeating) is none
  expect widest([on(["Mon", "Tue"]), on(["Tue", "Wed"])], 4, :repeating) is none
  expect widest([on(["Mon", "Tue"]), on(["Tue", "Wed"]), on([])], 4, :repeating) is none
}

test "a tie goes to the pair that reaches the required people" {
  people = [on(["Mon"]), on(["Tue"]), on(["Wed"], is_required: true)]
  expect pair_text(widest(people, 4, :repeating)) == "Mon 09:00 + Wed 09:00"
}

test "the widest pair may miss a required person, but the workable one doesn't" {
  people = [on(["Mon"]), on(["Mon"]), on(["Tue"]), on(["Tue"]), on(["Wed"], is_required: true)]
  expect pair_text(widest(people, 4, :repeating)) == "Mon 09:00 + Tue 09:00"
  expect pair_text(widest_workable(people, 4, :repeating, 1)) == "Mon 09:00 + Wed 09:00"
  expect widest_workable(people, 4, :repeating, 3) is none
}

test "sessions overlap only when that reaches more people" {
  ada = invitee("Ada", free: [("Mon 09:00", 2)])
  brief = invitee("Bo", free: [("Mon 09:30", 2)])
  longer = invitee("Bo", free: [("Mon 09:30", 3)])
  expect pair_text(widest([ada, longer], 4, :repeating)) == "Mon 09:00 + Mon 10:00"
  expect pair_text(widest([ada, brief], 4, :repeating)) == "Mon 09:00 + Mon 09:30"
  expect widest_workable([ada, brief], 4, :repeating, 1) is none
}

test "a tie goes to free time, and then to kind hours" {
  bo = invitee("Bo", free: [("Wed 03:00", 2), ("Thu 08:00", 2)], if_needed: [("Tue 09:00", 2)])
  expect pair_text(widest([on(["Mon"]), bo], 4, :repeating)) == "Mon 09:00 + Thu 08:00"
}

fn is_workable(people: [Invitee], first: Str, second: Str) -> Bool {
  Pair { first: at(first), second: at(second) }.is_workable(people, 4, :repeating)
}

test "a workable pair needs each required person at one session, and nobody else" {
  people = [on(["Mon"], is_required: true), on(["Tue"], is_required: true), on(["Wed"])]
  expect is_workable(people, "Mon 09:00", "Tue 09:00")
  expect not is_workable(people, "Mon 09:00", "Wed 09:00")
  expect not is_workable(people, "Mon 09:15", "Tue 09:00")
}

test "a workable pair's sessions may touch, but not overlap, even at the end of the week" {
  expect is_workable([], "Mon 09:00", "Mon 10:00") and is_workable([], "Mon 00:30", "Sun 23:30")
  expect not is_workable([], "Mon 09:00", each("Mon 09:00", "Mon 09:45"))
  expect not is_workable([], "Mon 00:15", "Sun 23:30")
}
