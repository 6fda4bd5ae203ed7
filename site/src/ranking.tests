import ./helpers { at, day_and_time, invitee }

fn suggested_starts(people: [Invitee], length: Length = 4) -> List<Text> {
  suggestions(people, length, :repeating).map(day_and_time)
}

test "more people outrank fewer, and free outranks if needed" {
  people = [
    invitee("Ada", free: [("Mon 09:00", 2), ("Tue 09:00", 2), ("Wed 22:00", 2)]),
    invitee("Bo", free: [("Wed 22:00", 2)], if_needed: [("Tue 09:00", 2)]),
  ]
  expect suggested_starts(people) == ["Wed 22:00", "Tue 09:00", "Mon 09:00"]
  expect who_answers(people, at("Mon 09:00"), 4, :busy).map(it => it.name) == ["Bo"]
}

test "a required person outweighs any number of others" {
  people = [
    invitee("Ada", is_required: true, free: [("Fri 09:00", 2)]),
    invitee("Bo", free: [("Mon 09:00", 2)]),
    invitee("Cy", free: [("Mon 09:00", 2)]),
  ]
  expect suggested_starts(people) == ["Fri 09:00"]
}

test "nothing is suggested when the required people never meet" {
  people = [
    invitee("Ada", is_required: true, free: [("Fri 09:00", 2)]),
    invitee("Bo", is_required: true, free: [("Fri 09:30", 2)]),
  ]
  expect suggested_starts(people).is_empty()
  expect suggested_starts(people, length: 2) == ["Fri 09:30"]
}

test "nothing is suggested for nobody" {
  expect suggested_starts([]).is_empty() and suggested_starts([invitee("Ada")]).is_empty()
}

test "a tie goes to the kinder hour on the person's own clock, and then to the earlier time" {
  yui = invitee("Yui", offset: 36, free: [("Mon 20:00", 2), ("Tue 10:00", 5)])
  expect suggested_starts([yui]) == ["Tue 01:00", "Tue 02:00", "Mon 11:00"]
}

test "a meeting starts on the hour of the people in it" {
  sita = invitee("Sita", offset: 23, free: [("Tue 09:00", 4)])
  expect suggested_starts([sita]) == ["Tue 03:15", "Tue 04:15"]
}

test "a meeting can run over the end of the week" {
  expect suggested_starts([invitee("Ada", free: [("Sun 23:30", 2)])]) == ["Sun 23:30"]
}

test "each person is listed under their worst mark for the meeting" {
  people = [
    invitee("Ada", free: [("Mon 09:00", 1)]),
    invitee("Bo", free: [("Mon 09:00", 1)], if_needed: [("Mon 09:30", 1)]),
    invitee("Cy", free: [("Mon 09:00", 2)]),
    invitee("Di", if_needed: [("Mon 09:00", 2)]),
  ]
  groups = Mark.all.map(answer => who_answers(people, at("Mon 09:00"), 4, answer))
  expect groups.map(group => group.map(it => it.name).join(" ")) == ["Cy", "Bo Di", "Ada"]
}
