import ./helpers { at, someone }

fn times(people: [Person], length: Length = 4) -> List<Text> {
  suggestions(people, length).map(clock.day_and_time_text)
}

test "more people outrank fewer, and free outranks if needed" {
  people = [
    someone("Ada", free: [("Mon 09:00", 2), ("Tue 09:00", 2), ("Wed 22:00", 2)]),
    someone("Bo", free: [("Wed 22:00", 2)], if_needed: [("Tue 09:00", 2)]),
  ]
  expect times(people) == ["Wed 22:00", "Tue 09:00", "Mon 09:00"]
  expect who_answers(people, at("Mon 09:00"), 4, :busy).map(it => it.name) == ["Bo"]
}

test "a required person outweighs any number of others" {
  people = [
    someone("Ada", is_required: true, free: [("Fri 09:00", 2)]),
    someone("Bo", free: [("Mon 09:00", 2)]),
    someone("Cy", free: [("Mon 09:00", 2)]),
  ]
  expect times(people) == ["Fri 09:00"]
}

test "nothing is suggested when the required people never meet" {
  people = [
    someone("Ada", is_required: true, free: [("Fri 09:00", 2)]),
    someone("Bo", is_required: true, free: [("Fri 09:30", 2)]),
  ]
  expect times(people).is_empty()
  expect times(people, length: 2) == ["Fri 09:30"]
}

test "nothing is suggested for nobody" {
  expect times([]).is_empty() and times([someone("Ada")]).is_empty()
}

test "a tie goes to the kinder hour on the person's own clock, and then to the earlier time" {
  yui = someone("Yui", offset: 36, free: [("Mon 20:00", 2), ("Tue 10:00", 5)])
  expect times([yui]) == ["Tue 01:00", "Tue 02:00", "Mon 11:00"]
}

test "a meeting starts on the hour of the people in it" {
  sita = someone("Sita", offset: 23, free: [("Tue 09:00", 4)])
  expect times([sita]) == ["Tue 03:15", "Tue 04:15"]
}

test "a meeting can run over the end of the week" {
  expect times([someone("Ada", free: [("Sun 23:30", 2)])]) == ["Sun 23:30"]
}

test "each person is listed under their worst mark for the meeting" {
  people = [
    someone("Ada", free: [("Mon 09:00", 1)]),
    someone("Bo", free: [("Mon 09:00", 1)], if_needed: [("Mon 09:30", 1)]),
    someone("Cy", free: [("Mon 09:00", 2)]),
    someone("Di", if_needed: [("Mon 09:00", 2)]),
  ]
  groups = Mark.all.map(answer => who_answers(people, at("Mon 09:00"), 4, answer))
  expect groups.map(group => group.map(it => it.name).join(" ")) == ["Cy", "Bo Di", "Ada"]
}
