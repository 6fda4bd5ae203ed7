import ./helpers { at, day_and_time, invitee }

fn listed(people: [Invitee], pin: Str) -> List<Text> {
  found = advice.advise(people, 4, :repeating)
  listed_times(people, 4, :repeating, found, at(pin)).map(day_and_time)
}

test "the times after a pin are ranked afresh, so a start that a better one hid can appear" {
  people = [invitee("Ann", free: [("Mon 09:00", 6)])]
  expect listed(people, "Mon 09:30") == ["Mon 09:30", "Mon 10:30"]
}

test "a pin leads even if nobody can come" {
  expect listed([invitee("Ann", free: [("Mon 09:00", 2)])], "Sat 03:00")
    == ["Sat 03:00", "Mon 09:00"]
  expect listed([], "Sat 03:00") == ["Sat 03:00"]
}

test "a pin on Sunday night overlaps Monday morning" {
  people = [invitee("Ann", free: [("Mon 00:00", 3)])]
  expect listed(people, "Sun 23:30") == ["Sun 23:30", "Mon 00:30"]
}

test "a pin that a required person would miss isn't listed, and hides nothing" {
  people = [invitee("Ann", is_required: true, free: [("Mon 09:00", 2)])]
  expect listed(people, "Mon 09:30") == ["Mon 09:00"]
}

test "the time that a pin hides needn't suit everyone, and is judged by head count alone" {
  (bo_could, hidden) = each(("Wed 09:00", "Mon 09:00"), ("Tue 09:00", "none"))
  people = [
    invitee("Ann", free: [("Mon 09:00", 3)], if_needed: [("Tue 09:00", 2)]),
    invitee("Bo", free: [("Mon 09:00", 2)], if_needed: [(bo_could, 2)]),
    invitee("Cy"),
  ]
  found = advice.advise(people, 4, :repeating)
  pinned = listed_times(people, 4, :repeating, found, at("Mon 09:30"))
  expect (hidden_best(people, 4, found, pinned).map(day_and_time) else "none") == hidden
}
