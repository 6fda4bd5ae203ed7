import ./helpers { at, invitee }

fn verdict_on(people: [Invitee], length: Length = 4) -> Text {
  said = verdict(people, length, :repeating, advice.advise(people, length, :repeating))
  "{said.headline} / {said.detail}"
}

test "there are no times yet until someone has a whole stretch" {
  people = [invitee("Ada", if_needed: [("Mon 09:00", 2)])]
  expect verdict_on(people, length: 6)
    == "No times yet / Times appear once someone has 90 minutes to spare."
  expect verdict_on(people) == "Everyone can meet / One session is enough."
}

test "a required person who has no time isn't said to clash with the others" {
  people = [
    invitee("Ada", is_required: true),
    invitee("Bo", is_required: true, free: [("Mon 09:00", 2)]),
  ]
  expect verdict_on(people)
    == "No time suits everyone / Ada can’t spare 1 hour at any time. "
      + "A second session wouldn’t reach anyone more."
}

test "a verdict gives all the reasons that hold, and names only those whom each is about" {
  people = [
    invitee("Ada", is_required: true, free: [("Mon 09:00", 2)]),
    invitee("Bo"),
    invitee("Cy", is_required: true, free: [("Tue 09:00", 2)]),
    invitee("Di", free: [("Tue 09:00", 2)]),
    invitee("Ed", free: [("Tue 09:00", 1)]),
  ]
  expect verdict_on(people)
    == "No time suits everyone / Bo and Ed can’t spare 1 hour at any time. "
      + "Ada and Cy are required, but share no time. Two sessions reach 3 of 5 at most."
}

test "an invitation gives each person their own day, on both sides of the end of the week" {
  people = [
    invitee("Kai", offset: -38, free: [("Sun 13:30", 3)]),
    invitee("Sita", offset: 23, free: [("Mon 04:30", 3)], if_needed: [("Mon 06:00", 1)]),
    invitee("Ada", is_required: true, free: [("Sun 23:00", 2)]),
  ]
  expect invitation("", people, [at("Sun 23:00")], 6, wall_clock.fixed(:repeating, 0)) == """
    Meeting

    Sun 23:00–00:30 (UTC)
    - Kai: Sun 13:30–15:00 (UTC−9:30)
    - Sita: Mon 04:45–06:15 (UTC+5:45), if needed

    2 of 3 can come. Ada (required) would miss it.
    """
}

test "an invitation to a time that suits nobody says so" {
  people = [invitee("Ada"), invitee("Bo")]
  expect invitation("Retro", people, [at("Mon 00:00")], 4, wall_clock.fixed(:repeating, -4))
    == "Retro\n\nSun 23:00–00:00 (UTC−1)\n\nNobody can come."
}
