import ./helpers { dated, day_and_time, invitee, on, pair_text }
import ./wall_clock

test "a pair is proposed even if it can't reach everyone" {
  found = advise([on(["Mon"]), on(["Tue"]), on(["Tue"]), on(["Wed"]), on(["Wed"])], 4, :repeating)
  expect pair_text(found.pair) == "Tue 09:00 + Wed 09:00" and found.second_pair is none
  expect found.singles.map(day_and_time) == ["Tue 09:00", "Wed 09:00", "Mon 09:00"]
}

test "no pair is proposed for the sake of someone who has no time" {
  found =
    advise([on(["Mon", "Tue"]), on(["Tue"]), on([], is_required: each(false, true))], 4, :repeating)
  expect found.pair is none and found.second_pair is none
}

// Mon + Tue reaches four of these, but any required person who's added is free on another day.
fn crowd_and(others: [Invitee]) -> List<Invitee> {
  var people: List<Invitee> = [on(["Mon"]), on(["Mon"]), on(["Tue"]), on(["Tue"])]
  people.extend(others)
  people
}

test "a second pair is offered when there's no single suggestion" {
  found = advise(
    crowd_and([on(["Wed"], is_required: true), on(["Thu"], is_required: true)]),
    4,
    :repeating,
  )
  expect found.singles.is_empty()
  expect pair_text(found.pair) == "Mon 09:00 + Tue 09:00"
  expect pair_text(found.second_pair) == "Wed 09:00 + Thu 09:00"
}

test "there's no second pair when the required people would need three sessions" {
  found =
    advise(crowd_and(["Wed", "Thu", "Fri"].map(day => on([day], is_required: true))), 4, :repeating)
  expect found.singles.is_empty() and found.second_pair is none
  expect pair_text(found.pair) == "Mon 09:00 + Tue 09:00"
}

test "a second pair has to beat the best single suggestion, and not just the worst" {
  people = [
    invitee("Ada", free: [("Mon 09:00", 2), ("Fri 09:00", 2)]),
    invitee("Bo", free: [("Mon 09:00", 2)]),
    invitee("Cy", free: [("Mon 09:30", 2)]),
  ]
  found = advise(people, 4, :repeating)
  expect pair_text(found.pair) == "Mon 09:00 + Mon 09:30" and found.second_pair is none
}

test "only those who have no whole stretch are unreachable" {
  people = [
    invitee("Busy"),
    invitee("First", free: [("Mon 00:00", 2)]),
    invitee("Scraps", free: [("Mon 09:00", 1), ("Mon 10:00", 1)]),
    invitee("Mixed", free: [("Mon 09:00", 1)], if_needed: [("Mon 09:30", 1)]),
    invitee("Last", offset: 23, free: [("Mon 05:30", 2)]),  // That's Sunday 23:45 in UTC.
  ]
  expect unreachable(people, 4, :repeating).map(it => it.name) == ["Busy", "Scraps"]
  expect unreachable(people, 2, :repeating).map(it => it.name) == ["Busy"]
  expect unreachable(people, 5, :repeating) == people
}

test "the first and last moments of a real week are tried, and they aren't joined" {
  week = dated("2027-01-18")
  edges = invitee("Ada", free: [("Sun 23:30", 2)])
  people = [56, -48].map(offset => Invitee { ..edges, clock: wall_clock.fixed(week, offset) })
  expect advise(people, 1, week).singles.sorted() == [-56, -55, 48, 49, 614, 615, 718, 719]
  expect unreachable(people, 3, week) == people
}
