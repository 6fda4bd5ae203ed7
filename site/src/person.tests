import ./helpers { at, invitee }

test "the worst half hour decides the answer" {
  ada = invitee("Ada", free: [("Mon 09:00", 2)], if_needed: [("Mon 10:00", 1)])
  expect ada.answer(at("Mon 09:00"), 4) == :free
  expect ada.answer(at("Mon 09:30"), 4) == :if_needed
  expect ada.answer(at("Mon 09:45"), 4) == :busy
  expect ada.answer(at("Mon 08:45"), 4) == :busy
}

test "a busy half hour in the middle rules a meeting out" {
  ada = invitee("Ada", free: [("Mon 09:00", 1), ("Mon 10:00", 1)])
  expect ada.answer(at("Mon 09:00"), 6) == :busy
}

test "Monday morning in Sydney is Sunday night in UTC" {
  mia = invitee("Mia", offset: 44, free: [("Mon 10:30", 2)])
  expect mia.answer(at("Sun 23:30"), 4) == :free
  expect mia.answer(at("Mon 10:30"), 4) == :busy
}

test "Kathmandu's half hours aren't rounded" {
  sita = invitee("Sita", offset: 23, free: [("Tue 09:00", 2)])
  expect sita.answer(at("Tue 03:15"), 4) == :free
  expect sita.answer(at(each("Tue 03:00", "Tue 03:30")), 4) == :busy
}

test "free time at the ends of the week is kept on every clock" (own: Offset, other: Offset) {
  ada = invitee("Ada", offset: own, free: [("Sun 22:00", 9)])
  expect ada.free_half_hours() == 9
    and ada.seen_from(other, dates.seven_days).count(mark => mark == :free) == 18
}

test "someone who could come to either session gets the one for which they're free" {
  ada = invitee("Ada", free: [("Tue 09:00", 2)], if_needed: [("Mon 09:00", 2)])
  expect ada.best_session([at("Mon 09:00"), at("Tue 09:00")], 4) == at("Tue 09:00")
}
