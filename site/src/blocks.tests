import ./helpers { at, invitee }

test "blocks end where the count changes, and at midnight" {
  people = [invitee("Ada", free: [("Mon 22:00", 4)]), invitee("Bo", if_needed: [("Mon 22:00", 1)])]
  expect of_week(overlay(people, 4)).filter(block => block.value > 0) == [
    Block { start: at("Mon 23:00"), length: 2, value: 2 },
    Block { start: at("Mon 23:30"), length: 2, value: 1 },
    Block { start: at("Tue 00:00"), length: 4, value: 1 },
  ]
}
