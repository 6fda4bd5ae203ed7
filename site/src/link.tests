import ./brush { Area }
import ./example
import ./helpers { date, someone }

test "a plan reads back from its link" (
  title: Text,
  name: Text,
  city: Text,
  is_required: Bool,
  offset: Offset,
  length: Length,
  strokes: List<(Area, Mark)>,
) {
  var guest = Person { ..someone("{name}.", offset: offset, is_required: is_required), city }
  for (area, mark) in strokes { guest = brush.painted_on_own_clock(guest, area, mark) }
  var meeting = Plan { title, length }
  for _ in 0..2 { meeting.admit(guest) }
  expect decode(encode(meeting)) == meeting
}

expect decode(encode(example.team)) == example.team
expect encode(example.team).size < 2000

expect decode(each("", "top", encode(example.team)[..500])) is none
expect unpack([63, 63, 63, 63, 63, 21]) == List.filled(336, Mark.free)
expect unpack([63, 63, 63, 63, 63, each(20, 22, 213)]) is none

test "a link that has already been sent still opens" {
  sent = "eyJ0aXRsZSI6IlJldHJvIiwibGVuZ3RoIjo2LCJwZW9wbGUiOlt7Im5hbWUiOiJab8OrIiwiY2l0eSI6Ikth"
    + "dGhtYW5kdSIsIm9mZnNldCI6MjMsImlzX3JlcXVpcmVkIjp0cnVlLCJydW5zIjoia2dLL3Y3Ky92MEU9In1dfQ"
  guest = someone("Zoë", offset: 23, free: [("Mon 09:00", 2)], if_needed: [("Sun 23:30", 1)])
  people: List<Person> = [Person { ..guest, city: "Kathmandu", is_required: true }]
  expect decode(sent) == Plan { title: "Retro", length: 6, people }
}

test "any bytes make a week only if they hold marks for just seven days" (runs: List<u8>) {
  is_whole = runs.all(run => run < 192) and runs.sum(run => Int(run % 64)) == 21
  expect (unpack(List.filled(5, u8(63)) + runs) is not none) == is_whole
}

test "a link holds the plan's week" {
  meeting = Plan { ..example.team, monday: date(each("2019-12-30", "2027-03-29", "2099-12-28")) }
  expect decode(encode(meeting)) == meeting
}

test "a link is damaged if its week isn't one that could be picked" {
  day = each("2027-03-29", "2027-03-30", "2019-12-23", "2100-01-04", "soon")
  linked = codec.base64_url(`{"title":"","length":4,"people":[],"monday":"` + day + `"}`)
  expect (decode(linked) is not none) == (day == "2027-03-29")
}

test "a link holds the plan's pin" (start: Start) {
  meeting = Plan { ..example.team, monday: date("2027-03-29"), pin: start }
  expect decode(encode(meeting)) == meeting
}

test "a link is damaged if its pin isn't a time that could be picked" {
  start = each(-1000, -1, 0, 671, 672, 1000)
  linked = codec.base64_url(`{"title":"","length":4,"people":[],"pin":` + "{start}}")
  expect decode(linked) == if start is 0 | 671 { Plan { pin: start } } else { none }
}
