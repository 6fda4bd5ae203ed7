import ./brush { Area }
import ./example
import ./helpers { someone }

test "a plan reads back from its link" (
  title: Text,
  name: Text,
  city: Text,
  is_required: Bool,
  offset: Offset,
  length: Length,
  strokes: List<(Area, Mark)>,
) {
  var guest = Person { ..someone("{name}.", offset: offset, is_required: is_required), city }
  for (area, mark) in strokes { guest = brush.painted(guest, area, 0, mark) }
  var meeting = Plan { title, length }
  for _ in 0..2 { meeting.admit(guest) }
  expect decode(encode(meeting)) == meeting
}

expect decode(encode(example.team)) == example.team
expect encode(example.team).size < 2000

expect decode(each("", "top", encode(example.team)[..500])) is none
expect unpack([63, 63, 63, 63, 63, 21]) == List.filled(336, Mark.free)
expect unpack([63, 63, 63, 63, 63, each(20, 22, 213)]) is none
