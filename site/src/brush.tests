import ./helpers { at, someone }
import ./wall_clock

test "a stroke marks a rectangle, whichever way it's dragged" {
  (from, to) =
    each(("Mon 09:00", "Tue 10:15"), ("Tue 10:00", "Mon 09:15"), ("Mon 10:00", "Tue 09:00"))
  expect painted(someone("Ada"), Area { from: at(from), to: at(to) }, 0, :free)
    == someone("Ada", free: [("Mon 09:00", 3), ("Tue 09:00", 3)])
}

test "a stroke on another clock lands on the person's own half hours" {
  spot = Area { from: at("Sun 20:00"), to: at("Sun 20:00") }
  expect painted(someone("Sita", offset: 23), spot, -20, :free)
    == someone("Sita", offset: 23, free: [("Mon 06:30", 1)])
}

test "what's brushed shows under the brush" (own: Offset, area: Area, offset: Offset, mark: Mark) {
  guest = someone("Ada", offset: own, if_needed: [("Mon 00:00", 100)])
  shown = painted(guest, area, offset, mark).on(wall_clock.fixed(:repeating, own)).seen_from(offset)
  expect shown[area.from] == mark and shown[area.to] == mark
}

expect painted(someone("Ada"), weekdays(9, 17), 0, :free).week.count(it => it == :free) == 80
expect painted(someone("Ada"), whole_week, 0, :free).week.count(it => it == :free) == 336
