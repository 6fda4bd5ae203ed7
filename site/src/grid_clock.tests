import ./helpers { at, dated, someone }

// This clock skips from 02:00 to 03:00 on Sunday.
const new_york = WallClock {
  timeline: dated("2027-03-08"),
  before: -20,
  changes_at: at("Sun 07:00"),
  after: -16,
}

fn half_hour(time: Str) -> Area { Area { from: at(time), to: at(time) } }

test "on a person's own clock, a half hour that's skipped is brushed and drawn like any other" {
  own = their_own(new_york)
  ann = own.painted(someone("Ann"), half_hour("Sun 02:00"), :free)
  expect ann == someone("Ann", free: [("Sun 02:00", 1)]) and own.shown == new_york
  expect own.mark_at(ann, at("Sun 02:00")) == :free
  expect own.marks(ann, own.days_for(ann)).find(:free) == at("Sun 02:00")
}

test "on the viewing clock, a person's half hours are brushed and drawn when they really happen" {
  berlin = viewing(new_york, 4)
  ann = berlin.painted(someone("Ann"), half_hour("Sun 08:00"), :free)
  expect ann == someone("Ann", free: [("Sun 03:00", 1)]) and berlin.shown.offsets() == [4]
  expect berlin.mark_at(ann, at("Sun 08:00")) == :free
  expect berlin.marks(ann, berlin.days_for(ann)).find(:free) == at("Sun 08:00")
  expect berlin.days_for(someone("Ann", free: [("Sun 23:00", 1)])).last == 7
}
