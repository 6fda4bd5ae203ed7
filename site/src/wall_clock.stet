// What a clock on some wall shows through the plan's week, in which it may be put forward or back.
import ./clock { Length, Offset, quarters_per_week }
import ./dates { Instant, Start, Timeline }

// `changes_at` is in UTC. One change is enough, since no listed city's are under four weeks apart.
pub data WallClock { timeline: Timeline, before: Offset, changes_at: Int, after: Offset }

pub fn fixed(timeline: Timeline, offset: Offset) -> WallClock {
  claim result.timeline == timeline
  claim every minute: Int { result.reading(minute) == minute + offset * 15 }

  WallClock { timeline, before: offset, changes_at: 0, after: offset }
}

// The clock that has the given offset at each time that a session could cover, or none if that
// isn't known. A browser is slow to answer, so this finds the change by halving.
pub fn following(timeline: Timeline, offset_at: fn(Instant) -> Offset?) -> WallClock? {
  var early = dates.first_start, late = dates.last_end
  (before, after) = (try offset_at(early), try offset_at(late))
  if before == after { return fixed(timeline, before) }
  while late - early > 1 {
    middle = early + (late - early) / 2
    if offset_at(middle) == before { early = middle } else { late = middle }
  }

  WallClock { timeline, before, changes_at: late, after }
}

pub spec fn WallClock.minutes_ahead(self, minute: Int) -> Int {
  if minute < @changes_at * 15 { @before * 15 } else { @after * 15 }
}

// What it shows at a minute in UTC, in minutes since its own Monday began.
pub spec fn WallClock.reading(self, minute: Int) -> Int { minute + @minutes_ahead(minute) }

pub fn WallClock.offset_at(self, utc: Int) -> Offset {
  if utc < @changes_at { @before } else { @after }
}

pub fn WallClock.local(self, utc: Instant) -> Int {
  claim result * 15 == @reading(utc * 15)

  utc + @offset_at(utc)
}

type HalfHour = Int where 0 <= it < quarters_per_week / 2

// Which half hour of its own week it's in, or none before or after a real week.
pub fn WallClock.half_hour_at(self, utc: Instant) -> HalfHour? {
  local = @local(utc)
  if @timeline is :repeating { return clock.wrap(local) / 2 }
  if 0 <= local < quarters_per_week { local / 2 } else { none }
}

pub fn WallClock.is_past_sunday(self, now: Moment) -> Bool {
  :dated(monday) = @timeline else return false
  utc = (now - monday.start_of_day()).ms().floor_div(15m.ms())
  utc + @offset_at(utc) >= quarters_per_week
}

// The offsets that it has from its own Monday to its own Sunday, in order.
pub fn WallClock.offsets(self) -> List<Offset> {
  claim every utc: Instant {
    if 0 <= @local(utc) < quarters_per_week { result.has(@offset_at(utc)) }
  }

  if @before == @after or @changes_at + @before <= 0 { return [@after] }
  if @changes_at + @after >= quarters_per_week { [@before] } else { [@before, @after] }
}

pub fn WallClock.offsets_text(self) -> Text { @offsets().map(clock.offset_text).join(" → ") }

pub spec fn WallClock.written_span(self, from_minute: Int, minutes: Int, with_year: Bool) -> [u8] {
  (from, to) = (@reading(from_minute), @reading(from_minute + minutes))
  @timeline.written_day(from, with_year) + " " + clock.face(from) + "–" + clock.face(to)
}

// What it shows as a meeting starts and as it ends.
pub fn WallClock.span_text(self, start: Start, length: Length, with_year: Bool = false) -> Text {
  claim result == @written_span(start * 15, length * 15, with_year)

  (from, to) = (@local(start), @local(start + length))
  "{@timeline.day_text(from, with_year: with_year)} {clock.time_text(from)}–{clock.time_text(to)}"
}
