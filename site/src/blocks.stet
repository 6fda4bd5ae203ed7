// Turns a week of quarter hours into the rectangles that a grid draws.
import ./clock { Length, Offset, quarters_per_day }
import ./dates { Days, Start, Timeline }
import ./person { Invitee }
import ./wall_clock { WallClock }

// A stretch of one day, through which a value stays the same. Its start is counted from the top of
// the grid's first column.
pub data Block<T> { start: Size, length: Int, value: T }

// The blocks follow each other from the start of the grid up to `end`, with no gap or overlap.
spec fn cover<T>(blocks: [Block<T>], end: Int) -> Bool {
  last = blocks.last() else return end == 0
  blocks[0].start == 0 and last.start + last.length == end and every i in 1..blocks.size {
    blocks[i].start == blocks[i - 1].start + blocks[i - 1].length
  }
}

spec fn is_true_to<T: Equal>(block: Block<T>, values: [T]) -> Bool {
  end = block.start + block.length
  block.start < end <= values.size
    and block.start / quarters_per_day == (end - 1) / quarters_per_day
    and every quarter in block.start..end { values[quarter] == block.value }
}

pub fn of_week<T: Equal + Copy>(values: [T]) -> List<Block<T>> {
  // Each quarter hour is drawn just once, with its own value, in its own day's column.
  claim cover(result, values.size)
  claim every block in result { is_true_to(block, values) }

  var blocks = List<Block<T>>()
  for start, value in values {
    invariant cover(blocks, start)
    invariant every block in blocks { is_true_to(block, values) }

    if start % quarters_per_day != 0 and value == values[start - 1] {
      blocks[blocks.size - 1].length += 1
    } else {
      blocks.push(Block { start, length: 1, value })
    }
  }

  blocks
}

// How many people are free or possible in each quarter hour of some days on the given clock.
pub fn overlay(people: [Invitee], offset: Offset, days: Days) -> List<Int> {
  claim result.size == days.count() * quarters_per_day
  claim every i, count in result {
    minute = (days.begins() + i - offset) * 15
    count == people.count(guest => person.mark_at_minute(guest, minute) != :busy)
  }

  List.filled_by(days.count() * quarters_per_day, i => {
    people.count(guest => guest.mark_at(days.begins() + i - offset) != :busy)
  })
}

spec fn is_offered(people: [Invitee], offset: Int, time: Int) -> Bool {
  any guest in people { person.mark_at_minute(guest, (time - offset) * 15) != :busy }
}

spec fn is_needed(people: [Invitee], offset: Int, day: Int) -> Bool {
  any time in day * 96..(day + 1) * 96 { is_offered(people, offset, time) }
}

fn has_time_on(people: [Invitee], offset: Offset, day: Int) -> Bool {
  claim result == is_needed(people, offset, day)

  for time in day * quarters_per_day..(day + 1) * quarters_per_day {
    if people.any(guest => guest.mark_at(time - offset) != :busy) { return true }
  }

  false
}

// The columns for a grid of these people's time, on the given clock.
pub fn days_for(people: [Invitee], offset: Offset, timeline: Timeline) -> Days {
  claim if timeline is :repeating { result == dates.seven_days }

  // Nobody's time is cut off, and a day is only added to reach some.
  claim if timeline is :dated(_) and every guest in people { guest.clock.timeline is :dated(_) } {
    every day: Int {
      not is_needed(people, offset, day) or result.first <= day <= result.last
    }
  }

  claim result.first == 0 or is_needed(people, offset, result.first)
  claim result.last == 6 or is_needed(people, offset, result.last)

  if timeline is :repeating { return dates.seven_days }
  Days {
    first: [-2, -1].first_where(day => has_time_on(people, offset, day)) else 0,
    last: [8, 7].first_where(day => has_time_on(people, offset, day)) else 6,
  }
}

// A part of a session that's drawn as one rectangle. Its start is counted as a block's is.
pub data Piece { start: Size, length: Int }

// Where a session lies on a grid that has the given clock, from its beginning to its end. It's cut
// at midnight and where the clock changes.
pub fn of_session(start: Start, length: Length, shown: WallClock, days: Days) -> List<Piece> {
  var pieces = List<Piece>()
  for utc in start..start + length {
    time = shown.timeline.place(shown.local(utc))
    if not days.has(time) { continue }
    at = time - days.begins()
    if pieces.last() is some(last)
        and last.start + last.length == at
        and at % quarters_per_day != 0 {
      pieces[pieces.size - 1].length += 1
    } else {
      pieces.push(Piece { start: at, length: 1 })
    }
  }

  pieces
}
