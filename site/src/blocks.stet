// Turns a week of quarter hours into the rectangles that a grid draws.
import ./clock { Offset, Quarter, quarters_per_day, quarters_per_week }
import ./person { Invitee }

// A stretch of one day, through which a value stays the same.
pub data Block<T> { start: Quarter, length: Int, value: T }

// The blocks follow each other from the start of the week up to `end`, with no gap or overlap.
spec fn cover<T>(blocks: [Block<T>], end: Int) -> Bool {
  last = blocks.last() else return end == 0
  blocks[0].start == 0 and last.start + last.length == end and every i in 1..blocks.size {
    blocks[i].start == blocks[i - 1].start + blocks[i - 1].length
  }
}

spec fn is_true_to<T: Equal>(block: Block<T>, values: [T]) -> Bool {
  end = block.start + block.length
  block.start < end <= values.size
    and block.start / quarters_per_day == (end - 1) / quarters_per_day
    and every quarter in block.start..end { values[quarter] == block.value }
}

pub fn of_week<T: Equal + Copy>(values: [T]) -> List<Block<T>> {
  // Each quarter hour is drawn just once, with its own value, in its own day's column.
  claim cover(result, values.size)
  claim every block in result { is_true_to(block, values) }

  var blocks = List<Block<T>>()
  for start, value in values {
    invariant cover(blocks, start)
    invariant every block in blocks { is_true_to(block, values) }

    if start % quarters_per_day != 0 and value == values[start - 1] {
      blocks[blocks.size - 1].length += 1
    } else {
      blocks.push(Block { start, length: 1, value })
    }
  }

  blocks
}

// How many people are free or possible in each quarter hour of the given clock.
pub fn overlay(people: [Invitee], offset: Offset) -> List<Int> {
  claim result.size == quarters_per_week
  claim every quarter, count in result {
    count == people.count(guest => person.mark_at_minute(guest, (quarter - offset) * 15) != :busy)
  }

  List.filled_by(quarters_per_week, quarter => {
    people.count(guest => guest.mark_at(quarter - offset) != :busy)
  })
}
