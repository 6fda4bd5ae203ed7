// Turns a week of quarter hours into the rectangles that a grid draws.
import ./clock { Offset, Quarter, quarters_per_day, quarters_per_week }
import ./person { Person }

// A stretch of one day, through which a value stays the same.
pub data Block<T> { start: Quarter, length: Int, value: T }

pub fn of_week<T: Equal + Copy>(values: [T]) -> List<Block<T>> {
  var blocks = List<Block<T>>()
  for start, value in values {
    if start % quarters_per_day != 0 and value == values[start - 1] {
      blocks[blocks.size - 1].length += 1
    } else {
      blocks.push(Block { start, length: 1, value })
    }
  }

  blocks
}

// How many people are free or possible in each quarter hour of the given clock.
pub fn overlay(people: [Person], offset: Offset) -> List<Int> {
  claim result.size == quarters_per_week
  claim every quarter, count in result {
    count == people.count(guest => person.mark_at_minute(guest, (quarter - offset) * 15) != :busy)
  }

  List.filled_by(quarters_per_week, quarter => {
    people.count(guest => guest.mark_at(quarter - offset) != :busy)
  })
}
