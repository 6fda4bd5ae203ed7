// The team that a first visit shows. No single hour suits all twelve of them.
import ./brush { Area }
import ./clock { Offset, quarters_per_day, quarters_per_hour }
import ./person { Person }
import ./plan { Plan }

pub const team = Plan {
  title: "Launch kickoff",
  people: [
    Person {
      ..colleague("Amara", "London", 0, (7, 19), [(0, 9, 12), (2, 14, 18)]),
      is_required: true,
    },
    Person {
      ..colleague("Jonas", "Berlin", 4, (8, 19), [(0, 15, 19), (4, 13, 19)]),
      is_required: true,
    },
    colleague("Maya", "San Francisco", -32, (7, 18), [(1, 7, 9), (3, 13, 15)]),
    colleague("Diego", "Mexico City", -24, (8, 19), [(0, 8, 10), (2, 13, 16)]),
    colleague("Ruth", "New York", -20, (8, 18), [(2, 10, 12), (4, 14, 18)]),
    colleague("Luiza", "São Paulo", -12, (8, 19), [(1, 14, 16), (3, 8, 11)]),
    colleague("Tunde", "Lagos", 4, (8, 18), [(1, 11, 13), (3, 8, 10)]),
    colleague("Wanjiru", "Nairobi", 12, (8, 19), [(0, 12, 15), (4, 8, 11)]),
    colleague("Priya", "Bengaluru", 22, (8, 21), [(1, 12, 14), (3, 15, 17)]),
    colleague("Sagar", "Kathmandu", 23, (8, 19), [(0, 13, 15), (4, 15, 19)]),
    colleague("Wei", "Singapore", 32, (8, 20), [(1, 9, 11), (3, 14, 16)]),
    colleague("Yui", "Tokyo", 36, (8, 19), [(0, 16, 19), (2, 9, 12)]),
  ],
}

// Someone who's free from nine to five, and could stretch that to wider hours. Each appointment has
// a day, counted from Monday, and the hours at which it starts and ends.
fn colleague(
  name: Str,
  city: Str,
  offset: Offset,
  stretch: (Int, Int),
  appointments: [(Int, Int, Int)],
) -> Person {
  var guest = Person { name, city, offset, week: person.busy_week() }
  guest = brush.painted_on_own_clock(guest, brush.weekdays(stretch.0, stretch.1), :if_needed)
  guest = brush.painted_on_own_clock(guest, brush.weekdays(9, 17), :free)
  for (day, start, end) in appointments {
    midnight = day * quarters_per_day
    area = Area {
      from: midnight + start * quarters_per_hour,
      to: midnight + end * quarters_per_hour - 1,
    }

    guest = brush.painted_on_own_clock(guest, area, :busy)
  }

  guest
}
