// All that the page recommends for a plan.
import ./clock { Length, Quarter, share_a_minute }
import ./pairs { Pair }
import ./person { Person, is_available }
import ./ranking { has_all_required, head_count, is_as_good }

pub data Advice {
  singles: List<Quarter>,
  pair: Pair?,
  // This is offered too when `pair` misses a required person, or its sessions overlap.
  fallback: Pair?,
}

spec fn suits_everyone(people: [Person], start: Quarter, length: Length) -> Bool {
  people.size > 0 and every guest in people { is_available(guest, start, length) }
}

spec fn beats_every_time(people: [Person], pair: Pair, length: Length) -> Bool {
  every start: Quarter {
    head_count(people, start, length) < pair.reach(people, length)
  }
}

// The page shows just what this returns, so each rule about suggestions is claimed here.
pub fn advise(people: [Person], length: Length) -> Advice {
  // A required person isn't busy for even a minute of a suggested session.
  claim every start in result.singles {
    every guest in people { not guest.is_required or is_available(guest, start, length) }
  }

  // Each single time suits someone. They're in order, and no two of them overlap.
  claim every start in result.singles { head_count(people, start, length) > 0 }
  claim every later in 0..result.singles.size {
    every earlier in 0..later {
      is_as_good(people, result.singles[earlier], result.singles[later], length)
        and not share_a_minute(result.singles[earlier], result.singles[later], length)
    }
  }

  // A time is only left off for one that overlaps it, and is at least as good.
  claim every start: Quarter {
    if has_all_required(people, start, length) and head_count(people, start, length) > 0 {
      any kept in result.singles {
        share_a_minute(kept, start, length) and is_as_good(people, kept, start, length)
      }
    }
  }

  // People who could all meet at once are never split up, or offered a worse time first.
  claim every start: Quarter {
    if suits_everyone(people, start, length) {
      result.pair is none
        and result.fallback is none
        and result.singles.size > 0
        and suits_everyone(people, result.singles[0], length)
    }
  }

  // If two sessions could reach everyone and one can't, then such a pair is proposed.
  claim every pair: Pair {
    if people.size > 0 and pair.reach(people, length) == people.size {
      result.pair?.reach(people, length) == people.size
        or any start: Quarter { suits_everyone(people, start, length) }
    }
  }

  // A pair is proposed exactly when two sessions can reach more people than any one can.
  claim (result.pair is none) == every pair: Pair { not beats_every_time(people, pair, length) }
  claim if result.pair is some(proposed) {
    beats_every_time(people, proposed, length)
      and every pair: Pair { pair.reach(people, length) <= proposed.reach(people, length) }
  }

  singles = ranking.suggestions(people, length)
  pair = pairs.widest(people, length)
  if pair is some(widest) and not widest.is_workable(people, length) {
    to_beat = singles.first().map(start => head_count(people, start, length)) else 0
    return Advice { singles, pair, fallback: pairs.widest_workable(people, length, to_beat) }
  }

  Advice { singles, pair, fallback: none }
}

// Those who have no stretch of time that's long enough, anywhere in the week.
pub fn unreachable(people: [Person], length: Length) -> List<Person> {
  people.filter(guest => not has_any_time(guest, length))
}

fn has_any_time(guest: Person, length: Length) -> Bool {
  for start in 0..clock.quarters_per_week {
    if guest.answer(start, length) != :busy { return true }
  }

  false
}
