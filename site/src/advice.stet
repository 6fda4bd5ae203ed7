// All that the page recommends for a plan.
import ./clock { Length }
import ./dates { Start, Timeline }
import ./pairs { Pair }
import ./person { Invitee, is_available }
import ./ranking { has_all_required, head_count, is_as_good }

pub data Advice {
  // The single times as they'd be listed with no pin.
  singles: List<Start>,
  pair: Pair?,
  // This is offered too when `pair` misses a required person, or its sessions overlap.
  second_pair: Pair?,
}

pub spec fn suits_everyone(people: [Invitee], start: Start, length: Length) -> Bool {
  claim result == (people.size > 0 and head_count(people, start, length) == people.size)

  people.size > 0 and every guest in people { is_available(guest, start, length) }
}

pub spec fn beats_every_time(
  people: [Invitee],
  pair: Pair,
  length: Length,
  timeline: Timeline,
) -> Bool {
  every start in timeline.begins()..timeline.ends() {
    head_count(people, start, length) < pair.reach(people, length)
  }
}

// It has no catch, and reaches somebody, and more people than any time that could be suggested.
spec fn is_worth_offering(
  people: [Invitee],
  pair: Pair,
  length: Length,
  timeline: Timeline,
) -> Bool {
  reach = pair.reach(people, length)
  beats_the_singles = every start in timeline.begins()..timeline.ends() {
    if has_all_required(people, start, length) { head_count(people, start, length) < reach }
  }

  pair.is_workable(people, length, timeline) and reach > 0 and beats_the_singles
}

// Without a pin, the page shows just what this returns, so each rule is claimed here: first for the
// single times, then for the pair, and then for the second pair. What follows from these rules is
// in consequences.stet.
pub fn advise(people: [Invitee], length: Length, timeline: Timeline) -> Advice {
  // Each single time is in the week, and suits someone.
  claim every start in result.singles { timeline.has(start) }
  claim every start in result.singles { head_count(people, start, length) > 0 }

  // A required person isn't busy for even a minute of a suggested session.
  claim every start in result.singles {
    every guest in people { not guest.is_required or is_available(guest, start, length) }
  }

  // The single times are in order, and no two of them overlap.
  claim every later in 0..result.singles.size {
    every earlier in 0..later {
      is_as_good(people, result.singles[earlier], result.singles[later], length)
        and not timeline.share_a_minute(result.singles[earlier], result.singles[later], length)
    }
  }

  // A time is only left off for one that overlaps it, and is at least as good.
  claim every start in timeline.begins()..timeline.ends() {
    if has_all_required(people, start, length) and head_count(people, start, length) > 0 {
      any kept in result.singles {
        timeline.share_a_minute(kept, start, length) and is_as_good(people, kept, start, length)
      }
    }
  }

  // A pair is proposed exactly when two sessions can reach more people than any one can.
  claim (result.pair is none) == every pair: Pair {
    if pair.is_in(timeline) { not beats_every_time(people, pair, length, timeline) }
  }

  // The pair is in the week. It reaches more people than any one time, and no pair reaches more.
  claim if result.pair is some(proposed) { proposed.is_in(timeline) }
  claim if result.pair is some(proposed) {
    beats_every_time(people, proposed, length, timeline) and every pair: Pair {
      if pair.is_in(timeline) { pair.reach(people, length) <= proposed.reach(people, length) }
    }
  }

  // The pair only has a catch if that lets it reach more people.
  spec has_a_catch =
    result.pair is some(proposed) and not proposed.is_workable(people, length, timeline)
  claim every pair: Pair {
    if pair.is_in(timeline)
        and has_a_catch
        and result.pair is some(proposed)
        and pair.is_workable(people, length, timeline) {
      pair.reach(people, length) < proposed.reach(people, length)
    }
  }

  // A second pair is offered exactly when the first has a catch, and some pair is worth offering.
  claim every pair: Pair {
    if pair.is_in(timeline) and has_a_catch and is_worth_offering(people, pair, length, timeline) {
      result.second_pair is not none
    }
  }

  claim if result.second_pair is some(offered) {
    has_a_catch and is_worth_offering(people, offered, length, timeline)
  }

  // The second pair is in the week, and no workable pair reaches more people.
  claim if result.second_pair is some(offered) { offered.is_in(timeline) }
  claim every pair: Pair {
    if pair.is_in(timeline)
        and result.second_pair is some(offered)
        and pair.is_workable(people, length, timeline) {
      pair.reach(people, length) <= offered.reach(people, length)
    }
  }

  singles = ranking.suggestions(people, length, timeline)
  pair = pairs.widest(people, length, timeline)
  if pair is some(widest) and not widest.is_workable(people, length, timeline) {
    to_beat = singles.first().map(start => head_count(people, start, length)) else 0
    return Advice {
      singles,
      pair,
      second_pair: pairs.widest_workable(people, length, timeline, to_beat),
    }
  }

  Advice { singles, pair, second_pair: none }
}

pub spec fn has_no_time(guest: Invitee, length: Length, timeline: Timeline) -> Bool {
  every start in timeline.begins()..timeline.ends() { not is_available(guest, start, length) }
}

// Those who have no stretch of time that's long enough, anywhere in the week.
pub fn unreachable(people: [Invitee], length: Length, timeline: Timeline) -> List<Invitee> {
  claim result == people.filter(guest => has_no_time(guest, length, timeline))

  people.filter(guest => not has_any_time(guest, length, timeline))
}

fn has_any_time(guest: Invitee, length: Length, timeline: Timeline) -> Bool {
  claim result == not has_no_time(guest, length, timeline)

  for start in timeline.begins()..timeline.ends() {
    if guest.answer(start, length) != :busy { return true }
  }

  false
}
