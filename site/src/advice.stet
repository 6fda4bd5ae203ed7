// All that the page recommends for a plan.
import ./clock { Length }
import ./dates { Start, Timeline }
import ./pairs { Pair }
import ./person { Invitee, is_available }
import ./ranking { has_all_required, head_count, is_as_good }

pub data Advice {
  // The single times as they'd be listed with no pin.
  singles: List<Start>,
  pair: Pair?,
  // This is offered too when `pair` misses a required person, or its sessions overlap.
  second_pair: Pair?,
}

pub spec fn suits_everyone(people: [Invitee], start: Start, length: Length) -> Bool {
  claim result == (people.size > 0 and head_count(people, start, length) == people.size)

  people.size > 0 and every guest in people { is_available(guest, start, length) }
}

pub spec fn beats_every_time(
  people: [Invitee],
  pair: Pair,
  length: Length,
  timeline: Timeline,
) -> Bool {
  every start in timeline.begins()..timeline.ends() {
    head_count(people, start, length) < pair.reach(people, length)
  }
}

// It has no catch, and reaches somebody, and more people than any time that could be suggested.
spec fn is_worth_offering(
  people: [Invitee],
  pair: Pair,
  length: Length,
  timeline: Timeline,
) -> Bool {
  reach = pair.reach(people, length)
  beats_the_singles = every start in timeline.begins()..timeline.ends() {
    if has_all_required(people, start, length) { head_count(people, start, length) < reach }
  }

  pair.is_workable(people, length, timeline) and reach > 0 and beats_the_singles
}

spec fn first_turnout(people: [Invitee], singles: [Start], length: Length) -> Int {
  if singles.is_empty() { 0 } else { head_count(people, singles[0], length) }
}

// Without a pin, the page shows just what this returns, so each rule is claimed here.
pub fn advise(people: [Invitee], length: Length, timeline: Timeline) -> Advice {
  claim every start in result.singles { timeline.has(start) }
  claim if result.pair is some(proposed) { proposed.is_in(timeline) }
  claim if result.second_pair is some(offered) { offered.is_in(timeline) }

  // A required person isn't busy for even a minute of a suggested session.
  claim every start in result.singles {
    every guest in people { not guest.is_required or is_available(guest, start, length) }
  }

  // Each single time suits someone. They're in order, and no two of them overlap.
  claim every start in result.singles { head_count(people, start, length) > 0 }
  claim every later in 0..result.singles.size {
    every earlier in 0..later {
      is_as_good(people, result.singles[earlier], result.singles[later], length)
        and not timeline.share_a_minute(result.singles[earlier], result.singles[later], length)
    }
  }

  // A time is only left off for one that overlaps it, and is at least as good.
  claim every start in timeline.begins()..timeline.ends() {
    if has_all_required(people, start, length) and head_count(people, start, length) > 0 {
      any kept in result.singles {
        timeline.share_a_minute(kept, start, length) and is_as_good(people, kept, start, length)
      }
    }
  }

  // No time that suits the required people brings more than the first suggestion.
  claim every start in timeline.begins()..timeline.ends() {
    if has_all_required(people, start, length) {
      head_count(people, start, length) <= first_turnout(people, result.singles, length)
    }
  }

  // People who could all meet at once are never split up, or offered a worse time first.
  claim every start in timeline.begins()..timeline.ends() {
    if suits_everyone(people, start, length) {
      result.pair is none
        and result.second_pair is none
        and result.singles.size > 0
        and suits_everyone(people, result.singles[0], length)
    }
  }

  // If two sessions could reach everyone and one can't, then such a pair is proposed.
  claim every pair: Pair {
    if pair.is_in(timeline) and people.size > 0 and pair.reach(people, length) == people.size {
      result.pair?.reach(people, length) == people.size
        or any start in timeline.begins()..timeline.ends() { suits_everyone(people, start, length) }
    }
  }

  // A pair is proposed exactly when two sessions can reach more people than any one can.
  claim (result.pair is none) == every pair: Pair {
    if pair.is_in(timeline) { not beats_every_time(people, pair, length, timeline) }
  }

  claim if result.pair is some(proposed) {
    beats_every_time(people, proposed, length, timeline) and every pair: Pair {
      if pair.is_in(timeline) { pair.reach(people, length) <= proposed.reach(people, length) }
    }
  }

  // Without a pair, one session would do for everyone who could ever come.
  claim if result.pair is none {
    any start in timeline.begins()..timeline.ends() {
      pairs.suits_all_who_have_time(people, start, length, timeline)
    }
  }

  // The pair only has a catch if that lets it reach more people.
  spec has_a_catch =
    result.pair is some(proposed) and not proposed.is_workable(people, length, timeline)
  claim every pair: Pair {
    if pair.is_in(timeline)
        and has_a_catch
        and result.pair is some(proposed)
        and pair.is_workable(people, length, timeline) {
      pair.reach(people, length) < proposed.reach(people, length)
    }
  }

  // A second pair is offered exactly when the first has a catch, and some pair is worth offering.
  claim every pair: Pair {
    if pair.is_in(timeline) and has_a_catch and is_worth_offering(people, pair, length, timeline) {
      result.second_pair is not none
    }
  }

  claim if result.second_pair is some(offered) {
    has_a_catch and is_worth_offering(people, offered, length, timeline)
  }

  // No workable pair reaches more people than the second one.
  claim every pair: Pair {
    if pair.is_in(timeline)
        and result.second_pair is some(offered)
        and pair.is_workable(people, length, timeline) {
      pair.reach(people, length) <= offered.reach(people, length)
    }
  }

  singles = ranking.suggestions(people, length, timeline)
  prove every start in timeline.begins()..timeline.ends() {
    if has_all_required(people, start, length) {
      head_count(people, start, length) <= first_turnout(people, singles, length)
    }
  }

  pair = pairs.widest(people, length, timeline)
  if pair is some(widest) and not widest.is_workable(people, length, timeline) {
    to_beat = singles.first().map(start => head_count(people, start, length)) else 0
    return Advice {
      singles,
      pair,
      second_pair: pairs.widest_workable(people, length, timeline, to_beat),
    }
  }

  Advice { singles, pair, second_pair: none }
}

// An organizer who can't accept a catch could never do better by finding a pair herself.
pub proof fn no_workable_pair_does_better(
  people: [Invitee],
  length: Length,
  timeline: Timeline,
  found: Advice,
  hers: Pair,
) {
  require found == advise(people, length, timeline)
  require hers.is_in(timeline) and hers.is_workable(people, length, timeline)

  spec reach = hers.reach(people, length)
  claim first_turnout(people, found.singles, length) >= reach
    or (found.pair is some(pair)
      and pair.is_workable(people, length, timeline)
      and pair.reach(people, length) >= reach)
    or (found.second_pair is some(second) and second.reach(people, length) >= reach)

  // A time that suits everyone who has any time suits the required people too, since her pair
  // reaches them.
  prove every start in timeline.begins()..timeline.ends() {
    if pairs.suits_all_who_have_time(people, start, length, timeline) {
      has_all_required(people, start, length) and head_count(people, start, length) >= reach
    }
  }
}

// She's never asked to hold a session that adds nobody.
pub proof fn each_session_adds_someone(
  people: [Invitee],
  length: Length,
  timeline: Timeline,
  pair: Pair,
) {
  require advise(people, length, timeline).pair == pair
    or advise(people, length, timeline).second_pair == pair

  claim head_count(people, pair.first, length) < pair.reach(people, length)
  claim head_count(people, pair.second, length) < pair.reach(people, length)

  // A session that was enough by itself would be a single time, and the pair beats all of those.
  could_stand_alone(people, length, timeline, pair, pair.first)
  could_stand_alone(people, length, timeline, pair, pair.second)
}

// If one session of a workable pair were enough, it could be suggested alone.
proof fn could_stand_alone(
  people: [Invitee],
  length: Length,
  timeline: Timeline,
  pair: Pair,
  start: Start,
) {
  require start == pair.first or start == pair.second

  spec is_enough = head_count(people, start, length) >= pair.reach(people, length)
  claim if is_enough and pair.is_workable(people, length, timeline) {
    has_all_required(people, start, length)
  }

  // It reaches as many as the pair does, so it reaches the same people.
  prove every guest in people {
    if is_enough and pairs.can_come_to_either(guest, pair, length) {
      is_available(guest, start, length)
    }
  }
}

// If anyone has time, something is suggested unless no time suits all the required people.
pub proof fn only_the_required_rule_out_every_time(
  people: [Invitee],
  length: Length,
  timeline: Timeline,
  found: Advice,
) {
  require found == advise(people, length, timeline)
  require any guest in people { not has_no_time(guest, length, timeline) }

  claim found.singles.is_empty() == every start in timeline.begins()..timeline.ends() {
    not has_all_required(people, start, length)
  }

  if people.first_where(guest => guest.is_required) is some(required) {
    prove every start in timeline.begins()..timeline.ends() {
      if has_all_required(people, start, length) {
        is_available(required, start, length) and head_count(people, start, length) > 0
      }
    }
  }
}

pub spec fn has_no_time(guest: Invitee, length: Length, timeline: Timeline) -> Bool {
  every start in timeline.begins()..timeline.ends() { not is_available(guest, start, length) }
}

// Those who have no stretch of time that's long enough, anywhere in the week.
pub fn unreachable(people: [Invitee], length: Length, timeline: Timeline) -> List<Invitee> {
  claim result == people.filter(guest => has_no_time(guest, length, timeline))

  people.filter(guest => not has_any_time(guest, length, timeline))
}

fn has_any_time(guest: Invitee, length: Length, timeline: Timeline) -> Bool {
  claim result == not has_no_time(guest, length, timeline)

  for start in timeline.begins()..timeline.ends() {
    if guest.answer(start, length) != :busy { return true }
  }

  false
}
