// What an organizer can count on, as a result of the rules in advice.stet. Nothing here is a
// further rule, and none of it is built into the page.
import ./advice { Advice, advise, has_no_time, suits_everyone }
import ./clock { Length }
import ./dates { Start, Timeline }
import ./pairs { Pair }
import ./person { Invitee, is_available }
import ./ranking { has_all_required, head_count }

spec fn first_turnout(people: [Invitee], singles: [Start], length: Length) -> Int {
  if singles.is_empty() { 0 } else { head_count(people, singles[0], length) }
}

// No time that suits the required people brings more than the first suggestion.
pub proof fn no_time_beats_the_first(
  people: [Invitee],
  length: Length,
  timeline: Timeline,
  found: Advice,
) {
  require found == advise(people, length, timeline)

  claim every start in timeline.begins()..timeline.ends() {
    if has_all_required(people, start, length) {
      head_count(people, start, length) <= first_turnout(people, found.singles, length)
    }
  }
}

// People who could all meet at once are never split up, or offered a worse time first.
pub proof fn a_time_for_everyone_comes_first(
  people: [Invitee],
  length: Length,
  timeline: Timeline,
  found: Advice,
) {
  require found == advise(people, length, timeline)

  claim every start in timeline.begins()..timeline.ends() {
    if suits_everyone(people, start, length) {
      found.pair is none
        and found.second_pair is none
        and found.singles.size > 0
        and suits_everyone(people, found.singles[0], length)
    }
  }
}

// If two sessions could reach everyone and one can't, then such a pair is proposed.
pub proof fn a_pair_for_everyone_is_proposed(
  people: [Invitee],
  length: Length,
  timeline: Timeline,
  found: Advice,
) {
  require found == advise(people, length, timeline)

  claim every pair: Pair {
    if pair.is_in(timeline) and people.size > 0 and pair.reach(people, length) == people.size {
      found.pair?.reach(people, length) == people.size
        or any start in timeline.begins()..timeline.ends() { suits_everyone(people, start, length) }
    }
  }
}

// Without a pair, one session would do for everyone who could ever come.
pub proof fn no_pair_means_one_session_is_enough(
  people: [Invitee],
  length: Length,
  timeline: Timeline,
  found: Advice,
) {
  require found == advise(people, length, timeline)

  claim if found.pair is none {
    any start in timeline.begins()..timeline.ends() {
      pairs.suits_all_who_have_time(people, start, length, timeline)
    }
  }
}

// An organizer who can't accept a catch could never do better by finding a pair herself.
pub proof fn no_workable_pair_does_better(
  people: [Invitee],
  length: Length,
  timeline: Timeline,
  found: Advice,
  hers: Pair,
) {
  require found == advise(people, length, timeline)
  require hers.is_in(timeline) and hers.is_workable(people, length, timeline)

  spec reach = hers.reach(people, length)
  claim first_turnout(people, found.singles, length) >= reach
    or (found.pair is some(pair)
      and pair.is_workable(people, length, timeline)
      and pair.reach(people, length) >= reach)
    or (found.second_pair is some(second) and second.reach(people, length) >= reach)

  // A time that suits everyone who has any time suits the required people too, since her pair
  // reaches them.
  prove every start in timeline.begins()..timeline.ends() {
    if pairs.suits_all_who_have_time(people, start, length, timeline) {
      has_all_required(people, start, length) and head_count(people, start, length) >= reach
    }
  }
}

// She's never asked to hold a session that adds nobody.
pub proof fn each_session_adds_someone(
  people: [Invitee],
  length: Length,
  timeline: Timeline,
  pair: Pair,
) {
  require advise(people, length, timeline).pair == pair
    or advise(people, length, timeline).second_pair == pair

  claim head_count(people, pair.first, length) < pair.reach(people, length)
  claim head_count(people, pair.second, length) < pair.reach(people, length)

  // A session that was enough by itself would be a single time, and the pair beats all of those.
  could_stand_alone(people, length, timeline, pair, pair.first)
  could_stand_alone(people, length, timeline, pair, pair.second)
}

// If one session of a workable pair were enough, it could be suggested alone.
proof fn could_stand_alone(
  people: [Invitee],
  length: Length,
  timeline: Timeline,
  pair: Pair,
  start: Start,
) {
  require start == pair.first or start == pair.second

  spec is_enough = head_count(people, start, length) >= pair.reach(people, length)
  claim if is_enough and pair.is_workable(people, length, timeline) {
    has_all_required(people, start, length)
  }

  // It reaches as many as the pair does, so it reaches the same people.
  prove every guest in people {
    if is_enough and pairs.can_come_to_either(guest, pair, length) {
      is_available(guest, start, length)
    }
  }
}

// If anyone has time, something is suggested unless no time suits all the required people.
pub proof fn only_the_required_rule_out_every_time(
  people: [Invitee],
  length: Length,
  timeline: Timeline,
  found: Advice,
) {
  require found == advise(people, length, timeline)
  require any guest in people { not has_no_time(guest, length, timeline) }

  claim found.singles.is_empty() == every start in timeline.begins()..timeline.ends() {
    not has_all_required(people, start, length)
  }

  if people.first_where(guest => guest.is_required) is some(required) {
    prove every start in timeline.begins()..timeline.ends() {
      if has_all_required(people, start, length) {
        is_available(required, start, length) and head_count(people, start, length) > 0
      }
    }
  }
}
