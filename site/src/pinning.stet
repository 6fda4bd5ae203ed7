// What a pin does to the list of single times. It's kept apart from the advice, so that it has no
// way to change the verdict or the pairs.
import ./advice { Advice }
import ./clock { Length }
import ./dates { Start, Timeline }
import ./person { Invitee, is_available }
import ./ranking { has_all_required, head_count, is_as_good }

// The single times that the page lists. A pin leads them, unless a required person would miss it.
pub fn listed_times(
  people: [Invitee],
  length: Length,
  timeline: Timeline,
  found: Advice,
  pin: Start?,
) -> List<Start> {
  claim if pin is some(pinned) and has_all_required(people, pinned, length) {
    result.first() == pinned and follow_the_pin(people, length, timeline, pinned, result[1..])
  } else {
    result == found.singles
  }

  pinned = pin else return found.singles
  if not ranking.suits_the_required(people, pinned, length) { return found.singles }
  [pinned] + ranking.suggestions(people, length, timeline, pin: pinned)
}

// The time that would be first with no pin, if more people can come to it than to any that's
// listed.
pub fn hidden_best(people: [Invitee], length: Length, found: Advice, listed: [Start]) -> Start? {
  claim if result is some(hidden) { found.singles.first() == hidden }
  claim if found.singles.first() is some(best) {
    (result is none) == any start in listed {
      head_count(people, start, length) >= head_count(people, best, length)
    }
  }

  best = try found.singles.first()
  turnout = head_count(people, best, length)
  if listed.all(start => head_count(people, start, length) < turnout) { best } else { none }
}

// These are the rules that `advise` has for single times, among the starts that are clear of the
// pin.
spec fn follow_the_pin(
  people: [Invitee],
  length: Length,
  timeline: Timeline,
  pinned: Start,
  others: [Start],
) -> Bool {
  are_candidates = every start in others {
    timeline.has(start)
      and has_all_required(people, start, length)
      and head_count(people, start, length) > 0
      and not timeline.share_a_minute(pinned, start, length)
  }

  are_in_order = every later in 0..others.size {
    every earlier in 0..later {
      is_as_good(people, others[earlier], others[later], length)
        and not timeline.share_a_minute(others[earlier], others[later], length)
    }
  }

  none_is_missing = every start in timeline.begins()..timeline.ends() {
    if has_all_required(people, start, length)
        and head_count(people, start, length) > 0
        and not timeline.share_a_minute(pinned, start, length) {
      any kept in others {
        timeline.share_a_minute(kept, start, length) and is_as_good(people, kept, start, length)
      }
    }
  }

  are_candidates and are_in_order and none_is_missing
}

// Whatever is pinned, and however the plan has changed since, she's never offered a time that a
// required person can't stay for, or the same minute twice.
pub proof fn no_pin_spoils_the_list(
  people: [Invitee],
  length: Length,
  timeline: Timeline,
  found: Advice,
  pin: Start?,
  listed: List<Start>,
) {
  require found == advice.advise(people, length, timeline)
  require listed == listed_times(people, length, timeline, found, pin)

  claim every start in listed {
    every guest in people { not guest.is_required or is_available(guest, start, length) }
  }

  claim every later in 0..listed.size {
    every earlier in 0..later {
      not timeline.share_a_minute(listed[earlier], listed[later], length)
    }
  }
}

// Whatever is pinned, she's never left to search for a time that suits everyone. The page opens
// with more than the first two of the list.
pub proof fn no_pin_hides_a_time_for_everyone(
  people: [Invitee],
  length: Length,
  timeline: Timeline,
  found: Advice,
  pin: Start?,
  listed: List<Start>,
  ideal: Start,
) {
  require found == advice.advise(people, length, timeline)
  require listed == listed_times(people, length, timeline, found, pin)
  require timeline.has(ideal) and advice.suits_everyone(people, ideal, length)

  spec hidden = hidden_best(people, length, found, listed)
  claim (hidden is some(noted) and advice.suits_everyone(people, noted, length))
    or any start in listed[..min(2, listed.size)] { advice.suits_everyone(people, start, length) }

  // Only the first can be out of order, so if any listed time suits everyone, one of those two
  // does.
  prove advice.suits_everyone(people, found.singles[0], length)
  prove every later in 1..listed.size {
    head_count(people, listed[later], length) <= head_count(people, listed[1], length)
  }

  prove hidden is not none
    or advice.suits_everyone(people, listed[0], length)
    or (listed.size > 1 and advice.suits_everyone(people, listed[1], length))
}

// The note is drawn beside a listed pin, so there has to be one. Like the list, it never leaves out
// a required person.
pub proof fn only_a_listed_pin_has_a_note(
  people: [Invitee],
  length: Length,
  timeline: Timeline,
  found: Advice,
  pin: Start?,
  listed: List<Start>,
  noted: Start,
) {
  require found == advice.advise(people, length, timeline)
  require listed == listed_times(people, length, timeline, found, pin)
  require hidden_best(people, length, found, listed) == noted

  claim pin is some(pinned) and listed.first() == pinned
  claim has_all_required(people, noted, length)
}
