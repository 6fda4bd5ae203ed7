// What a pin does to the list of single times. It's kept apart from the advice, so that it has no
// way to change the verdict or the pairs.
import ./advice { Advice }
import ./clock { Length }
import ./dates { Start, Timeline }
import ./person { Invitee, is_available }
import ./ranking { has_all_required, head_count, is_as_good }

// The single times that the page lists. A pin leads them, unless a required person would miss it.
pub fn single_times(
  people: [Invitee],
  length: Length,
  timeline: Timeline,
  found: Advice,
  pin: Start?,
) -> List<Start> {
  claim if pin is some(pinned) and has_all_required(people, pinned, length) {
    result.first() == pinned and follow_the_pin(people, length, timeline, pinned, result[1..])
  } else {
    result == found.singles
  }

  pinned = pin else return found.singles
  if not ranking.suits_the_required(people, pinned, length) { return found.singles }
  [pinned] + ranking.suggestions(people, length, timeline, pin: pinned)
}

// These are the rules that `advise` has for single times, among the starts that are clear of the
// pin.
spec fn follow_the_pin(
  people: [Invitee],
  length: Length,
  timeline: Timeline,
  pinned: Start,
  others: [Start],
) -> Bool {
  are_candidates = every start in others {
    timeline.has(start)
      and has_all_required(people, start, length)
      and head_count(people, start, length) > 0
      and not timeline.share_a_minute(pinned, start, length)
  }

  are_in_order = every later in 0..others.size {
    every earlier in 0..later {
      is_as_good(people, others[earlier], others[later], length)
        and not timeline.share_a_minute(others[earlier], others[later], length)
    }
  }

  none_is_missing = every start in timeline.begins()..timeline.ends() {
    if has_all_required(people, start, length)
        and head_count(people, start, length) > 0
        and not timeline.share_a_minute(pinned, start, length) {
      any kept in others {
        timeline.share_a_minute(kept, start, length) and is_as_good(people, kept, start, length)
      }
    }
  }

  are_candidates and are_in_order and none_is_missing
}

// Whatever is pinned, and however the plan has changed since, she's never offered a time that a
// required person can't stay for, or the same minute twice.
pub proof fn no_pin_spoils_the_list(
  people: [Invitee],
  length: Length,
  timeline: Timeline,
  found: Advice,
  pin: Start?,
  listed: List<Start>,
) {
  require found == advice.advise(people, length, timeline)
  require listed == single_times(people, length, timeline, found, pin)

  claim every start in listed {
    every guest in people { not guest.is_required or is_available(guest, start, length) }
  }

  claim every later in 0..listed.size {
    every earlier in 0..later {
      not timeline.share_a_minute(listed[earlier], listed[later], length)
    }
  }
}

// Whatever is pinned, she's never left to search for a time that suits everyone. The page opens
// with more than the first two of the list.
pub proof fn no_pin_hides_a_time_for_everyone(
  people: [Invitee],
  length: Length,
  timeline: Timeline,
  found: Advice,
  pin: Start?,
  listed: List<Start>,
  ideal: Start,
) {
  require found == advice.advise(people, length, timeline)
  require listed == single_times(people, length, timeline, found, pin)
  require timeline.has(ideal) and advice.suits_everyone(people, ideal, length)

  claim any start in listed[..min(2, listed.size)] { advice.suits_everyone(people, start, length) }
}
