// Ranks the times at which a single session could start.
import ./clock { Length, quarters_per_hour }
import ./dates { Start, Timeline }
import ./person { Mark, Invitee, is_available, is_wholly_free }

const office_opens = 9 * quarters_per_hour
const office_closes = 17 * quarters_per_hour

pub fn head_count(people: [Invitee], start: Start, length: Length) -> Int {
  claim result == people.count(it => is_available(it, start, length))

  people.count(it => it.answer(start, length) != :busy)
}

fn reluctant_count(people: [Invitee], start: Start, length: Length) -> Int {
  claim result
    == people.count(it => is_available(it, start, length) and not is_wholly_free(it, start, length))

  people.count(it => it.answer(start, length) == :if_needed)
}

pub fn who_answers(people: [Invitee], start: Start, length: Length, answer: Mark) -> List<Invitee> {
  claim if answer == :busy {
    result == people.filter(it => not is_available(it, start, length))
  }

  claim if answer == :if_needed {
    result == people.filter(
      it => is_available(it, start, length) and not is_wholly_free(it, start, length)
    )
  }

  claim if answer == :free {
    result == people.filter(it => is_wholly_free(it, start, length))
  }

  people.filter(it => it.answer(start, length) == answer)
}

// This only breaks ties. For each person who comes, it counts the quarter hours by which the
// meeting strays from office hours, and one more if it starts at a quarter past or a quarter to.
pub fn awkwardness(people: [Invitee], start: Start, length: Length) -> Int {
  people.sum(guest => {
    if guest.answer(start, length) == :busy { return 0 }
    time = clock.time_of_day(guest.clock.local(start))
    max(office_opens - time, 0) + max(time + length - office_closes, 0) + time % 2
  })
}

pub spec fn has_all_required(people: [Invitee], start: Int, length: Int) -> Bool {
  every guest in people { not guest.is_required or is_available(guest, start, length) }
}

pub fn suits_the_required(people: [Invitee], start: Start, length: Length) -> Bool {
  claim result == has_all_required(people, start, length)

  people.all(it => not it.is_required or it.answer(start, length) != :busy)
}

fn is_candidate(people: [Invitee], start: Start, length: Length) -> Bool {
  claim result
    == (has_all_required(people, start, length) and head_count(people, start, length) > 0)

  suits_the_required(people, start, length) and head_count(people, start, length) > 0
}

// A lower cost is better, and an earlier part of it outweighs a later one.
fn cost(people: [Invitee], start: Start, length: Length) -> (Int, Int, Int) {
  awkward = awkwardness(people, start, length)
  (-head_count(people, start, length), reluctant_count(people, start, length), awkward)
}

// More people come, or as many come and no more of them would rather not.
pub spec fn is_as_good(people: [Invitee], start: Start, other: Start, length: Length) -> Bool {
  lead = head_count(people, start, length) - head_count(people, other, length)
  lead > 0
    or (lead == 0
      and reluctant_count(people, start, length) <= reluctant_count(people, other, length))
}

// Every start, in UTC, that suits somebody and all the required people, with the best first.
fn ranked(people: [Invitee], length: Length, timeline: Timeline) -> List<Start> {
  claim every start: Start {
    result.has(start) == (timeline.has(start) and is_candidate(people, start, length))
  }

  claim every later in 0..result.size {
    every earlier in 0..later { is_as_good(people, result[earlier], result[later], length) }
  }

  var starts = List<Start>()
  for start in timeline.begins()..timeline.ends() {
    invariant every found in starts { timeline.has(found) and is_candidate(people, found, length) }

    if is_candidate(people, start, length) { starts.push(start) }
  }

  first = timeline.begins()
  costs = List.filled_by(timeline.ends() - first, i => cost(people, first + i, length))
  starts.sorted_by(start => costs[start - first])
}

fn overlaps_pin(start: Start, pin: Start?, length: Length, timeline: Timeline) -> Bool {
  pin is some(pinned) and timeline.overlap(pinned, start, length)
}

// The ranking without the times that overlap a better one, since 9:00, 9:15 and 9:30 on the same
// morning aren't three choices. Those that overlap a pin are left out first.
pub fn suggestions(
  people: [Invitee],
  length: Length,
  timeline: Timeline,
  pin: Start? = none,
) -> List<Start> {
  // No suggestion leaves out a required person.
  claim every start in result { has_all_required(people, start, length) }
  claim every later in 0..result.size {
    every earlier in 0..later { is_as_good(people, result[earlier], result[later], length) }
  }

  claim every start in result {
    timeline.has(start) and head_count(people, start, length) > 0
  }

  claim every later in 0..result.size {
    every earlier in 0..later { not timeline.overlap(result[earlier], result[later], length) }
  }

  claim every start in result { not overlaps_pin(start, pin, length, timeline) }

  // A time is only passed over for the pin, or for one that overlaps it and is at least as good.
  claim every start in timeline.begins()..timeline.ends() {
    if is_candidate(people, start, length) and not overlaps_pin(start, pin, length, timeline) {
      any kept in result {
        timeline.overlap(kept, start, length) and is_as_good(people, kept, start, length)
      }
    }
  }

  var kept = List<Start>()
  candidates = ranked(people, length, timeline)
  for rank, start in candidates {
    invariant every better in kept {
      every later in candidates[rank..] { is_as_good(people, better, later, length) }
    }

    invariant every seen in candidates[..rank] {
      overlaps_pin(seen, pin, length, timeline) or any better in kept {
        timeline.overlap(better, seen, length) and is_as_good(people, better, seen, length)
      }
    }

    if overlaps_pin(start, pin, length, timeline) { continue }
    if not kept.any(better => timeline.overlap(better, start, length)) { kept.push(start) }
  }

  kept
}
