// The sentences that sum up a plan.
import ./advice { Advice, has_no_time }
import ./clock { Length }
import ./consequences
import ./dates { Start, Timeline }
import ./pairs { Pair }
import ./person { Invitee, is_available, is_wholly_free }
import ./ranking
import ./wall_clock { WallClock }

// "Ada", "Ada and Bo", or "Ada, Bo and Cy".
spec fn in_a_row(all: [Text]) -> [u8] {
  last = all.last() else return []
  if all.size == 1 { last.bytes } else { all[..all.size - 1].join(", ") + " and " + last }
}

spec fn roll_call(people: [Invitee]) -> [u8] { in_a_row(people.map(guest => guest.name)) }

pub fn names(people: [Invitee]) -> Text {
  claim result == roll_call(people)

  joined(people.map(guest => guest.name))
}

fn joined(all: [Text]) -> Text {
  claim result == in_a_row(all)

  if all.size < 2 { return all.join("") }
  "{all[..all.size - 1].join(", ")} and {all[all.size - 1]}"
}

pub fn sessions(starts: [Start], length: Length, viewer: WallClock) -> Text {
  joined(starts.map(start => viewer.span_text(start, length)))
}

pub fn pin_note(people: [Invitee], hidden: Start, length: Length, viewer: WallClock) -> Text {
  spec coming = people.count(guest => is_available(guest, hidden, length))
  claim result
    == "Without the pin, "
      + viewer.written_span(hidden * 15, length * 15, false)
      + " would suit {coming} of {people.size}."

  count = ranking.head_count(people, hidden, length)
  "Without the pin, {viewer.span_text(hidden, length)} would suit {count} of {people.size}."
}

// Those who can come to none of the sessions.
spec fn absentees(people: [Invitee], starts: [Start], length: Length) -> [Text] {
  people
    .filter(guest => every start in starts { not is_available(guest, start, length) })
    .map(guest => if guest.is_required { "{guest.name} (required)" } else { guest.name })
}

spec fn written_turnout(people: [Invitee], starts: [Start], length: Length) -> [u8] {
  coming = people.count(guest => any start in starts { is_available(guest, start, length) })
  if coming == people.size { return "Everyone can come." }
  if coming == 0 { return "Nobody can come." }
  absent = in_a_row(absentees(people, starts, length))
  "{coming} of {people.size} can come. " + absent + " would miss it."
}

pub fn turnout(people: [Invitee], starts: [Start], length: Length) -> Text {
  claim result == written_turnout(people, starts, length)

  missing = people
    .filter(guest => guest.best_session(starts, length) is none)
    .map(guest => "{guest.name}{if guest.is_required { " (required)" } else { "" }}")
  prove people.size - missing.size
    == people.count(guest => any start in starts { is_available(guest, start, length) })
  if missing.is_empty() { return "Everyone can come." }
  if missing.size == people.size { return "Nobody can come." }
  "{people.size - missing.size} of {people.size} can come. {joined(missing)} would miss it."
}

spec fn written_time(start: Start, length: Length, shown: WallClock) -> [u8] {
  shown.written_span(start * 15, length * 15, true)
    + " ("
    + clock.written_offset(shown.minutes_ahead(start * 15))
    + ")"
}

// A guest is only listed if they can stay throughout, and is told the time on their own clock.
spec fn written_guest(guest: Invitee, start: Start, length: Length) -> [u8] {
  if not is_available(guest, start, length) { return [] }
  line = "\n- " + guest.name + ": " + written_time(start, length, guest.clock)
  if is_wholly_free(guest, start, length) { line } else { line + ", if needed" }
}

spec fn written_session(
  people: [Invitee],
  start: Start,
  length: Length,
  viewer: WallClock,
) -> [u8] {
  "\n\n"
    + written_time(start, length, viewer)
    + people.flat_map(guest => written_guest(guest, start, length))
}

pub fn meeting_name(title: Str) -> Text {
  if title.is_empty() { "Meeting" } else { title }
}

pub fn invitation(
  title: Str,
  people: [Invitee],
  starts: [Start],
  length: Length,
  viewer: WallClock,
) -> Text {
  spec name = if title.is_empty() { "Meeting" } else { title }
  spec heading = name + if starts.size > 1 { "\nYou only need to come to one session." } else { "" }
  claim result
    == heading
      + starts.flat_map(start => written_session(people, start, length, viewer))
      + "\n\n"
      + written_turnout(people, starts, length)

  var text = meeting_name(title)
  if starts.size > 1 { text.add("\nYou only need to come to one session.") }
  for session, start in starts {
    invariant text
      == heading + starts[..session].flat_map(it => written_session(people, it, length, viewer))

    text.add("\n\n{on_clock(start, length, viewer)}")
    spec above = text
    for seat, guest in people {
      invariant text == above + people[..seat].flat_map(it => written_guest(it, start, length))

      answer = guest.answer(start, length)
      if answer == :busy { continue }
      text.add("\n- {guest.name}: {on_clock(start, length, guest.clock)}")
      if answer == :if_needed { text.add(", if needed") }
    }
  }

  "{text}\n\n{turnout(people, starts, length)}"
}

fn on_clock(start: Start, length: Length, shown: WallClock) -> Text {
  claim result == written_time(start, length, shown)

  span = shown.span_text(start, length, with_year: true)
  "{span} ({clock.offset_text(shown.offset_at(start))})"
}

pub data Verdict { headline: Text, detail: Text }

pub fn verdict(people: [Invitee], length: Length, timeline: Timeline, found: Advice) -> Verdict {
  stuck = advice.unreachable(people, length, timeline)
  if stuck.size == people.size {
    return Verdict {
      headline: "No times yet",
      detail: "Times appear once someone has {clock.length_text(length)} to spare.",
    }
  }

  if found.singles.first() is some(best)
      and ranking.head_count(people, best, length) == people.size {
    return Verdict { headline: "Everyone can meet", detail: "One session is enough." }
  }

  var detail = ""
  if not stuck.is_empty() {
    detail.add("{names(stuck)} can’t spare {clock.length_text(length)} at any time. ")
  }

  if found.singles.is_empty() and not stuck.any(guest => guest.is_required) {
    detail.add("{names(people.filter(it => it.is_required))} are required, but share no time. ")
  }

  detail.add(match found.pair?.reach(people, length) {
    none => "A second session wouldn’t reach anyone more."
    some(reach) if reach == people.size => "Two sessions reach everyone."
    some(reach) => "Two sessions reach {reach} of {people.size} at most."
  })

  Verdict { headline: "No time suits everyone", detail }
}

// This and the next lemma judge a verdict by the people's weeks, and not by what was found.
pub proof fn headline_is_true(
  people: [Invitee],
  length: Length,
  timeline: Timeline,
  found: Advice,
  said: Verdict,
) {
  require found == advice.advise(people, length, timeline),
    said == verdict(people, length, timeline, found)

  spec is_blank = every guest in people { has_no_time(guest, length, timeline) }
  spec can_all_meet = any start in timeline.begins()..timeline.ends() {
    advice.suits_everyone(people, start, length)
  }

  claim (said.headline == "No times yet") == is_blank
  claim (said.headline == "Everyone can meet") == can_all_meet
  claim (said.headline == "No time suits everyone") == not (is_blank or can_all_meet)
  claim if can_all_meet { said.detail == "One session is enough." }
  claim if is_blank {
    said.detail == "Times appear once someone has {clock.length_text(length)} to spare."
  }
}

// Each reason is given exactly when it holds, and nothing else is said.
pub proof fn reasons_are_true(
  people: [Invitee],
  length: Length,
  timeline: Timeline,
  found: Advice,
  said: Verdict,
  best: Pair,
) {
  require found == advice.advise(people, length, timeline),
    said == verdict(people, length, timeline, found)
  require said.headline == "No time suits everyone"
  require best.is_in(timeline)
  require every pair: Pair {
    if pair.is_in(timeline) { pair.reach(people, length) <= best.reach(people, length) }
  }

  claim said.detail
    == about_the_stuck(people, length, timeline)
      + about_the_required(people, length, timeline)
      + about_two_sessions(people, length, timeline, best)

  spec stuck = people.filter(guest => has_no_time(guest, length, timeline))
  prove stuck.size < people.size
  prove stuck.any(guest => guest.is_required)
    == any guest in people { guest.is_required and has_no_time(guest, length, timeline) }
  proof consequences.only_the_required_rule_out_every_time(people, length, timeline, found)
  prove (found.pair is not none) == advice.beats_every_time(people, best, length, timeline)
  prove if found.pair is some(pair) { pair.reach(people, length) == best.reach(people, length) }
}

spec fn about_the_stuck(people: [Invitee], length: Length, timeline: Timeline) -> [u8] {
  stuck = people.filter(guest => has_no_time(guest, length, timeline))
  if stuck.is_empty() { return [] }
  roll_call(stuck) + " can’t spare " + clock.length_text(length) + " at any time. "
}

spec fn about_the_required(people: [Invitee], length: Length, timeline: Timeline) -> [u8] {
  share_a_time = any start in timeline.begins()..timeline.ends() {
    ranking.has_all_required(people, start, length)
  }

  one_is_stuck = any guest in people { guest.is_required and has_no_time(guest, length, timeline) }
  if share_a_time or one_is_stuck { return [] }
  roll_call(people.filter(guest => guest.is_required)) + " are required, but share no time. "
}

spec fn about_two_sessions(
  people: [Invitee],
  length: Length,
  timeline: Timeline,
  best: Pair,
) -> [u8] {
  most = best.reach(people, length)
  if not advice.beats_every_time(people, best, length, timeline) {
    return "A second session wouldn’t reach anyone more."
  }

  if most == people.size { return "Two sessions reach everyone." }
  "Two sessions reach {most} of {people.size} at most."
}
