// The sentences that sum up a plan.
import ./advice { Advice }
import ./clock { Length, Offset, Quarter }
import ./person { Person }
import ./plan { Plan }
import ./ranking

pub fn names(people: [Person]) -> Text { listed(people.map(guest => guest.name)) }

fn listed(all: [Text]) -> Text {
  if all.size < 2 { return all.join("") }
  "{all[..all.size - 1].join(", ")} and {all[all.size - 1]}"
}

pub fn sessions(starts: [Quarter], length: Length, offset: Offset) -> Text {
  listed(starts.map(start => clock.span_text(clock.to_local(start, offset), length)))
}

pub fn turnout(people: [Person], starts: [Quarter], length: Length) -> Text {
  missing = people
    .filter(guest => guest.best_session(starts, length) is none)
    .map(guest => "{guest.name}{if guest.is_required { " (required)" } else { "" }}")
  if missing.is_empty() { return "Everyone can come." }
  if missing.size == people.size { return "Nobody can come." }
  "{people.size - missing.size} of {people.size} can come. {listed(missing)} would miss it."
}

pub fn invitation(meeting: Plan, starts: [Quarter], offset: Offset) -> Text {
  var text: Text = if meeting.title.is_empty() { "Meeting" } else { meeting.title }
  for start in starts {
    text.add("\n\n{on_clock(start, meeting.length, offset)}")
    for guest in meeting.people {
      answer = guest.answer(start, meeting.length)
      if answer == :busy { continue }
      text.add("\n- {guest.name}: {on_clock(start, meeting.length, guest.offset)}")
      if answer == :if_needed { text.add(", if needed") }
    }
  }

  "{text}\n\n{turnout(meeting.people, starts, meeting.length)}"
}

fn on_clock(start: Quarter, length: Length, offset: Offset) -> Text {
  "{sessions([start], length, offset)} ({clock.offset_text(offset)})"
}

pub data Verdict { headline: Text, detail: Text }

pub fn verdict(people: [Person], length: Length, found: Advice) -> Verdict {
  stuck = advice.unreachable(people, length)
  if stuck.size == people.size {
    return Verdict {
      headline: "No times yet",
      detail: "Times appear once someone has {clock.length_text(length)} to spare.",
    }
  }

  if found.singles.first() is some(best)
      and ranking.head_count(people, best, length) == people.size {
    return Verdict { headline: "Everyone can meet", detail: "One session is enough." }
  }

  var reasons = List<Text>()
  if not stuck.is_empty() {
    reasons.push("{names(stuck)} can’t spare {clock.length_text(length)} at any time.")
  }

  if found.singles.is_empty() and not stuck.any(guest => guest.is_required) {
    reasons.push("{names(people.filter(it => it.is_required))} are required, but share no time.")
  }

  reasons.push(match found.pair?.reach(people, length) {
    none => "A second session wouldn’t reach anyone more."
    some(reach) if reach == people.size => "Two sessions reach everyone."
    some(reach) => "Two sessions reach {reach} of {people.size} at most."
  })

  Verdict { headline: "No time suits everyone", detail: reasons.join(" ") }
}
