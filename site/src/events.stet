// The picked sessions, as a calendar has them.
import ./advice { Advice }
import ./clock { Length }
import ./dates { Monday, Start }
import ./ics { Event }
import ./tags
import ./words

pub fn titles(title: Str, starts: [Start], found: Advice) -> List<Text> {
  name = words.meeting_name(title)
  if starts.size == 1 {
    [name]
  } else {
    tags.letters(starts, found).map(tag => "{name} (session {tag.text})")
  }
}

// `id` has to be new for each file.
pub fn of_sessions(
  monday: Monday,
  starts: [Start],
  length: Length,
  named: [Text],
  invitation: Str,
  id: Str,
) -> List<Event> {
  // An event has the very minutes for which people's time was checked, and their clocks were read.
  claim result.size == starts.size
  claim every i, event in result {
    minute = monday.day_number() * 24 * 60 + starts[i] * 15
    event.start.micros() == minute * 60_000_000
      and event.end.micros() == (minute + length * 15) * 60_000_000
  }

  List.filled_by(starts.size, i => Event {
    id: "{id}-{i + 1}",
    start: dates.moment_at(monday, starts[i]),
    end: dates.moment_at(monday, starts[i] + length),
    title: named[i],
    description: invitation,
  })
}
