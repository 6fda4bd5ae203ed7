// The number or letter of each suggested session. The list, the grid and the calendar file all take
// theirs from here.
import ./advice { Advice }
import ./dates { Start }

// A number or letter is shown on one session, and stands for all of its suggestion's.
pub data Tag { text: Text, session: Start, suggestion: List<Start> }

pub fn numbers(times: [Start]) -> List<Tag> {
  List.filled_by(times.size, i => Tag {
    text: "{i + 1}",
    session: times[i],
    suggestion: [times[i]],
  })
}

// The second pair is C and D. Any other is A and B, even if it was picked and is no longer offered.
pub fn letters(starts: [Start], found: Advice) -> List<Tag> {
  require starts.size == 2

  texts = if found.second_pair?.starts() == starts { ["C", "D"] } else { ["A", "B"] }
  List.filled_by(2, i => Tag { text: texts[i], session: starts[i], suggestion: starts })
}

// The numbers of these single times, and then the letters of each pair that's offered.
pub fn offered(times: [Start], found: Advice) -> List<Tag> {
  var all = numbers(times)
  for offer in [found.pair, found.second_pair] {
    if offer is some(pair) { all.append(letters(pair.starts(), found)) }
  }

  all
}
