// Writes an iCalendar file, as RFC 5545 describes it.
import zone

pub data Event { id: Text, start: Moment, end: Moment, title: Text, description: Text }

const max_line_bytes = 75

pub fn file(events: [Event], now: Moment) -> Text {
  var lines: List<Text> = ["BEGIN:VCALENDAR", "VERSION:2.0", "PRODID:-//Find a Meeting Time//EN"]
  for event in events {
    lines.append([
      "BEGIN:VEVENT",
      "UID:{escaped(event.id)}",
      "DTSTAMP:{in_utc(now)}",
      "DTSTART:{in_utc(event.start)}",
      "DTEND:{in_utc(event.end)}",
      "SUMMARY:{escaped(event.title)}",
      "DESCRIPTION:{escaped(event.description)}",
      "END:VEVENT",
    ])
  }

  lines.push("END:VCALENDAR")
  lines.flat_map(folded).map(line => "{line}\r\n").join("")
}

fn in_utc(moment: Moment) -> Text { zone.format("%Y%m%dT%H%M%SZ", moment) }

// The format has no way to write a control character, other than a tab or a new line.
fn escaped(text: Str) -> Text {
  var written = ""
  for character in text.chars {
    match character {
      '\\' | ';' | ',' => written.add("\\{character}")
      '\n' => written.add("\\n")
      '\u{0}'..='\u{8}' | '\u{b}'..='\u{1f}' | '\u{7f}' => {}
      else => written.push_char(character)
    }
  }

  written
}

// A long line is cut between characters, and each piece after the first begins with a space.
fn folded(line: Text) -> List<Text> {
  claim every piece in result { piece.size <= 75 }

  var pieces = List<Text>(), piece = ""
  for character in line.chars {
    next = "{character}"
    if piece.size + next.size > max_line_bytes { pieces.push(replace(edit piece, " ")) }
    piece.add(next)
  }

  pieces.push(piece)
  pieces
}
