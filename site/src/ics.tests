import ./helpers { calendar_values, date }

fn file_with(title: Str, description: Str) -> Text {
  midnight = date("2028-01-01").start_of_day()
  file(
    [Event { id: "one", start: midnight - 30m, end: midnight + 30m, title, description }],
    midnight - 48h + 1s,
  )
}

test "a file has all that the format requires" {
  expect file_with("Q1, Q2; \\n", "Hi\n\nBye").split_text("\r\n").list() == [
    "BEGIN:VCALENDAR",
    "VERSION:2.0",
    "PRODID:-//Find a Meeting Time//EN",
    "BEGIN:VEVENT",
    "UID:one",
    "DTSTAMP:20271230T000001Z",
    "DTSTART:20271231T233000Z",
    "DTEND:20280101T003000Z",
    `SUMMARY:Q1\, Q2\; \\n`,
    `DESCRIPTION:Hi\n\nBye`,
    "END:VEVENT",
    "END:VCALENDAR",
    "",
  ]
}

test "a calendar file's text reads back, wherever a line is cut" {
  text = "x".repeat(each(50..80)) + "é会😀 \t\\n;,\n:\"".repeat(12)
  written = file_with(text, text)
  expect calendar_values(written, "SUMMARY") == [text]
  expect calendar_values(written, "DESCRIPTION") == [text]
}

test "any text makes a valid file, and only loses its control characters" (text: Text) {
  kept = text.bytes.filter(byte => byte is '\t' | '\n' or (byte >= 32 and byte != 127))
  expect calendar_values(file_with(text.repeat(9), ""), "SUMMARY") == [kept.utf8_lossy().repeat(9)]
}

test "a title from a link can't add lines of its own" {
  written = file_with("Hi\r\nBEGIN:VALARM\u{0}", "")
  expect calendar_values(written, "BEGIN") == ["VCALENDAR", "VEVENT"]
  expect calendar_values(written, "SUMMARY") == ["Hi\nBEGIN:VALARM"]
}
