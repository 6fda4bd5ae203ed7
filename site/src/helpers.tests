import time { Date }
import ./clock { Offset, Quarter }
import ./dates { Timeline }
import ./pairs { Pair }
import ./person { Invitee, Mark, Person }
import ./wall_clock

// Reads a time such as "Tue 09:30".
pub fn at(text: Str) -> Quarter {
  day = ["Mon", "Tue", "Wed", "Thu", "Fri", "Sat", "Sun"].find(text[..3]) else panic("no such day")
  hour = text[4..6].to_int() else panic("no hour")
  minute = text[7..].to_int() else panic("no minute")
  day * 96 + hour * 4 + minute / 15
}

pub fn date(text: Str) -> Date { Date.parse(text) else panic("no such date") }

pub fn dated(monday: Str) -> Timeline { :dated(date(monday)) }

// Someone who's busy but for some spans, each given as a local time and a number of half hours.
pub fn someone(
  name: Str,
  city: Str = "",
  offset: Offset = 0,
  is_required: Bool = false,
  free: [(Str, Int)] = [],
  if_needed: [(Str, Int)] = [],
) -> Person {
  var week = person.busy_week()
  for (from, half_hours) in free {
    for step in 0..half_hours { week[(at(from) / 2 + step) % 336] = Mark.free }
  }

  for (from, half_hours) in if_needed {
    for step in 0..half_hours { week[(at(from) / 2 + step) % 336] = Mark.if_needed }
  }

  Person { name, city, offset, is_required, week }
}

// The same, as the rules see them in a plan that has no week.
pub fn invitee(
  name: Str,
  offset: Offset = 0,
  is_required: Bool = false,
  free: [(Str, Int)] = [],
  if_needed: [(Str, Int)] = [],
) -> Invitee {
  someone(name, is_required: is_required, free: free, if_needed: if_needed)
    .on(wall_clock.fixed(:repeating, offset))
}

// Someone who's free from 9:00 to 10:00 on the given days.
pub fn on(days: [Str], is_required: Bool = false) -> Invitee {
  var guest = invitee("Ada", is_required: is_required)
  for day in days {
    for step in 0..2 { guest.week[at("{day} 09:00") / 2 + step] = :free }
  }

  guest
}

pub fn day_and_time(start: Int) -> Text { Timeline.repeating.day_and_time_text(start) }

pub fn pair_text(found: Pair?) -> Text {
  pair = found else return "none"
  "{day_and_time(pair.first)} + {day_and_time(pair.second)}"
}

// Reads the values of one property from an iCalendar file, and fails if any line breaks its rules.
pub fn calendar_values(file: [u8], name: Str) -> List<Text> {
  expect file.ends_with("\r\n")
  for line in file[..file.size - 1].split('\n') {
    content = line.strip_suffix("\r") else panic("a line doesn't end in CR LF")
    expect 0 < content.size <= 75 and content.utf8() is not none
    expect content.all(byte => byte == '\t' or (byte >= 32 and byte != 127))
  }

  lines = file.utf8_lossy().replace("\r\n ", "").split_text("\r\n").list().map(it => "{it}")
  lines.filter_map(line => line.strip_prefix("{name}:").map(unescaped))
}

fn unescaped(value: Str) -> Text {
  var text = "", is_escaped = false
  for character in value.chars {
    if is_escaped {
      expect character is 'n' | '\\' | ';' | ','
      text.push_char(if character == 'n' { '\n' } else { character })
    } else if character != '\\' {
      expect character is not ';' | ','
      text.push_char(character)
    }

    is_escaped = not is_escaped and character == '\\'
  }

  expect not is_escaped
  text
}
