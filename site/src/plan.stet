// All that the organizer has entered.
import json { Json }
import ./clock { Length, Offset }
import ./person { Person }

pub data Plan { title: Text = "", length: Length = 4, people: List<Person> = [] }
pub Plan is Json

// Reads names that are separated by commas.
pub fn read_names(text: Str) -> List<Text> {
  var names = List<Text>()
  for part in text.split(',') {
    if not part.is_blank() { names.push(part.trim()) }
  }

  names
}

// A newcomer is busy all week, so that nobody is counted on for a time that they never offered.
pub fn Plan.add(edit self, name: Str, offset: Offset) {
  spec before = old @people
  claim @people.size == before.size + 1 and @people[..before.size] == before
  claim every guest in @people[before.size..] {
    every mark in guest.week { mark == :busy }
  }

  claim every guest in @people[before.size..] {
    every other in before { other.name != guest.name }
  }

  @people.push(Person { name: @unused_name(name), offset, week: person.busy_week() })
}

// Suggestions name people, so a second Ada becomes "Ada 2".
pub fn Plan.unused_name(self, wanted: Str) -> Text {
  claim every guest in @people { guest.name != result }
  claim (result == wanted) == every guest in @people { guest.name != wanted }

  var name: Text = wanted
  var number = 1
  while @people.any(guest => guest.name == name) {
    number += 1
    name = "{wanted} {number}"
  }

  name
}
