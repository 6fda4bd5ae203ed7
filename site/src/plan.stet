// All that the organizer has entered.
import json { Json }
import unicode
import ./clock { Length, Offset }
import ./dates { Monday, Start }
import ./person { Person }

pub data Plan {
  title: Text = "",
  length: Length = 4,
  people: List<Person> = [],
  monday: Monday? = none,
  pin: Start? = none,
} where can_hold(monday, pin)

pub Plan is Json

// Only a real week has times before its Monday or after its Sunday.
pub fn can_hold(monday: Monday?, pin: Start?) -> Bool {
  start = pin else return true
  monday is not none or 0 <= start < clock.quarters_per_week
}

pub fn Plan.set_pin(edit self, start: Start?) {
  require can_hold(@monday, start)

  // Nobody's marks change, and nor does anything else that the verdict and the pairs depend on.
  claim @pin == start and @people == old @people and @length == old @length
  claim @monday == old @monday and @title == old @title

  @pin = start
}

pub fn Plan.set_week(edit self, monday: Monday?) {
  claim @monday == monday and @pin == if monday == old @monday { old @pin } else { none }
  claim @people == old @people and @length == old @length and @title == old @title

  if monday == @monday { return }
  @pin = none
  @monday = monday
}

// A page shows any run of spaces as one.
fn tidy(name: Str) -> Text { unicode.words(name).join(" ") }

// Two names read alike if they only differ in case, in spacing, in how an accent was typed, or in
// characters that can't be seen.
fn reading(name: Str) -> Text {
  unicode.name_key(tidy(unicode.split_where(name, unicode.is_default_ignorable).join("")))
}

pub fn is_name(text: Str) -> Bool { not reading(text).is_empty() }

// Reads names that are separated by commas.
pub fn read_names(text: Str) -> List<Text> {
  var names = List<Text>()
  for part in text.split(',') {
    if is_name(part) { names.push(part) }
  }

  names
}

spec fn is_unused(wanted: Str, others: [Person]) -> Bool {
  every other in others { reading(other.name) != reading(tidy(wanted)) }
}

// Suggestions name people, so anyone who joins gets a name that doesn't read like another's.
pub fn Plan.admit(edit self, guest: Person) {
  spec before = old @people
  claim identical(self, Plan { ..old self, people: @people })
  claim @people == before + [Person { ..guest, name: @people[before.size].name }]
  claim every other in before { reading(other.name) != reading(@people[before.size].name) }
  claim if is_unused(guest.name, before) { @people[before.size].name == tidy(guest.name) }

  @people.push(Person { ..guest, name: unused_name(guest.name, @people) })
}

// A newcomer is busy all week, so that nobody is counted on for a time that they never offered.
pub fn Plan.add(edit self, name: Str, offset: Offset) {
  spec before = old @people
  claim @people.size == before.size + 1 and @people[..before.size] == before
  claim every guest in @people[before.size..] {
    guest.offset == offset and not guest.is_required and every mark in guest.week { mark == :busy }
  }

  claim every guest in @people[before.size..] {
    every other in before { reading(other.name) != reading(guest.name) }
  }

  claim if is_unused(name, before) { @people[before.size].name == tidy(name) }

  @admit(Person { name, offset, week: person.busy_week() })
}

pub fn Plan.rename(edit self, index: Int, wanted: Str) {
  require 0 <= index < @people.size

  spec before = old @people
  claim @people.size == before.size
  claim @people[index] == Person { ..before[index], name: @people[index].name }
  claim every seat, other in @people {
    seat == index or (other == before[seat] and reading(other.name) != reading(@people[index].name))
  }

  claim if is_unused(wanted, before[..index] + before[index + 1..]) {
    @people[index].name == tidy(wanted)
  }

  @people[index].name = unused_name(wanted, @people[..index] + @people[index + 1..])
}

// A second Ada becomes "Ada 2".
fn unused_name(wanted: Str, others: [Person]) -> Text {
  claim every other in others { reading(other.name) != reading(result) }
  claim (result == tidy(wanted)) == is_unused(wanted, others)

  taken = others.map(other => reading(other.name))
  var name = tidy(wanted)
  var number = 1
  while taken.has(reading(name)) {
    number += 1
    name = "{tidy(wanted)} {number}"
  }

  name
}
