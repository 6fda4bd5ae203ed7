// A whole plan as text that's short enough to go in a link.
import codec
import json { Json }
import ./clock { Length, Offset }
import ./dates { Monday, Start }
import ./person { Mark, Person, Week, half_hours_per_week }
import ./plan { Plan }

data LinkedPerson { name: Text, city: Text, offset: Offset, is_required: Bool, runs: List<u8> }

data LinkedPlan {
  title: Text,
  length: Length,
  people: List<LinkedPerson>,
  monday: Monday?,
  pin: Start?,
}

LinkedPlan is Json { is_saved = true }

pub fn encode(meeting: Plan) -> Text {
  people = meeting.people.map(guest => {
    Person { name, city, offset, is_required, week } = guest
    LinkedPerson { name, city, offset, is_required, runs: pack(week) }
  })

  Plan { title, length, monday, pin, .. } = meeting
  codec.base64_url(json.encode(LinkedPlan { title, length, people, monday, pin }))
}

pub fn decode(text: Str) -> Plan? {
  linked = json.decode<LinkedPlan>(try codec.from_base64(text)) catch _ { return none }
  LinkedPlan { title, length, monday, pin, .. } = linked
  if not plan.can_hold(monday, pin) { return none }
  var meeting = Plan { title, length, monday, pin }
  for guest in linked.people {
    LinkedPerson { city, offset, is_required, runs, .. } = guest
    name = if plan.is_name(guest.name) { guest.name } else { "Someone" }
    meeting.admit(Person { name, city, offset, is_required, week: try unpack(runs) })
  }

  meeting
}

// A run of equal marks is one byte, which is 64 times the mark's number, plus the run's length.
const run_base = 64

fn pack(week: Week) -> List<u8> {
  var runs = List<u8>()
  var length = 0
  for i, mark in week {
    length += 1
    if week.get(i + 1) != mark or length == run_base - 1 {
      runs.push(u8(Int(mark) * run_base + length))
      length = 0
    }
  }

  runs
}

fn unpack(runs: [u8]) -> Week? {
  var week = List<Mark>()
  for run in runs {
    if week.size > half_hours_per_week { return none }
    week.grow_by(run % run_base, try Mark.all.get(run / run_base))
  }

  Week.of(week)
}
