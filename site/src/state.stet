// The plan, which is kept in the browser, and how it's being looked at.
import storage
import ./advice
import ./clock { Length, Offset }
import ./example
import ./plan { Plan }

const times_per_page = 5

live saved_plan = storage.slot("plan", example.team)
live saved_offset = storage.slot<Offset>("offset", 0)
var device_offset = Offset.of(Window.utc_offset_minutes() / clock.minutes_per_quarter) else 0

pub live meeting = @saved_plan.value
pub live people = @meeting.people
pub live length = @meeting.length

// The clock that times are shown on. It's no part of the plan, so choosing one changes nobody.
pub live offset: Offset = @saved_offset.found else @device_offset

pub live found = advice.advise(@people, @length)

var list_limit = times_per_page
pub live listed = @found.singles[..min(@list_limit, @found.singles.size)].list()

pub fn list_more() { @list_limit += times_per_page }

pub fn show_times_in(chosen: Offset) { @saved_offset.set(chosen) }

fn save(changed: Plan) { @saved_plan.set(changed) }

pub fn set_title(title: Str) { save(Plan { ..@meeting, title: title.trim() }) }

pub fn set_length(chosen: Length) { save(Plan { ..@meeting, length: chosen }) }
