// The plan, which is kept in the browser, and how it's being looked at.
import storage
import extra/undo { History }
import ./advice
import ./cities
import ./clock { Length, Offset }
import ./dates { Monday, Start, Timeline }
import ./example
import ./person { Person }
import ./pinning
import ./plan { Plan }
import ./wall_clock { WallClock }
import ./zones { CityClock, Zones }

const times_per_page = 5

live saved_plan = storage.slot("plan", example.team, on.outside_change: follow_other_tab())
live saved_offset = storage.slot<Offset>("offset", 0)
var offset_today = Offset.of(Window.utc_offset_minutes() / clock.minutes_per_quarter) else 0

pub live meeting = @saved_plan.value
pub live monday = @meeting.monday
pub live timeline: Timeline = if @monday is some(day) { :dated(day) } else { :repeating }
pub live people = @meeting.people.map(it => it.on(clock_of(it)))
pub live length = @meeting.length
pub live pin = @meeting.pin
pub live is_unreadable = @saved_plan.is_unreadable
pub live is_example = @meeting.people == example.team.people
pub live has_work = @is_unreadable or (@meeting != example.team and @meeting != Plan {})

// The browser is only asked again when the week or the cities change.
live places = Set.of(@meeting.people.map(it => it.city))
live city_clocks = Map.of(@places.keys(), city => (city, zones.city_clock(city, @monday)))

pub fn city_clock(city: Str) -> CityClock? { @city_clocks.get(city) }

pub fn clock_of(guest: Person) -> WallClock {
  if city_clock(guest.city) is some(:known(real)) { return real }
  wall_clock.fixed(@timeline, guest.offset)
}

live offset_that_monday: Offset? = if @monday is some(day) {
  Zones.offset_at(day.start_of_day() + 12h, "")
} else {
  none
}

// The clock that times are shown on. It's no part of the plan, so choosing one changes nobody.
pub live offset: Offset = @saved_offset.found else @offset_that_monday else @offset_today
pub live viewer = wall_clock.fixed(@timeline, @offset)

pub live found = advice.advise(@people, @length, @timeline)

// The whole list of single times, with the pin. Only its first few are visible at first.
pub live listed_times = pinning.listed_times(@people, @length, @timeline, @found, @pin)
pub live hidden_best = pinning.hidden_best(@people, @length, @found, @listed_times)

var visible_limit = times_per_page
pub live visible_times = @listed_times[..min(@visible_limit, @listed_times.size)].list()

pub fn show_more_times() { @visible_limit += times_per_page }

pub fn show_times_in(chosen: Offset) { @saved_offset.set(chosen) }

// The position of the person whose week is open, or none for everyone's.
pub var selected: Int? = none

pub live selected_person: Person? = if @selected is some(index) {
  @meeting.people.get(index)
} else {
  none
}

pub fn select(index: Int?) { @selected = index }

// A step remembers whose week was open, so that Undo shows what it takes back.
data Step { meeting: Plan, selected: Int? }

var history = History<Step>.new(max_steps: 200)
pub live can_undo = @history.can_undo()
pub live can_redo = @history.can_redo()

fn current_step() -> Step { Step { meeting: @meeting, selected: @selected } }

// A tab that was frozen hasn't heard what others saved meanwhile.
pub fn catch_up() { @saved_plan.read_again() }

// Catching up may close the open week, so a change has to read `selected` in its closure.
fn change_plan(change: fn(edit Plan)) {
  catch_up()
  var changed = copy @meeting
  change(edit changed)
  if changed == @meeting { return }
  @history.record(current_step())
  @saved_plan.set(changed)
}

pub fn undo_step() {
  catch_up()
  var step = current_step()
  if @history.undo(edit step) { restore(step) }
}

pub fn redo_step() {
  catch_up()
  var step = current_step()
  if @history.redo(edit step) { restore(step) }
}

fn restore(step: Step) {
  @saved_plan.set(step.meeting)
  @selected = step.selected
}

// A change that a later one may replace, known by the plan that it left.
pub type Provisional { meeting: Plan }

// Makes a change in place of an earlier one, so that the two are one step to undo. The earlier one
// stays if the plan has changed since. This returns none if the new change makes no difference.
pub fn change_provisionally(earlier: Provisional?, change: fn()) -> Provisional? {
  if earlier?.meeting == @meeting { undo_step() }
  before = @meeting
  change()
  if @meeting == before { none } else { Provisional { meeting: @meeting } }
}

// Undo would erase the other tab's work, and someone else may now be at the selected position.
fn follow_other_tab() {
  @history.clear()
  @selected = none
}

pub fn replace_plan(next: Plan) {
  change_plan(it => it = next)
  @selected = none
  @visible_limit = times_per_page
}

pub fn set_title(title: Str) { change_plan(it => it.title = title.trim()) }

pub fn set_length(chosen: Length) { change_plan(it => it.length = chosen) }

pub fn set_week(chosen: Monday?) { change_plan(it => it.set_week(chosen)) }

// If catching up brings another week, the time that she saw isn't in it.
pub fn set_pin(chosen: Start?) {
  week_seen = @monday
  change_plan(it => if it.monday == week_seen { it.set_pin(chosen) })
}

pub fn add_people(names: [Text]) {
  change_plan(it => {
    for name in names { it.add(name, @offset) }
  })

  @selected = @people.size - names.size
}

pub fn change_person(change: fn(edit Person)) {
  change_plan(it => change(edit it.people[@selected else return]))
}

// A listed city stands for its clock, so it goes. Any other place is just a label.
pub fn set_offset(chosen: Offset) {
  change_person(it => {
    it.offset = chosen
    if cities.named(it.city) is not none { it.city = "" }
  })
}

pub fn rename(typed: Str) {
  if plan.is_name(typed) { change_plan(it => it.rename(@selected else return, typed)) }
}

pub fn remove_person() {
  change_plan(it => _ = it.people.remove(@selected else return))
  @selected = none
}
