// Choosing the plan's week. A date field changes at each digit that's typed, so the date is only
// taken when its form is sent.
import icons { Icon }
import time { Date }
import widgets/dialog { Dialog }
import ./dates { Monday }
import ./state

var is_open = false
var hint = ""

pub fn open(why: Str) {
  @hint = why
  @is_open = true
}

fn choose(monday: Monday?) {
  state.set_week(monday)
  @is_open = false
}

pub view WeekPicker() {
  <button
    id="week"
    aria-haspopup="dialog"
    on.click={open("The plan takes a Monday to Sunday, and each listed city’s real clock.")}
  >
    <Icon name={icons.calendar_days}/>
    if state.monday is some(monday) {
      "Week of {dates.date_text(monday)} {monday.year}"
    } else {
      "Pick a week"
    }
  </button>
}

pub view OverNotice() {
  var now = Clock.now()
  live is_over =
    state.viewer.is_past_sunday(@now) and state.people.all(it => it.clock.is_past_sunday(@now))

  task keep_time {
    loop {
      await sleep(1m)
      @now = Clock.now()
    }
  }

  if @is_over { <p class="alert warning">"This week is over."</p> }
}

pub view WeekDialog() {
  if @is_open {
    <Dialog aria-label="Pick a week" on.close={@is_open = false}><WeekForm/></Dialog>
  }
}

view WeekForm() {
  // The earliest week's Monday is a date that would be refused.
  var typed = state.monday.map(day => "{max(day, dates.earliest)}") else ""
  var problem = ""

  fn send() {
    date = Date.parse(@typed) else {
      @problem = "That isn’t a whole date. Enter a day, a month and a year from 2020 to 2099."
      return
    }

    monday = dates.week_of(date) else {
      @problem = "The date has to be from 2020 to 2099."
      return
    }

    choose(monday)
  }

  <form novalidate on.submit={send()}>
    <h2>"Pick a week"</h2>
    <p class="muted">{@hint}</p>
    <label>
      "Any date in the week"
      <input
        type="date"
        min="{dates.earliest}"
        max="{dates.latest}"
        autofocus
        value={edit @typed}
        on.input={@problem = ""}
      />
    </label>
    if not @problem.is_empty() { <p class="alert danger" role="alert">{@problem}</p> }
    <footer>
      if state.monday is not none {
        <button type="button" class="ghost" on.click={choose(none)}>"Clear the week"</button>
      }
      <button type="button" on.click={@is_open = false}>"Cancel"</button>
      <button class="primary">"Use this week"</button>
    </footer>
  </form>
}
