import test_tabs { BrowserTab, css, open_blank_tab, role, wait }
import ./brush { Area }
import ./example
import ./helpers { at, someone }
import ./page_helpers {
  Pointer, click_here, details, drawn, open_ann, open_example, open_with, pick_week, place_of,
  point_at, saved,
}
import ./person { Person }
import ./plan { Plan }

with test_tabs

fn double_click_a_week(tab: BrowserTab) {
  tab.click("Pick a week")
  tab.type("Any date in the week", "2027-03-15")
  tab.double_click("Use this week")
  expect tab.is_visible("Week of 15 Mar 2027")
}

test "a double click on a dialog's button brushes nothing" {
  tab = open_example()
  tab.click(css(".entry", showing: "Amara"))
  double_click_a_week(tab)
  expect details(tab)[0] == "UTC · 68 free half hours"
  tab.click("Undo")
  expect tab.is_visible("Pick a week") and tab.is_disabled("Undo")
}

test "a double click on a city in the list brushes nothing" {
  tab = open_example()
  tab.click(css(".entry", showing: "Amara"))
  tab.type("City", "an")
  tab.double_click(role(:option, "Casablanca"))
  expect tab.value("City") == "Casablanca"
  expect saved(tab)?.people.map(it => it.week) == example.team.people.map(it => it.week)
}

test "a double click on a dialog's button picks nothing on everyone's week" {
  tab = open_example()
  double_click_a_week(tab)
  expect drawn(tab, ".outline-picked").is_empty()
}

test "a double click on a dialog's button doesn't take away the only time that suits everyone" {
  daytime = Area { from: at("Mon 09:00"), to: at("Sun 16:45") }
  people: List<Person> = [
    brush.painted_on_own_clock(someone("Ann"), daytime, :free),
    someone("Bo", free: [("Sat 12:00", 2)]),
  ]
  tab = open_with(people)
  tab.resize(1440, 900)
  tab.click(css(".entry", showing: "Ann"))
  tab.click("Busy")
  double_click_a_week(tab)
  expect details(tab)[0] == "UTC · 112 free half hours"
  expect tab.is_visible("Everyone can meet")
  tab.click("New plan")
  tab.double_click("Cancel")
  expect saved(tab)?.people == people
}

// Each of these is over something else that can be pressed, or gives its place to something.
type Fleeting =
  | use_week
  | clear_week
  | backdrop
  | close_help
  | keep_plan
  | city_over_brushes
  | city_over_grid
  | number
  | more_times
  | unpin

// Brings it up, and returns the element that's to be pressed, and where.
fn bring_up(tab: BrowserTab, fleeting: Fleeting) -> (Text, F64, F64) {
  if fleeting is :use_week | :backdrop | :keep_plan | :city_over_brushes | :city_over_grid {
    tab.click(css(".entry", showing: "Amara"))
  }

  target = match fleeting {
    :use_week | :backdrop => {
      tab.click("Pick a week")
      tab.type("Any date in the week", "2027-03-15")
      if fleeting == :backdrop { return (css("dialog"), -30.0, 30.0) }
      role(:button, "Use this week")
    }
    :clear_week => {
      pick_week(tab, "2027-03-15")
      tab.click(css("#week"))
      role(:button, "Clear the week")
    }
    :close_help => {
      tab.click("Help")
      role(:button, "Close")
    }
    :keep_plan => {
      tab.click(css("[role=switch]"))
      tab.click("New plan")
      role(:button, "Cancel")
    }
    :city_over_brushes | :city_over_grid => {
      tab.resize(1248, 900)
      tab.type("City", "an")
      role(:option, if fleeting == :city_over_grid { "Casablanca" } else { "Anchorage" })
    }
    :number => {
      tab.resize(1024, 768)
      css(".cells .tag", text: "5")
    }
    :more_times => role(:button, "Show more times")
    :unpin => {
      tab.click(css("ol li:last-child .choice"))
      tab.click("Pin this time")
      role(:button, "Unpin")
    }
  }

  tab.hover(target)
  (target, 10.0, tab.bounding_box(target).height / 2.0)
}

// All that the page has saved, pressed, picked and given the focus to, after one press or two.
fn outcome(
  fleeting: Fleeting,
  pointer: Pointer,
  is_double: Bool,
) -> (Plan?, List<Text>, Int, Text) {
  tab = open_blank_tab(browser: "{is_double}")
  tab.resize(1440, 900)
  tab.visit("/")
  (target, x, y) = bring_up(tab, fleeting)
  if pointer == :mouse {
    tab.point_at(target, x, y)
    if is_double { tab.double_click(target) } else { click_here(tab) }
  } else {
    box = tab.bounding_box(target)
    tab.finger_down(target, x, y)
    tab.finger_up()
    if is_double {
      page = tab.bounding_box(css("html"))
      tab.finger_down(css("html"), box.x + x + 3.0, box.y + y - page.y)
      tab.finger_up()
    }
  }

  (
    saved(tab),
    tab.texts(css("[aria-pressed=true], [aria-current=true] b")),
    tab.count(css(".outline-picked")),
    if tab.count(css(":focus")) == 0 { "" } else { tab.name_of(css(":focus")) },
  )
}

test "whatever goes away at a click, a double click or tap on it does just what one does" {
  set_time_limit(120s)
  (fleeting, pointer) = (each(Fleeting.all), each(Pointer.all))
  expect outcome(fleeting, pointer, true) == outcome(fleeting, pointer, false)
}

test "a separate click or tap brushes where a dialog's button has just been" {
  tab = open_example()
  (target, _, y) = bring_up(tab, :use_week)
  (box, grid) = (tab.bounding_box(target), tab.bounding_box(css(".cells")))

  // This end of the button is over Saturday, when she's busy.
  x = box.width - 20.0
  (grid_x, grid_y) = (box.x + x - grid.x, box.y + y - grid.y)
  if each(Pointer.all) == :mouse {
    tab.point_at(target, x, y)
    tab.double_click(target)
    click_here(tab)
  } else {
    tab.finger_down(target, x, y)
    tab.finger_up()
    wait(1s)
    tab.finger_down(css(".cells"), grid_x, grid_y)
    tab.finger_up()
  }

  expect details(tab)[0] == "UTC · 69 free half hours"
}

test "a double click that begins on a grid, or on a button that stays, is two clicks" {
  tab = open_with([someone("Ada")])
  point_at(tab, "Tue 09:00")
  tab.double_click(css(".cells"))
  expect drawn(tab, ".outline-picked").is_empty()

  tab.click(css("li .entry"))
  for time in ["Tue 09:00", "Wed 09:00", "Thu 09:00"] {
    point_at(tab, time)
    tab.double_click(css(".cells"))
  }

  tab.double_click("Undo")
  expect drawn(tab, ".marked") == ["Tue 09:00–09:30"]
}

test "quick taps on neighbouring half hours each brush" {
  tab = open_ann()
  for (x, y) in ["Thu 14:00", "Thu 14:30", "Thu 15:00"].map(time => place_of(tab, time)) {
    tab.finger_down(css(".cells"), x, y)
    tab.finger_up()
    wait(100ms)
  }

  expect drawn(tab, ".cells .mark-free") == ["Thu 14:00–15:30"]
}

test "a double click on Remove removes one person, and picks nothing" {
  tab = open_ann()
  tab.double_click("Remove Ann")
  expect saved(tab)?.people == [someone("Bo")] and drawn(tab, ".outline-picked").is_empty()
}
