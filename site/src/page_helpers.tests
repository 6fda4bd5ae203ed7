import json
import test_tabs { BrowserTab, css, open_blank_tab, open_tab }
import ./clock { time_text }
import ./helpers { at, calendar_values, date, someone }
import ./person { Person }
import ./plan { Plan }

// Opens the page with these people already saved.
pub fn open_with(people: List<Person>) -> BrowserTab { open_plan(Plan { people }) }

pub fn open_example(width: Int = 1440, height: Int = 900) -> BrowserTab {
  tab = open_blank_tab()
  tab.resize(width, height)
  tab.visit("/")
  tab
}

pub fn open_in_week(monday: Str, people: List<Person>) -> BrowserTab {
  open_plan(Plan { people, monday: date(monday) })
}

// Ann and Bo have no time, and Ann's week is open.
pub fn open_ann() -> BrowserTab {
  tab = open_with([someone("Ann"), someone("Bo")])
  tab.resize(1440, 900)
  tab.click(css(".entry", showing: "Ann"))
  tab
}

fn open_plan(meeting: Plan) -> BrowserTab {
  tab = open_blank_tab()
  tab.store(:local, "plan", json.encode(meeting))
  tab.visit("/")
  tab
}

pub fn saved(tab: BrowserTab) -> Plan? { json.try_decode<Plan>(try tab.stored(:local, "plan")) }

// The single times, as the list shows them.
pub fn single_times(tab: BrowserTab) -> List<Text> { tab.texts(css("ol .when")) }

// Every session among the suggestions, with the pairs' first.
pub fn all_sessions(tab: BrowserTab) -> List<Text> { tab.texts(css(".when")) }

// The line under each person's name.
pub fn details(tab: BrowserTab) -> List<Text> { tab.texts(css("li .detail")) }

pub fn columns(tab: BrowserTab) -> List<Text> { tab.texts(css(".days span")) }

// Moves the pointer to the middle of a quarter hour on the grid, given its column's heading.
pub fn point_at(tab: BrowserTab, when: Str) {
  (x, y) = place_of(tab, when)
  tab.point_at(css(".cells"), x, y)
}

// Where that is, in pixels from the grid's corner.
pub fn place_of(tab: BrowserTab, when: Str) -> (F64, F64) {
  (day, some(time)) = when.cut_last(' ') else panic("no time")
  days = columns(tab)
  column = days.find_where(it => it == day) else panic("no such column")
  grid = tab.bounding_box(css(".cells"))
  x = (F64(column) + 0.5) * grid.width / F64(days.size)
  y = (F64(at("Mon {time}")) + 0.5) * grid.height / 96.0
  (x, y)
}

pub type Pointer = mouse | finger

pub fn click_here(tab: BrowserTab) {
  tab.pointer_down()
  tab.pointer_up()
}

pub fn click_grid(tab: BrowserTab, when: Str) {
  point_at(tab, when)
  click_here(tab)
}

pub fn drag(tab: BrowserTab, from: Str, to: Str) {
  point_at(tab, from)
  tab.pointer_down()
  point_at(tab, to)
  tab.pointer_up()
}

// How far a point is from the left and the top of a number or letter, as parts of its size.
pub table Spot | across: F64 | down: F64 {
  middle       | 0.5         | 0.5
  top          | 0.5         | 0.08
  bottom       | 0.5         | 0.92
  left         | 0.08        | 0.5
  right        | 0.92        | 0.5
}

// Where that is, in pixels from the grid's corner.
pub fn place_of_tag(tab: BrowserTab, tag: Str, spot: Spot) -> (F64, F64) {
  grid = tab.bounding_box(css(".cells"))
  box = tab.bounding_box(css(".cells .tag", text: tag))
  (box.x + spot.across * box.width - grid.x, box.y + spot.down * box.height - grid.y)
}

pub fn point_at_tag(tab: BrowserTab, tag: Str, spot: Spot = :middle) {
  (x, y) = place_of_tag(tab, tag, spot)
  tab.point_at(css(".cells"), x, y)
}

pub fn click_tag(tab: BrowserTab, tag: Str, spot: Spot = :middle) {
  point_at_tag(tab, tag, spot: spot)
  click_here(tab)
}

// Reads back, from their pixels, the spans of time that some elements cover on the grid.
pub fn drawn(tab: BrowserTab, selector: Str) -> List<Text> {
  if tab.count(css(selector)) == 0 { return [] }
  days = columns(tab)
  grid = tab.bounding_box(css(".cells"))
  tab.bounding_boxes(css(selector)).map(box => {
    column = nearest((box.x - grid.x) / grid.width * F64(days.size))
    from = nearest((box.y - grid.y) / grid.height * 96.0)
    to = from + nearest(box.height / grid.height * 96.0)
    "{days[column]} {time_text(from)}–{time_text(to)}"
  })
}

fn nearest(value: F64) -> Int { value.round().to_int() else panic("the grid has no size") }

// A plan for 90 minutes. If it were for an hour, Ed and Flo could come, and the two sessions that
// suit the others wouldn't overlap.
pub fn open_long_meeting() -> BrowserTab {
  tab = open_with([
    someone("Ada", free: [("Mon 09:00", 3)]),
    someone("Bo", free: [("Mon 09:00", 2)], if_needed: [("Mon 10:00", 1)]),
    someone("Cy", free: [("Mon 10:00", 3)]),
    someone("Ed", is_required: true, free: [("Mon 09:00", 2)]),
    someone("Flo", free: [("Mon 10:00", 2)]),
  ])
  tab.type("Length", "90 minutes")
  tab
}

pub fn pick_week(tab: BrowserTab, day: Str) {
  tab.click(css("#week"))
  tab.type("Any date in the week", day)
  tab.click("Use this week")
}

pub fn clipboard(tab: BrowserTab) -> Text { tab.copied() else panic("nothing was copied") }

// Copies the plan's link, and opens it in a browser that has nothing saved.
pub fn open_link_elsewhere(tab: BrowserTab) -> BrowserTab {
  tab.click("Copy link")
  copied = clipboard(tab)
  fragment = copied.cut('#').1 else panic("the link has no plan")
  open_tab("/#{fragment}", browser: "theirs")
}

// The values of one property, in the calendar file that was downloaded last.
pub fn downloaded(tab: BrowserTab, name: Str) -> List<Text> {
  file = tab.downloads().last() else panic("nothing was downloaded")
  expect file.name == "meeting.ics"
  calendar_values(file.body, name)
}

// Each kind of change that can be made to a plan that has someone in it.
pub type Edit = title | length | week | add | name | city | offset | required | brush | remove | pin

// This leaves the focus where the change was made.
pub fn make(tab: BrowserTab, change: Edit) {
  tab.click(css("li:first-child .entry"))
  match change {
    :title => tab.type("Meeting name", "Board")
    :length => tab.type("Length", "2 hours")
    :week => pick_week(tab, "2027-03-10")
    :add => {
      tab.type("Add people", "Flo")
      tab.press("enter")
    }
    :name => tab.type("Name", "Adele")
    :city => tab.type("City", "Recife")
    :offset => tab.type("Clock offset", "UTC−5")
    :required => tab.click(css("[role=switch]"))
    :brush => tab.press_in(css(".cells"), "space")
    :remove => tab.click(css(".details > button"))
    :pin => {
      tab.click(css(".entry", showing: "Everyone"))
      tab.press_in(css(".cells"), "enter")
      tab.click("Pin this time")
    }
  }
}

// Kim's Monday morning is on the Sunday before in UTC.
pub fn kim_and_lee() -> List<Person> {
  [
    someone("Kim", city: "Sydney", offset: 44, free: [("Mon 09:00", 2)]),
    someone("Lee", city: "San Francisco", offset: -32, free: [("Sun 14:00", 2)]),
  ]
}
