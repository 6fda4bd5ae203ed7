import test_tabs { BrowserTab, css }
import ./helpers { someone }
import ./link
import ./page_helpers {
  click_grid, clipboard, details, drawn, make, open_long_meeting, open_with, point_at,
}
import ./plan { Plan }

with test_tabs

fn open_trio() -> BrowserTab {
  open_with([
    someone("Ada", is_required: true, free: [("Mon 14:00", 2)]),
    someone("Bo", offset: -20, if_needed: [("Mon 09:00", 3)]),
    someone("Yui", offset: 36, free: [("Wed 08:30", 2)]),
  ])
}

test "the suggestions are outlined at their times, on whichever clock the grid has" {
  tab = open_trio()
  expect drawn(tab, ".outline-single") == ["Mon 14:00–15:00"]
  expect drawn(tab, ".outline-pair") == ["Mon 14:00–15:00", "Tue 23:30–00:00", "Wed 00:00–00:30"]
  tab.type("Show times in", "UTC+1")
  expect drawn(tab, ".outline-pair") == ["Mon 15:00–16:00", "Wed 00:30–01:30"]
  tab.click(css(".entry", showing: "Bo"))
  expect drawn(tab, ".outline-single") == ["Mon 09:00–10:00"]
}

test "pointing at a time shows it on everyone's clock, and a click keeps it" {
  tab = open_trio()
  tab.type("Show times in", "UTC+1")
  point_at(tab, "Mon 15:45")
  expect tab.texts(css(".readout > *"))
    == ["Mon 15:30–16:30", "1 of 3 can come. Ada (required) and Yui would miss it."]
  expect details(tab) == ["Mon 14:30 · Busy", "Mon 09:30 · If needed", "Mon 23:30 · Busy"]
  tab.hover("Length")
  expect tab.has_text(css(".readout"), "Point at a time")

  click_grid(tab, "Mon 15:30")
  tab.hover("Length")
  tab.type("Show times in", "UTC")
  expect drawn(tab, ".outline-picked") == ["Mon 14:30–15:30"]
}

test "picking a pair gives each person their own session, until it's picked again" {
  tab = open_trio()
  tab.click(css(".choice.pair"))
  expect tab.texts(css(".readout > *"))
    == ["Mon 14:00–15:00 and Tue 23:30–00:30", "Everyone can come."]
  expect details(tab) == ["Mon 14:00 · Free", "Mon 09:00 · If needed", "Wed 08:30 · Free"]
  tab.click(css(".choice.pair"))
  expect details(tab)[0] == "UTC · 2 free half hours"
}

test "a time isn't still hovered once its grid has gone" {
  tab = open_trio()
  point_at(tab, "Mon 15:00")
  tab.press_in(css(".entry", showing: "Bo"), "enter")
  expect details(tab)[0] == "UTC · 2 free half hours"
}

test "a time isn't still hovered once the plan has been emptied under the pointer" {
  tab = open_with([someone("Ada")])
  make(tab, :remove)
  tab.click("Undo")
  tab.press("e")
  point_at(tab, "Sat 03:00")
  tab.press("ctrl+shift+z")
  tab.hover("Length")
  tab.visit("/#{link.encode(Plan { people: [someone("Bo", free: [("Mon 09:00", 2)])] })}")
  tab.hover(css("ol .choice"))
  expect tab.has_text(css(".readout"), "Point at a time")
}

test "a suggestion that's picked with the keys is shown, though the pointer rests on the grid" {
  tab = open_trio()
  point_at(tab, "Sat 03:00")
  tab.press_in(css("ol .choice"), "enter")
  expect tab.texts(css(".readout b")) == ["Mon 14:00–15:00"]
}

type Look = pointer | arrows
type Pick = click_list | press_list | click_grid | press_grid

test "whatever was looked at before, a pick shows the time that its invitation has" {
  tab = open_trio()
  match each(Look.all) {
    :pointer => point_at(tab, "Sat 03:00")
    :arrows => tab.press_in(css(".cells"), "right")
  }

  match each(Pick.all) {
    :click_list => tab.click(css("ol .choice"))
    :press_list => tab.press_in(css("ol .choice"), "enter")
    :click_grid => tab.click(css(".cells"))
    :press_grid => tab.press_in(css(".cells"), "enter")
  }

  shown = tab.texts(css(".readout > *"))
  tab.press_in("Copy invitation", "enter")
  copied = clipboard(tab)
  expect copied.lines()[2] == "{shown[0]} (UTC)" and copied.ends_with(shown[1])
}

test "an empty plan leads to the field for names" {
  tab = open_with([])
  tab.click("Add the first person")
  expect tab.is_focused("Add people")
}

test "the grid's tags match the list's, and its legend gives the fullest count" {
  tab = open_trio()
  expect tab.texts(css(".cells .tag")) == ["1", "A", "B"]
  expect tab.texts(css(".results .tag")) == ["A", "B", "1"]
  expect tab.has_text(css(".legend"), "2 of 3")
}

test "a suggestion at a quarter past can be pointed at" {
  tab = open_with([someone("Sita", offset: 23, free: [("Tue 09:00", 2)])])
  point_at(tab, "Tue 03:15")
  expect tab.texts(css(".readout > *")) == ["Tue 03:15–04:15", "Everyone can come."]
}

test "the outlines, the readout and each person's answer go by the whole of a long meeting" {
  tab = open_long_meeting()
  tab.click(css(".choice.pair"))
  expect drawn(tab, ".outline-picked") == ["Mon 09:00–10:30", "Mon 10:00–11:30"]
  expect tab.texts(css(".readout > *")) == [
    "Mon 09:00–10:30 and Mon 10:00–11:30",
    "3 of 5 can come. Ed (required) and Flo would miss it.",
  ]
  expect details(tab) == [
    "Mon 09:00 · Free",
    "Mon 09:00 · If needed",
    "Mon 10:00 · Free",
    "Mon 09:00 · Busy",
    "Mon 09:00 · Busy",
  ]
}
