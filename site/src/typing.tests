import json
import test_tabs { BrowserTab, css, open_tab }
import ./helpers { someone }
import ./page_helpers { drag, open_ann, saved }
import ./plan { Plan }

with test_tabs

// A browser sends a blur first, though the field keeps the page's focus.
fn look_away(tab: BrowserTab, field: Str) {
  tab.fire_event(field, "blur")
  tab.hide()
}

fn type_on(tab: BrowserTab, text: Str) {
  for key in text.chars {
    tab.press(match key {
      ' ' => "space"
      '⌫' => "backspace"
      else => "{key}"
    })
  }
}

test "a look at another tab leaves what's being typed as it is" {
  (field, first, second) = each(
    ("City", "New ", "York"),
    ("Meeting name", "Launch ", "plan"),
    ("Name", "Bo ", "Li"),
    ("Name", "", "Cy"),
  )
  tab = open_ann()
  tab.type(field, first)
  look_away(tab, field)
  tab.show()
  type_on(tab, second)
  tab.press("enter")
  tab.reload()
  tab.click(css("li:first-child .entry"))
  expect tab.value(field) == "{first}{second}"
  expect tab.value("Clock offset") == if field == "City" { "-20" } else { "0" }
}

test "a title is saved if its tab is closed, with or without a look at another" {
  tab = open_ann()
  tab.type("Meeting name", "Launch ")
  if each(false, true) { look_away(tab, "Meeting name") }
  tab.close()
  expect open_tab("/").value("Meeting name") == "Launch"
}

// On their way, these are blank, untidy, someone else's name or a listed city.
const keystrokes: List<Text> = [" bo  li ", "Bo⌫⌫", "lima office", "sao paulo "]

test "with a look away after every key, any typing reads, saves and undoes as it does with none" {
  set_time_limit(120s)
  (field, keys) = (each("Meeting name", "Name", "City"), each(keystrokes))
  tab = open_ann()
  before = saved(tab)
  tab.type(field, "")
  var shown = List<Text>()
  for key in keys.chars {
    type_on(tab, "{key}")
    shown.push(tab.value(field))
  }

  tab.press("tab")
  (after, tidied) = (saved(tab), tab.value(field))
  if after != before { tab.click("Undo") }

  tab.type(field, "")
  for index, key in keys.chars.list() {
    type_on(tab, "{key}")
    look_away(tab, field)
    tab.show()
    expect tab.value(field) == shown[index]
  }

  expect saved(tab) == after
  tab.press("tab")
  expect saved(tab) == after and tab.value(field) == tidied
  if after != before { tab.click("Undo") }
  expect saved(tab) == before and tab.is_disabled("Undo")
}

test "a city that's typed across a look at another tab is one step to undo, before a stroke's" {
  tab = open_ann()
  tab.type("City", "Lima")
  look_away(tab, "City")
  tab.show()
  type_on(tab, " office")
  drag(tab, "Wed 07:00", "Wed 07:45")
  expect saved(tab)?.people
    == [someone("Ann", city: "Lima office", free: [("Wed 07:00", 2)]), someone("Bo")]
  tab.click("Undo")
  expect saved(tab)?.people == [someone("Ann", city: "Lima office"), someone("Bo")]
  tab.click("Undo")
  expect saved(tab)?.people == [someone("Ann"), someone("Bo")]
  expect tab.value("City") == "" and tab.is_disabled("Undo")
}

test "a name that's typed across a look at another tab is one step to undo, on its own week" {
  tab = open_ann()
  tab.type("Name", "")
  type_on(tab, "An")
  look_away(tab, "Name")
  tab.show()
  type_on(tab, "nie")
  tab.click(css(".entry", showing: "Bo"))
  expect tab.texts(css(".roster li b")) == ["Annie", "Bo"] and tab.value("Name") == "Bo"
  tab.click("Undo")
  expect tab.texts(css(".roster li b")) == ["Ann", "Bo"] and tab.value("Name") == "Ann"
  expect tab.is_disabled("Undo")
}

type Ending = close | leave_field | type_more

test "typing that was left behind doesn't write over what the other tab did" {
  tab = open_ann()
  tab.type("Meeting name", "Launch ")
  look_away(tab, "Meeting name")
  theirs = Plan { title: "Retro", length: 8, people: [someone("Cy")] }
  tab.store(:local, "plan", json.encode(theirs))
  ending = each(Ending.all)
  if ending != :close {
    tab.show()
    expect tab.value("Meeting name") == "Launch "
    if ending == :type_more { type_on(tab, "plan") }
    tab.press("tab")
  }

  tab.close()
  expect saved(open_tab("/"))
    == if ending == :type_more { Plan { ..theirs, title: "Launch plan" } } else { theirs }
}

test "the list of cities is still open after a look at another tab" {
  tab = open_ann()
  tab.type("City", "kathm")
  look_away(tab, "City")
  tab.show()
  tab.press("enter")
  expect tab.value("City") == "Kathmandu" and tab.value("Clock offset") == "23"
}
