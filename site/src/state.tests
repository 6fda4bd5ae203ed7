import json
import test_tabs { BrowserTab, css, open_tab, role }
import ./helpers { at, date, someone }
import ./link
import ./page_helpers { Edit, make, open_with, saved }

with test_tabs

// A tab that's frozen, or waiting behind the Back button, isn't told of another tab's save.
fn miss_a_save(tab: BrowserTab, names: [Str]) {
  theirs = Plan { people: names.map(name => someone(name)) }
  tab.store(:local, "plan", json.encode(theirs), is_heard: false)
}

test "a tab that missed a save doesn't write over it" {
  tab = open_with([someone("Ada")])
  miss_a_save(tab, ["Ada", "Bo"])
  tab.type("Length", "2 hours")
  expect tab.texts(css(".roster li b")) == ["Ada", "Bo"] and tab.value("Length") == "8"
}

test "no change erases a save that was missed, or lands on the wrong person" {
  tab = open_with([someone("Ada")])
  miss_a_save(tab, ["Bo", "Ada"])
  theirs = saved(tab) else panic("nothing was saved")
  change = each(Edit.all)
  make(tab, change)
  tab.press("tab")
  expect saved(tab) == match change {
    :title => Plan { ..theirs, title: "Board" }
    :length => Plan { ..theirs, length: 8 }
    :week => Plan { ..theirs, monday: date("2027-03-08") }
    :add => Plan { people: theirs.people + [someone("Flo")] }
    :pin => Plan { ..theirs, pin: at("Mon 09:00") }
    else => theirs
  }

  expect tab.texts(css(".roster li b"))[..2] == ["Bo", "Ada"]
  expect tab.texts(css("[aria-current=true] b"))
    == [if change == :add { "Flo" } else { "Everyone" }]
}

test "neither Undo nor Redo erases a save that was missed" {
  tab = open_with([someone("Ada")])
  for change in [Edit.length, Edit.required] { make(tab, change) }
  tab.click("Undo")
  miss_a_save(tab, ["Bo"])
  tab.click(each("Undo", "Redo"))
  expect saved(tab) == Plan { people: [someone("Bo")] }
}

test "a save that was missed is asked about before it's replaced" {
  tab = open_with([])
  miss_a_save(tab, ["Bo"])
  if each(true, false) { tab.click("New plan") } else { tab.visit("/#{link.encode(example.team)}") }
  tab.click("Replace")
  tab.click("Undo")
  expect saved(tab) == Plan { people: [someone("Bo")] }
}

test "changes that can't be saved stay on the page, and go in the next save that works" {
  tab = open_with([someone("Ada")])
  tab.set_storage_full(true)
  for change in [Edit.add, Edit.length] { make(tab, change) }
  expect tab.has_text(role(:alert), "couldn't be saved")
  tab.set_storage_full(false)
  make(tab, :required)
  expect saved(tab)
    == Plan { length: 8, people: [someone("Ada", is_required: true), someone("Flo")] }
}

// A phone may close a hidden tab without telling it.
type Exit = reload | close | hide

test "every change is kept, however the page is left straight after it" {
  set_time_limit(120s)
  ada = someone("Ada")
  tab = open_with([ada])
  change = each(Edit.all)
  make(tab, change)
  match each(Exit.all) {
    :reload => tab.reload()
    :close => tab.close()
    :hide => tab.hide()
  }

  expect saved(open_tab("/")) == match change {
    :title => Plan { title: "Board", people: [ada] }
    :length => Plan { length: 8, people: [ada] }
    :week => Plan { monday: date("2027-03-08"), people: [ada] }
    :add => Plan { people: [ada, someone("Flo")] }
    :name => Plan { people: [someone("Adele")] }
    :city => Plan { people: [Person { ..ada, city: "Recife" }] }
    :offset => Plan { people: [someone("Ada", offset: -20)] }
    :required => Plan { people: [someone("Ada", is_required: true)] }
    :brush => Plan { people: [someone("Ada", free: [("Mon 09:00", 1)])] }
    :remove => Plan {}
    :pin => Plan { people: [ada], pin: at("Mon 09:00") }
  }
}

test "every change is one step to undo" {
  tab = open_with([someone("Ada")])
  change = each(Edit.all)
  make(tab, change)
  tab.press("tab")
  tab.click("Undo")
  expect saved(tab) == Plan { people: [someone("Ada")] } and tab.is_disabled("Undo")

  // A time is pinned from everyone's week, so that's the one that Undo leaves open.
  if change == :pin { tab.click(css("li .entry")) }
  expect [tab.value("Meeting name"), tab.value("Name"), tab.value("City")] == ["", "Ada", ""]
}
