import test_tabs { css, open_tab, role }
import ./helpers { someone }
import ./page_helpers { details, open_with, single_times }

with test_tabs

test "people are added on the clock that's showing, one or several at a time" {
  tab = open_with([])
  tab.type("Show times in", "UTC+2")
  tab.type("Add people", " , ")
  expect tab.is_disabled("Add")
  tab.type("Add people", " Ada, ,Bo ")
  tab.press("enter")
  tab.press("enter")
  expect tab.texts(css(".roster li b")) == ["Ada", "Bo"]
  expect details(tab) == ["UTC+2 · 0 free half hours", "UTC+2 · 0 free half hours"]
  expect tab.value("Name") == "Ada" and tab.value("Add people") == ""
}

test "a name can't be blank, or the same as another" {
  tab = open_with([someone("Ada"), someone("Bo")])
  tab.click(css(".entry", showing: "Bo"))
  tab.type("Name", " ")
  tab.press("enter")
  expect tab.value("Name") == "Bo"
  tab.type("Name", "Bo ")
  tab.press("enter")
  expect tab.value("Name") == "Bo"
  tab.type("Name", "Ada")
  tab.type("Add people", "Ada")
  tab.click("Add")
  expect tab.texts(css(".roster li b")) == ["Ada", "Ada 2", "Ada 3"]
}

test "names that only differ in ways that can't be seen get numbers too" {
  tab = open_with([someone("Ann Lee"), someone("Zoë")])
  tab.type("Add people", "Ann  Lee,\u{a0},Zoe\u{308}")
  tab.click("Add")
  expect tab.texts(css(".roster li b")) == ["Ann Lee", "Zoë", "Ann Lee 2", "Zoe\u{308} 2"]
  expect tab.count(css(".roster li")) == 4
}

test "a person's own name doesn't count as taken" {
  tab = open_with([someone("Ada"), someone("Ada 2")])
  tab.click(css(".entry", showing: "Ada 2"))
  tab.type("Name", "Ada")
  tab.press("enter")
  expect tab.texts(css(".roster li b")) == ["Ada", "Ada 2"] and tab.value("Name") == "Ada 2"
}

test "a name that's left half typed goes to the right person" {
  tab = open_with([someone("Ada"), someone("Bo")])
  tab.click(css(".entry", showing: "Ada"))
  tab.type("Name", "Adele")
  tab.click(css(".entry", showing: "Bo"))
  expect tab.texts(css(".roster li b")) == ["Adele", "Bo"] and tab.value("Name") == "Bo"
}

test "a new offset keeps the person's local hours, and being required narrows the times" {
  tab = open_with([
    someone("Ada", free: [("Mon 09:00", 2)]),
    someone("Bo", free: [("Mon 09:00", 2)]),
  ])
  tab.click(css(".entry", showing: "Bo"))
  tab.type("Clock offset", "UTC−5")
  expect single_times(tab) == ["Mon 09:00–10:00", "Mon 14:00–15:00"]
  tab.click(css("[role=switch]"))
  expect single_times(tab) == ["Mon 14:00–15:00"]
  expect tab.texts(css(".who:has(.star) b")) == ["Bo"]
  tab.click(css("[role=switch]"))
  expect tab.count(css("ol .when")) == 2 and tab.count(css(".star")) == 0
}

test "a removal can be undone and redone" {
  tab = open_with([someone("Ada"), someone("Bo"), someone("Cy")])
  expect tab.is_disabled("Undo")
  tab.click(css(".entry", showing: "Bo"))
  tab.click("Remove Bo")
  expect tab.texts(css(".roster li b")) == ["Ada", "Cy"]
  tab.click("Undo")
  expect tab.texts(css(".roster li b")) == ["Ada", "Bo", "Cy"] and tab.value("Name") == "Bo"
  tab.click("Redo")
  tab.reload()
  expect tab.texts(css(".roster li b")) == ["Ada", "Cy"]
}

test "another tab's change can't be undone from here, or put someone else in the editor" {
  first = open_with([someone("Ada"), someone("Bo")])
  second = open_tab("/")
  first.click(css(".entry", showing: "Ada"))
  first.type("Length", "2 hours")
  second.click(css(".entry", showing: "Ada"))
  second.click("Remove Ada")
  expect first.texts(css(".roster li b")) == ["Bo"] and first.value("Length") == "8"
  expect first.is_disabled("Undo") and first.count(css(".details")) == 0
}

test "a city sets the offset, whether it's picked or typed in full, and another place doesn't" {
  tab = open_with([someone("Ada"), someone("Bo")])
  tab.click(css(".entry", showing: "Ada"))
  tab.type("City", "kathm")
  tab.press("enter")
  expect tab.value("City") == "Kathmandu" and tab.value("Clock offset") == "23"
  tab.type("City", "to")
  tab.click(role(:option, "Tokyo"))
  expect tab.value("City") == "Tokyo" and tab.value("Clock offset") == "36"
  tab.type("City", "sao paulo")
  tab.press("tab")
  expect tab.value("City") == "São Paulo" and tab.value("Clock offset") == "-12"
  tab.type("City", "Recife")
  tab.click(css(".entry", showing: "Bo"))
  expect tab.value("City") == ""
  tab.click(css(".entry", showing: "Ada"))
  expect tab.value("City") == "Recife" and tab.value("Clock offset") == "-12"
  tab.type("City", "")
  tab.press("enter")
  expect tab.value("City") == "" and tab.value("Clock offset") == "-12"
}

test "a city that's typed again as it was doesn't hide an undo" {
  tab = open_with([someone("Ada")])
  tab.click(css("li .entry"))
  for _ in 0..2 {
    tab.type("City", "Recife")
    tab.press("tab")
  }

  tab.click("Undo")
  expect tab.value("City") == ""
}

test "choosing an offset removes a listed city in the same step, and keeps any other place" {
  (city, left) = each(("Tokyo", ""), ("Recife", "Recife"))
  tab = open_with([Person { ..someone("Ada", offset: 36), city }])
  tab.click(css("li .entry"))
  tab.type("Clock offset", "UTC+1")
  expect tab.value("City") == left and tab.value("Clock offset") == "4"
  tab.click("Undo")
  expect tab.value("City") == city and tab.value("Clock offset") == "36"
}
