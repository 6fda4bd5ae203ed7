import test_tabs { BrowserTab, css, open_tab }
import ./helpers { someone }
import ./page_helpers { open_with, saved }

with test_tabs

fn open_ann() -> BrowserTab {
  tab = open_with([someone("Ann"), someone("Bo")])
  tab.click(css(".entry", showing: "Ann"))
  tab
}

// A browser sends a blur first, though the field keeps the page's focus.
fn look_away(tab: BrowserTab, field: Str) {
  tab.fire_event(field, "blur")
  tab.hide()
}

fn type_on(tab: BrowserTab, text: Str) {
  for key in text.chars {
    tab.press(if key == ' ' { "space" } else { "{key}" })
  }
}

test "a look at another tab leaves what's being typed as it is" {
  (field, first, second) = each(
    ("City", "New ", "York"),
    ("Meeting name", "Launch ", "plan"),
    ("Name", "Bo ", "Li"),
    ("Name", "", "Cy"),
  )
  tab = open_ann()
  tab.type(field, first)
  look_away(tab, field)
  tab.show()
  type_on(tab, second)
  tab.press("enter")
  tab.reload()
  tab.click(css("li:first-child .entry"))
  expect tab.value(field) == "{first}{second}"
  expect tab.value("Clock offset") == if field == "City" { "-20" } else { "0" }
}

test "a title is saved if its tab is closed, with or without a look at another" {
  tab = open_ann()
  tab.type("Meeting name", "Launch ")
  if each(false, true) { look_away(tab, "Meeting name") }
  tab.close()
  expect open_tab("/").value("Meeting name") == "Launch"
}
