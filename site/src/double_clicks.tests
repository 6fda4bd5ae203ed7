// A double click on something that goes away at the first click.
import test_tabs { BrowserTab, css, role }
import ./brush { Area }
import ./example
import ./helpers { at, someone }
import ./page_helpers { drawn, open_example, open_with, saved }
import ./person { Person }

with test_tabs

fn double_click_a_week(tab: BrowserTab) {
  tab.click("Pick a week")
  tab.type("Any date in the week", "2027-03-15")
  tab.double_click("Use this week")
  expect tab.is_visible("Week of 15 Mar 2027")
}

test "a double click on a dialog's button brushes nothing" {
  tab = open_example()
  tab.click(css(".entry", showing: "Amara"))
  double_click_a_week(tab)
  expect tab.texts(css("li .detail"))[0] == "UTC · 68 free half hours"
  tab.click("Undo")
  expect tab.is_visible("Pick a week") and tab.is_disabled("Undo")
}

test "nor does one on a city" {
  tab = open_example()
  tab.click(css(".entry", showing: "Amara"))
  tab.type("City", "an")
  tab.double_click(role(:option, "Casablanca"))
  expect tab.value("City") == "Casablanca"
  expect saved(tab)?.people.map(it => it.week) == example.team.people.map(it => it.week)
}

test "on everyone's week, it picks nothing" {
  tab = open_example()
  double_click_a_week(tab)
  expect drawn(tab, ".outline-picked").is_empty()
}

test "it doesn't take away the only time that suits everyone" {
  daytime = Area { from: at("Mon 09:00"), to: at("Sun 16:45") }
  people: List<Person> = [
    brush.painted_on_own_clock(someone("Ann"), daytime, :free),
    someone("Bo", free: [("Sat 12:00", 2)]),
  ]
  tab = open_with(people)
  tab.resize(1440, 900)
  tab.click(css(".entry", showing: "Ann"))
  tab.click("Busy")
  double_click_a_week(tab)
  expect tab.texts(css("li .detail"))[0] == "UTC · 112 free half hours"
  expect tab.is_visible("Everyone can meet")
  tab.click("New plan")
  tab.double_click("Cancel")
  expect saved(tab)?.people == people
}
