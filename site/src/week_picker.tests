import test_tabs { BrowserTab, css, open_tab, role, wait }
import ./helpers { someone }
import ./page_helpers {
  all_sessions, details, kim_and_lee, open_in_week, open_link_elsewhere, open_with, pick_week,
  single_times,
}

with test_tabs

fn week(tab: BrowserTab) -> Text { tab.texts(css("#week"))[0] }

test "a week is picked, changed, cleared and brought back, and is kept by a reload and a link" {
  tab = open_with([
    someone("Ann", city: "New York", offset: -20, is_required: true, free: [("Wed 09:00", 2)]),
    someone("Bo", city: "London", free: [("Wed 13:00", 4)]),
  ])
  saved = tab.stored(:local, "plan")
  pick_week(tab, "2027-03-10")
  expect all_sessions(tab) == ["Wed 10 Mar 14:00–15:00"]
  pick_week(tab, "2027-03-21")
  expect all_sessions(tab) == ["Wed 17 Mar 13:00–14:00"]
  pick_week(tab, "2027-03-29")
  expect all_sessions(tab) == ["Wed 31 Mar 13:00–14:00"]
  expect week(tab) == "Week of 29 Mar 2027"
  tab.click(css(".choice"))
  tab.click("Copy invitation")
  expect tab.copied() == """
    Meeting

    Wed 31 Mar 2027 13:00–14:00 (UTC)
    - Ann: Wed 31 Mar 2027 09:00–10:00 (UTC−4)
    - Bo: Wed 31 Mar 2027 14:00–15:00 (UTC+1)

    Everyone can come.
    """

  tab.click(css("#week"))
  tab.click("Clear the week")
  expect all_sessions(tab) == ["Wed 14:00–15:00"] and tab.stored(:local, "plan") == saved
  tab.click("Undo")
  expect all_sessions(tab) == ["Wed 31 Mar 13:00–14:00"]
  tab.reload()
  expect all_sessions(tab) == ["Wed 31 Mar 13:00–14:00"]
  expect all_sessions(open_link_elsewhere(tab)) == ["Wed 31 Mar 13:00–14:00"]
}

test "the example in a week when only America's clocks have changed" {
  tab = open_tab("/")
  pick_week(tab, "2027-03-15")
  expect single_times(tab)[0] == "Thu 18 Mar 14:00–15:00"
  expect tab.texts(css("ol .count"))[0] == "9 of 12"
  expect tab.texts(css("ol .names"))[0] == "Would miss: Sagar, Wei and Yui"
  expect tab.texts(css(".pair > .line .count")) == ["12 of 12 together"]
  expect details(tab)[2] == "UTC−7 · 76 free half hours"
}

test "a date that's blank or outside 2020 to 2099 is refused with a reason, and the week stays" {
  tab = open_in_week("2027-12-27", [])
  (day, reason) = each(
    ("2019-12-31", "has to be from 2020"),
    ("2100-01-01", "to 2099"),
    ("", "isn’t a whole date"),
  )
  pick_week(tab, day)
  expect tab.has_text(css("dialog [role=alert]"), reason)
  tab.click("Cancel")
  expect week(tab) == "Week of 27 Dec 2027" and tab.is_disabled("Undo")
}

test "the first and last weeks can be picked, and sent again as they are" {
  tab = open_with([someone("Ada", city: "Sydney")])
  (day, shown) = each(("2020-01-01", "30 Dec 2019"), ("2099-12-31", "28 Dec 2099"))
  pick_week(tab, day)
  tab.click(css("#week"))
  tab.click("Use this week")
  expect week(tab) == "Week of {shown}" and tab.count(role(:dialog)) == 0
  expect details(tab) == ["UTC+11 · 0 free half hours"]
  tab.click("Undo")
  expect week(tab) == "Pick a week"
}

test "a pick moves with the week, but isn't wrapped round when that's cleared" {
  tab = open_in_week("2027-01-18", kim_and_lee())
  tab.click(css(".choice.pair"))
  pick_week(tab, "2027-01-25")
  expect tab.texts(css(".readout b")) == ["Sun 24 Jan 22:00–23:00 and Sun 31 Jan 22:00–23:00"]
  tab.click(css("#week"))
  tab.click("Clear the week")
  expect tab.has_text(css(".readout"), "Point at a time")
}

// A test's clock starts on Monday 1 March 2027, just after 09:00 UTC.
test "a week is over once everyone's Sunday is, and that changes no suggestion" {
  tab = open_in_week("2027-02-22", [someone("Pat", offset: -40, free: [("Mon 09:00", 2)])])
  wait(58m)
  expect not tab.is_visible("This week is over.")
    and all_sessions(tab) == ["Mon 22 Feb 19:00–20:00"]
  wait(3m)
  expect tab.is_visible("This week is over.") and all_sessions(tab) == ["Mon 22 Feb 19:00–20:00"]
  pick_week(tab, "2027-03-01")
  expect not tab.is_visible("This week is over.")
}

test "with nobody in the plan, a week is over once Sunday is on the viewing clock" {
  tab = open_in_week("2027-02-22", [])
  expect tab.is_visible("This week is over.")
  tab.type("Show times in", "UTC−10")
  expect not tab.is_visible("This week is over.")
}
