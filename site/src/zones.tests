import json
import test_tabs { BrowserTab, css, open_blank_tab }
import ./example
import ./helpers { date, someone }
import ./page_helpers { details, drawn, open_in_week, point_at, single_times }
import ./plan { Plan }

with test_tabs

test "a clock that changes midweek is followed, until an offset is chosen by hand" {
  noa = someone("Noa", city: "Jerusalem", offset: 8, free: [("Thu 09:00", 2), ("Fri 09:00", 2)])
  tab = open_in_week("2027-03-22", [noa])
  expect details(tab) == ["UTC+2 → UTC+3 · 4 free half hours"]
  expect single_times(tab) == ["Thu 25 Mar 07:00–08:00", "Fri 26 Mar 06:00–07:00"]
  tab.click(css("li .entry"))
  tab.type("Clock offset", "UTC+1")
  expect tab.value("City") == "" and details(tab) == ["UTC+1 · 4 free half hours"]
  expect single_times(tab) == ["Thu 25 Mar 08:00–09:00", "Fri 26 Mar 08:00–09:00"]

  // Her saved offset can be chosen too.
  tab.click("Undo")
  expect tab.value("City") == "Jerusalem" and tab.value("Clock offset") == ""
  tab.type("Clock offset", "UTC+2")
  expect single_times(tab) == ["Thu 25 Mar 07:00–08:00", "Fri 26 Mar 07:00–08:00"]
}

fn expect_on_every_clock(tab: BrowserTab, detail: Str) {
  for offset in ["UTC−12", "UTC+5:45", "UTC+14", "UTC"] {
    tab.type("Show times in", offset)
    expect details(tab) == [detail]
  }
}

test "an hour that the clock skips never happens" {
  tab = open_in_week("2027-03-08", [someone("Ann", city: "New York", free: [("Sun 01:00", 6)])])
  expect_on_every_clock(tab, "UTC−5 → UTC−4 · 6 free half hours")
  tab.type("Length", "3 hours")
  expect tab.count(css(".when")) == 0
  tab.type("Length", "2 hours")
  expect single_times(tab) == ["Sun 14 Mar 06:00–08:00"]
  tab.click(css("li .entry"))
  expect drawn(tab, ".marked") == ["Sun 14 Mar 01:00–04:00"]
  expect drawn(tab, ".outline-single") == ["Sun 14 Mar 01:00–02:00", "Sun 14 Mar 03:00–04:00"]
  tab.click("See it in UTC")
  expect drawn(tab, ".marked, .outline-single") == List.filled(2, "Sun 14 Mar 06:00–08:00")
}

test "an hour that the clock repeats has its mark both times" {
  tab = open_in_week("2027-11-01", [someone("Ann", city: "New York", free: [("Sun 01:00", 2)])])
  expect_on_every_clock(tab, "UTC−4 → UTC−5 · 2 free half hours")
  tab.type("Length", "2 hours")
  expect single_times(tab) == ["Sun 7 Nov 05:00–07:00"]
}

test "a change just before someone's week isn't listed, but their time is still right then" {
  tab = open_in_week("2027-03-15", [
    someone("Ann", city: "New York"),
    someone("Kim", city: "Sydney", free: [("Mon 09:00", 2)]),
  ])
  expect details(tab)[0] == "UTC−4 · 0 free half hours"
  point_at(tab, "Sun 14 Mar 06:30")
  expect details(tab)[0] == "Sun 14 Mar 01:30 · Busy"
  point_at(tab, "Sun 14 Mar 07:00")
  expect details(tab)[0] == "Sun 14 Mar 03:00 · Busy"
}

test "the example's cities have their real offsets in April" {
  tab = open_in_week("2027-04-05", example.team.people)
  expect details(tab).map(it => it.cut(' ').0.replace("UTC", "")).join(" ")
    == "+1 +2 −7 −6 −4 −3 +1 +3 +5:30 +5:45 +8 +9"
}

test "someone in a place that isn't listed keeps their offset" {
  tab = open_in_week("2027-04-05", [someone("Ada", city: "Leeds", offset: 0)])
  expect details(tab) == ["UTC · 0 free half hours"] and tab.count(css(".alert")) == 0
}

type NoZones {}

NoZones is Zones {
  fn offset_at(self, _moment: Moment, _zone: Str) -> Offset? { none }
}

test "someone whose city the browser doesn't know keeps their offset, with a warning"
    with Zones = NoZones {} {
  tab = open_in_week("2027-04-05", [someone("Ola", city: "Kyiv", offset: 8)])
  expect details(tab) == ["UTC+2 · 0 free half hours"]
  expect tab.texts(css(".alert"))
    == ["This browser doesn’t know Kyiv’s clock, so Ola stays on UTC+2."]
}

test "times are on the device's clock as it is that Monday, until another is chosen" {
  (monday, offset) = each(("2027-03-08", "-20"), ("2027-03-15", "-16"), ("2027-11-01", "-16"))
  tab = open_blank_tab()
  tab.set_time_zone("America/New_York")
  tab.store(:local, "plan", json.encode(Plan { monday: date(monday) }))
  tab.visit("/")
  expect tab.value("Show times in") == offset
  tab.type("Show times in", "UTC+2")
  tab.reload()
  expect tab.value("Show times in") == "8"
}
