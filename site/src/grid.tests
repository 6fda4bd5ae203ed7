import test_tabs { css }
import ./helpers { someone }
import ./page_helpers {
  all_sessions, columns, details, drag, drawn, kim_and_lee, open_in_week, open_with, point_at,
}

with test_tabs

test "without a week, Sunday runs into Monday" {
  tab = open_with(kim_and_lee())
  expect tab.is_visible("Everyone can meet") and all_sessions(tab) == ["Sun 22:00–23:00"]
  expect columns(tab) == ["Mon", "Tue", "Wed", "Thu", "Fri", "Sat", "Sun"]
}

test "with a week, the grid adds the day that it needs" {
  tab = open_in_week("2027-01-18", kim_and_lee())
  hours: List<Text> = ["Sun 17 Jan 22:00–23:00", "Sun 24 Jan 22:00–23:00"]
  expect tab.is_visible("No time suits everyone") and tab.count(css(".catch")) == 0
  expect tab.texts(css(".pair .when")) == hours
  expect columns(tab).join(",")
    == "Sun 17 Jan,Mon 18 Jan,Tue 19 Jan,Wed 20 Jan,Thu 21 Jan,Fri 22 Jan,Sat 23 Jan,Sun 24 Jan"
  expect drawn(tab, ".heat") == hours and drawn(tab, ".outline-pair") == hours

  tab.type("Show times in", "UTC+11")
  expect columns(tab).size == 8
  expect drawn(tab, ".heat") == ["Mon 18 Jan 09:00–10:00", "Mon 25 Jan 09:00–10:00"]
}

test "an added day can be pointed at and reached by the keys, and the cursor outlasts it" {
  tab = open_in_week("2027-01-18", kim_and_lee())
  point_at(tab, "Sun 17 Jan 21:45")
  expect tab.texts(css(".readout b")) == ["Sun 17 Jan 21:30–22:30"]
  point_at(tab, "Sun 17 Jan 22:15")
  expect details(tab) == ["Mon 18 Jan 09:00 · Free", "Sun 17 Jan 14:00 · Busy"]
  tab.hover("Length")
  for key in ["left", "left", "down"] { tab.press_in(css(".cells"), key) }
  expect tab.texts(css(".readout b")) == ["Sun 17 Jan 09:30–10:30"]
  tab.type("Show times in", "UTC+11")
  tab.press_in(css(".cells"), "enter")
  expect drawn(tab, ".cursor") == ["Mon 18 Jan 09:30–10:00"]
  expect drawn(tab, ".outline-picked") == ["Mon 18 Jan 09:30–10:30"]
}

test "a person's grid has their seven dates, and more on another clock" {
  tab = open_in_week("2027-01-18", kim_and_lee())
  tab.click(css(".entry", showing: "Kim"))
  expect columns(tab).size == 7 and drawn(tab, ".outline-pair") == ["Mon 18 Jan 09:00–10:00"]
  tab.click("See it in UTC")
  expect columns(tab).size == 8 and drawn(tab, ".marked") == ["Sun 17 Jan 22:00–23:00"]
  drag(tab, "Sun 17 Jan 12:00", "Sun 17 Jan 13:30")
  tab.click("See it on their clock")
  expect drawn(tab, ".marked") == ["Mon 18 Jan 00:00–01:00", "Mon 18 Jan 09:00–10:00"]
}

test "nine columns fit a phone" {
  tab = open_in_week("2027-05-24", [
    someone("Ada", offset: 56, free: [("Mon 00:00", 2)]),
    someone("Bo", offset: -48, free: [("Sun 23:00", 2)]),
  ])
  tab.resize(320, 800)
  expect drawn(tab, ".heat") == ["Sun 23 May 10:00–11:00", "Mon 31 May 11:00–12:00"]
  expect not tab.overflows_horizontally(css("html, .results, .week, .days span"))
}

test "both offsets, a total and a picked pair's words can be read at any width" {
  tab = open_in_week("2027-03-29", [
    someone("Ada", city: "Adelaide", free: [("Mon 00:00", 100)]),
    someone("Bo", free: [("Fri 09:00", 2)]),
  ])
  tab.resize(each(320, 800, 1280), 800)
  expect details(tab)[0] == "UTC+10:30 → UTC+9:30 · 100 free half hours"
  expect not tab.overflows_horizontally(css("html, li .detail"))
  tab.click(css(".choice.pair"))
  footer = tab.bounding_box(css("#readout"))
  for part in tab.bounding_boxes(css(".readout span, #readout button")) {
    expect part.y + part.height <= footer.y + footer.height
  }
}
