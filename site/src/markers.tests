import test_tabs { BrowserTab, css, wait }
import ./helpers { someone }
import ./page_helpers {
  Spot, click_grid, click_here, click_tag, drawn, kim_and_lee, open_example, open_in_week,
  open_with, place_of_tag, point_at, point_at_tag,
}

with test_tabs

fn expect_readout(tab: BrowserTab, times: Str, turnout: Str) {
  expect tab.texts(css(".readout b")) == [times] and tab.has_text(css(".readout"), turnout)
}

test "a click on any part of a number picks its time, and another unpicks it" {
  tab = open_example()
  for spot in Spot.all {
    click_tag(tab, "3", spot: spot)
    expect_readout(tab, "Tue 09:00–10:00", "8 of 12")
    click_tag(tab, "3", spot: spot)
    expect drawn(tab, ".outline-picked").is_empty()
  }

  click_grid(tab, "Tue 09:45")
  expect_readout(tab, "Tue 09:30–10:30", "6 of 12")
}

test "a letter picks its whole pair" {
  tab = open_example()
  click_tag(tab, "B")
  expect_readout(tab, "Wed 07:00–08:00 and Thu 15:00–16:00", "Everyone can come.")
}

test "a long meeting's number picks its start" {
  tab = open_example()
  tab.type("Length", "2 hours")
  click_tag(tab, "1")
  expect_readout(tab, "Wed 08:00–10:00", "8 of 12")
  click_tag(tab, "2")
  expect_readout(tab, "Tue 14:00–16:00", "7 of 12")
}

test "the grid's numbers follow the list as it grows, and when a time is pinned" {
  tab = open_with([someone("Ann", free: [("Mon 09:00", 14)])])
  tab.resize(1440, 900)
  expect tab.texts(css(".cells .tag")) == ["1", "2", "3", "4", "5"]
  tab.click("Show more times")
  click_tag(tab, "7")
  expect drawn(tab, ".outline-picked") == ["Mon 15:00–16:00"]
  tab.click("Pin this time")
  for (tag, time) in [("1", "Mon 15:00–16:00"), ("7", "Mon 14:00–15:00")] {
    point_at_tag(tab, tag)
    expect drawn(tab, ".outline-hovered") == [time] and tab.texts(css(".readout b")) == [time]
  }
}

test "the keys go on from a number that was clicked" {
  tab = open_example()
  click_tag(tab, "3")
  for key in ["down", "enter"] { tab.press(key) }
  expect drawn(tab, ".outline-picked") == ["Tue 09:30–10:30"]
}

test "a right click on everyone's week picks nothing, even on a number" {
  tab = open_example()
  if each(true, false) { point_at_tag(tab, "3") } else { point_at(tab, "Sat 12:00") }
  tab.right_click(css(".cells"))
  expect drawn(tab, ".outline-picked").is_empty()
}

type Scene = odd_clock | two_pairs | added_day

// Between them, these have tags that hang over the grid's edges, sessions that cross midnight or
// start at a quarter to, a second pair, and a column before Monday.
fn open_scene(scene: Scene) -> BrowserTab {
  match scene {
    :odd_clock => {
      tab = open_example()
      tab.type("Length", "3 hours")
      tab.type("Show times in", "UTC+12:45")
      tab
    }
    :two_pairs => open_with([
      someone("Ada", free: [("Mon 00:00", 2)]),
      someone("Bo", free: [("Mon 00:00", 2)]),
      someone("Cy", free: [("Tue 23:30", 2)]),
      someone("Di", free: [("Tue 23:30", 2)]),
      someone("Ed", is_required: true, free: [("Sun 23:00", 2)]),
      someone("Flo", is_required: true, free: [("Thu 09:00", 2)]),
    ])
    :added_day => open_in_week("2027-01-18", kim_and_lee())
  }
}

fn pressed(tab: BrowserTab, showing: Str) -> List<Text> {
  tab.texts(css(".choice[aria-pressed=true] {showing}"))
}

test "every part of every number and letter shows its session, and picks as the list does" {
  set_time_limit(120s)
  tab = open_scene(each(Scene.all))
  tags = tab.texts(css(".results .tag"))
  sessions = tab.texts(css(".results .when"))
  expect tags.size >= 4 and tab.texts(css(".cells .tag")).sorted() == tags.sorted()
  for index, tag in tags {
    for spot in Spot.all {
      point_at_tag(tab, tag, spot: spot)
      expect tab.texts(css(".readout b")) == [sessions[index]]
      click_here(tab)
      expect pressed(tab, ".tag").has(tag)
      expect tab.texts(css(".readout b")) == [pressed(tab, ".when").join(" and ")]

      // A finger on the same spot lets go of it.
      (x, y) = place_of_tag(tab, tag, spot)
      tab.finger_down(css(".cells"), x, y)
      tab.finger_up()
      expect drawn(tab, ".outline-picked").is_empty()
    }
  }
}

test "on a phone, a tap on a number brings its invitation into view, and presses nothing else" {
  tab = open_example(width: 390, height: 700)
  tab.tap(css(".cells .tag", text: "3"))
  wait(1s)
  expect pressed(tab, ".tag") == ["3"] and tab.copied() is none
  expect 0.0 <= tab.bounding_box("Copy invitation").y < 700.0
}

test "on a person's week, a number is brushed like the rest of the grid" {
  tab = open_with([someone("Ada", free: [("Tue 09:00", 2)])])
  tab.click(css("li .entry"))
  tab.click("Busy")
  click_tag(tab, "1", spot: :bottom)
  expect drawn(tab, ".marked") == ["Tue 09:00–09:30"] and drawn(tab, ".outline-picked").is_empty()
}
