import test_tabs { css, open_blank_tab, open_tab, wait }
import ./helpers { someone }
import ./page_helpers { details, drawn, open_with, single_times }

with test_tabs

test "a first visit shows the example, on the device's clock" {
  tab = open_blank_tab()
  tab.set_time_zone("Asia/Kathmandu")
  tab.visit("/")
  expect tab.has_text(css(".stage hgroup"), "UTC+5:45")
  expect tab.count(css(".roster li")) == 12
}

test "README.md's example works as it's written, wherever the device is" {
  tab = open_blank_tab()
  tab.set_time_zone(each("UTC", "Australia/Sydney"))
  tab.visit("/")
  if each(false, true) {
    tab.type("Length", "2 hours")
    tab.click("New plan")
    tab.click("Replace")
  } else {
    tab.click("Start your own")
  }

  tab.type("Show times in", "UTC")
  tab.type("Add people", "Ann, Bo")
  tab.click("Add")
  for city in ["Lagos", "Lima"] {
    if city == "Lima" { tab.click(css(".entry", showing: "Bo")) }
    tab.type("City", city)
    tab.press("enter")
    tab.click("Free weekdays 9–17")
  }

  expect tab.is_visible("Everyone can meet") and single_times(tab)[0] == "Mon 14:00–15:00"
  tab.click(css("ol li:first-child .choice"))
  tab.click("Copy invitation")
  expect tab.copied() == """
    Meeting

    Mon 14:00–15:00 (UTC)
    - Ann: Mon 15:00–16:00 (UTC+1)
    - Bo: Mon 09:00–10:00 (UTC−5)

    Everyone can come.
    """
}

test "another clock moves the picture, and leaves the totals alone" {
  tab = open_with([
    someone("Ada", free: [("Mon 00:00", 3)], if_needed: [("Mon 01:30", 1)]),
    someone("Bo", offset: 4, free: [("Mon 02:30", 1)]),
  ])
  totals: List<Text> = ["UTC · 3 free half hours", "UTC+1 · 1 free half hour"]
  expect drawn(tab, ".heat") == ["Mon 00:00–01:30", "Mon 01:30–02:00"]
  expect tab.texts(css(".heat")) == ["1", "2"]
  expect details(tab) == totals

  tab.type("Show times in", "UTC−1")
  expect drawn(tab, ".heat") == ["Mon 00:00–00:30", "Mon 00:30–01:00", "Sun 23:00–00:00"]
  expect tab.texts(css(".heat")) == ["1", "2", "1"]
  expect details(tab) == totals

  tab.type("Show times in", "UTC+5:45")
  expect drawn(tab, ".heat") == ["Mon 05:45–07:15", "Mon 07:15–07:45"]
  expect details(tab) == totals
}

test "the title, the length and the clock are kept" {
  tab = open_tab("/")
  tab.type("Meeting name", "Retro")
  tab.type("Length", "90 minutes")
  tab.type("Show times in", "UTC+2")
  tab.reload()
  expect [tab.value("Meeting name"), tab.value("Length"), tab.value("Show times in")]
    == ["Retro", "6", "8"]
}

test "the title is kept even if its field still has the focus" {
  tab = open_with([])
  tab.type("Meeting name", "Retro")
  tab.reload()
  expect tab.value("Meeting name") == "Retro"
}

test "the page fits a phone and a tablet, even with a long name" {
  tab = open_with([
    someone("Wolfeschlegelsteinhausen".repeat(4), is_required: true),
    someone("Bo", free: [("Mon 09:00", 2)]),
  ])
  tab.resize(each(360, 800), 800)
  expect not tab.overflows_horizontally(css("html, .results"))
  tab.click(css(".entry", showing: "Bo"))
  expect not tab.overflows_horizontally(css("html"))
}

test "picking a suggestion on a phone brings its invitation into view" {
  tab = open_with([someone("Ada", free: [("Mon 09:00", 20)])])
  tab.resize(390, 600)
  tab.click(css("li .entry"))
  tab.click(css("ol li:last-child .choice"))
  wait(1s)
  expect 0.0 <= tab.bounding_box("Copy invitation").y < 600.0
}

test "random use never breaks the page" {
  set_time_limit(120s)
  open_tab("/").run_random_steps(60)
}

test "a saved plan that's damaged isn't swapped for the example in silence" {
  tab = open_blank_tab()
  tab.store(:local, "plan", `{"people":[{"name":"Ada","offset":0,"week":["free"]}]}`)
  tab.visit("/")
  expect tab.is_visible("The saved plan couldn’t be read.")
}
