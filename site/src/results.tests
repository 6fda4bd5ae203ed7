import test_tabs { BrowserTab, css, open_tab }
import ./helpers { someone }
import ./page_helpers { drawn, open_long_meeting, open_with, single_times }

with test_tabs

fn verdict(tab: BrowserTab) -> Text { tab.texts(css(".results [role=status] > *")).join(" / ") }

test "times are ranked on the chosen clock, with who would miss each" {
  tab = open_with([
    someone("Ada", is_required: true, free: [("Mon 14:00", 2), ("Tue 14:00", 3)]),
    someone("Bo", offset: -20, free: [("Wed 09:00", 2)], if_needed: [("Tue 09:00", 3)]),
    someone("Cy", offset: 22, free: [("Tue 19:30", 2), ("Wed 19:30", 2)]),
  ])
  expect verdict(tab) == "Everyone can meet / One session is enough."
  expect tab.count(css(".results .pair")) == 0
  expect single_times(tab) == ["Tue 14:00–15:00", "Mon 14:00–15:00"]
  expect tab.texts(css("ol .count")) == ["3 of 3", "1 of 3"]
  expect tab.texts(css("ol .names")) == ["If needed: Bo", "Would miss: Bo and Cy"]
  expect Mark.all.map(mark => tab.count(css("ol .mark-{mark.name}"))) == [3, 1, 2]
  expect tab.is_visible("Each one includes Ada.")

  tab.type("Show times in", "UTC+10")
  expect single_times(tab) == ["Wed 00:00–01:00", "Tue 00:00–01:00"]
  tab.type("Length", "90 minutes")
  expect single_times(tab) == ["Wed 00:00–01:30"]
  expect verdict(tab)
    == "No time suits everyone / Cy can’t spare 90 minutes at any time. "
      + "A second session wouldn’t reach anyone more."
}

test "two sessions are proposed when the required people share no time" {
  tab = open_with([
    someone("Ada", is_required: true, free: [("Mon 09:00", 2)]),
    someone("Bo", offset: 36, is_required: true, free: [("Tue 09:00", 2)]),
  ])
  expect verdict(tab)
    == "No time suits everyone / Ada and Bo are required, but share no time. "
      + "Two sessions reach everyone."
  expect tab.texts(css(".pair .when")) == ["Mon 09:00–10:00", "Tue 00:00–01:00"]
  expect tab.texts(css(".pair .count")) == ["2 of 2 together", "1 of 2", "1 of 2"]
  expect tab.count(css("ol li")) == 0 and tab.is_visible("No time includes Ada and Bo.")
  expect tab.count(css(".catch")) == 0
}

test "a pair that leaves out a required person says so, and comes with one that doesn't" {
  tab = open_with([
    someone("Ada", free: [("Mon 09:00", 2)]),
    someone("Bo", free: [("Mon 09:00", 2)]),
    someone("Cy", free: [("Tue 09:00", 2)]),
    someone("Di", free: [("Tue 09:00", 2)]),
    someone("Ed", is_required: true, free: [("Wed 09:00", 2)]),
  ])
  expect verdict(tab) == "No time suits everyone / Two sessions reach 4 of 5 at most."
  expect tab.texts(css(".catch")) == ["This leaves out someone who’s required: Ed."]
  expect tab.texts(css(".pair > .names")) == ["Would miss both: Ed", "Would miss both: Cy and Di"]
  expect tab.texts(css(".pair > .line .count")) == ["4 of 5 together", "3 of 5 together"]
  expect single_times(tab) == ["Wed 09:00–10:00"]
}

test "sessions that overlap say so" {
  tab = open_with([
    someone("Ada", free: [("Mon 09:00", 2)]),
    someone("Bo", free: [("Mon 09:30", 2)]),
  ])
  expect tab.texts(css(".catch")) == ["These overlap, so they need two hosts."]
}

test "more times are shown on request" {
  tab = open_with([someone("Ada", free: [("Mon 09:00", 14)])])
  expect tab.count(css("ol li")) == 5
  expect single_times(tab).map(it => it.first_bytes(6)).join(", ")
    == "Mon 09, Mon 10, Mon 11, Mon 12, Mon 13"
  tab.click("Show more times")
  expect tab.count(css("ol li")) == 7 and not tab.is_visible("Show more times")
}

test "an empty plan says what it needs" {
  expect verdict(open_with([])) == "No times yet / Times appear once someone has 1 hour to spare."
}

test "there's no second pair if it would do no better than one session" {
  tab = open_with([
    someone("Ada", free: [("Mon 09:00", 2)]),
    someone("Bo", free: [("Mon 09:30", 2)]),
  ])
  expect tab.texts(css(".pair > .line b")) == ["Two sessions"]
}

test "a pair that can't reach everyone is still shown, with who would miss it" {
  tab = open_with([
    someone("Ada", free: [("Mon 09:00", 2)]),
    someone("Bo", free: [("Tue 09:00", 2)]),
    someone("Cy", if_needed: [("Wed 09:00", 2)]),
  ])
  expect verdict(tab) == "No time suits everyone / Two sessions reach 2 of 3 at most."
  expect tab.texts(css(".pair .when")) == ["Mon 09:00–10:00", "Tue 09:00–10:00"]
  expect tab.texts(css(".pair .names"))
    == ["Would miss: Bo and Cy", "Would miss: Ada and Cy", "Would miss both: Cy"]
  expect tab.count(css(".catch")) == 0
}

test "the second pair is shown, and can be picked, when no single time is" {
  tab = open_with([
    someone("Ada", free: [("Mon 09:00", 2)]),
    someone("Bo", free: [("Mon 09:00", 2)]),
    someone("Cy", free: [("Tue 09:00", 2)]),
    someone("Di", free: [("Tue 09:00", 2)]),
    someone("Ed", is_required: true, free: [("Wed 09:00", 2)]),
    someone("Flo", is_required: true, free: [("Thu 09:00", 2)]),
  ])
  expect verdict(tab)
    == "No time suits everyone / Ed and Flo are required, but share no time. "
      + "Two sessions reach 4 of 6 at most."
  expect tab.count(css("ol li")) == 0
  expect tab.texts(css(".catch")) == ["This leaves out someone who’s required: Ed and Flo."]
  expect tab.texts(css(".pair > .line .count")) == ["4 of 6 together", "2 of 6 together"]

  sessions = ["Mon", "Tue", "Wed", "Thu"].map(day => "{day} 09:00–10:00")
  expect tab.texts(css(".pair .when")) == sessions and drawn(tab, ".outline-pair") == sessions
  expect tab.texts(css(".results .tag")) == ["A", "B", "C", "D"]
  expect tab.texts(css(".cells .tag")) == ["A", "B", "C", "D"]

  tab.click(css(".choice.pair", showing: "Or, without that catch"))
  expect tab.texts(css(".readout > *"))
    == ["Wed 09:00–10:00 and Thu 09:00–10:00", "2 of 6 can come. Ada, Bo, Cy and Di would miss it."]
}

test "a pair's counts, names and catches go by the whole of a long meeting" {
  tab = open_long_meeting()
  expect tab.texts(css(".pair .when")) == ["Mon 09:00–10:30", "Mon 10:00–11:30"]
  expect tab.texts(css(".pair .count")) == ["3 of 5 together", "2 of 5", "1 of 5"]
  expect tab.texts(css(".pair .names")) == [
    "Would miss: Cy, Ed and Flo",
    "If needed: Bo",
    "Would miss: Ada, Bo, Ed and Flo",
    "Would miss both: Ed and Flo",
  ]
  expect tab.texts(css(".catch"))
    == ["This leaves out someone who’s required: Ed.", "These overlap, so they need two hosts."]
}

test "the picked suggestion stays picked when it's clicked from a person's week" {
  tab = open_tab("/")
  (choice, times) = each(
    (css(".choice.pair"), "Wed 07:00–08:00 and Thu 15:00–16:00"),
    (css("ol li:first-child .choice"), "Wed 08:00–09:00"),
  )
  tab.click(choice)
  tab.click(css(".entry", showing: "Maya"))
  tab.click(choice)
  expect tab.is_visible("Everyone’s week") and tab.texts(css(".readout b")) == [times]
  expect tab.attribute(choice, "aria-pressed") == "true"

  tab.click(choice)
  expect tab.attribute(choice, "aria-pressed") == "false" and not tab.is_visible("Copy invitation")
}
