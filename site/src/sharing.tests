import test_tabs { BrowserTab, becomes_true, css, open_tab }
import ./helpers { someone }
import ./page_helpers { Edit, make, open_link_elsewhere, open_with, point_at, single_times }
import ./person { Person }

with test_tabs

test "a copied link opens the same plan in another browser" {
  mine = open_with([someone("Zoë", offset: 22, free: [("Mon 09:00", 2)])])
  theirs = open_link_elsewhere(mine)
  expect theirs.texts(css(".roster li b")) == ["Zoë"] and theirs.address() == "/"
  expect single_times(theirs) == ["Mon 03:30–04:30"]
}

test "a link asks before it replaces someone's work" {
  tab = open_with([someone("Ada")])
  address = "/#{link.encode(Plan { people: [someone("Bo")] })}"
  tab.visit(address)
  tab.click("Cancel")
  expect tab.texts(css(".roster li b")) == ["Ada"]
  tab.visit(address)
  tab.click("Replace")
  expect tab.texts(css(".roster li b")) == ["Bo"]
  tab.click("Undo")
  expect tab.texts(css(".roster li b")) == ["Ada"]
}

test "a link asks before it replaces a meeting that only has a name" {
  tab = open_with([])
  tab.type("Meeting name", "Board")
  tab.press("enter")
  tab.visit("/#{link.encode(Plan { people: [someone("Bo")] })}")
  tab.click("Cancel")
  expect tab.value("Meeting name") == "Board"
}

test "everyone in a link gets a name of their own" {
  people = ["Ada", "Ada", " "].map(name => someone(name))
  tab = open_tab("/#{link.encode(Plan { people })}")
  expect tab.texts(css(".roster li b")) == ["Ada", "Ada 2", "Someone"]
}

test "a damaged link changes nothing" {
  tab = open_with([someone("Ada")])
  tab.visit("/#eyJ0aXRsZ")
  expect tab.is_visible("That link is damaged or cut short, so it wasn’t opened.")
  expect tab.texts(css(".roster li b")) == ["Ada"]
}

test "a new plan replaces the example at once, but asks about real work" {
  tab = open_tab("/")
  tab.click(css(".choice.pair"))
  tab.click("Start your own")
  tab.type("Add people", "Ada")
  tab.click("Add")
  expect not tab.is_visible("Start your own") and tab.count(css(".outline-picked")) == 0
  tab.click("New plan")
  tab.click("Cancel")
  expect tab.texts(css(".roster li b")) == ["Ada"]
}

test "whatever has been done to the example, it's only replaced after a yes" {
  tab = open_tab("/")
  make(tab, each(Edit.all))
  tab.press("tab")
  expect_a_question(tab)
}

test "an empty plan with a length, or a saved one that can't be read, is only replaced after a yes" {
  tab = open_tab("/")
  tab.store(:local, "plan", each(`{"length":8}`, `{"people":7}`))
  expect_a_question(tab)
}

fn expect_a_question(tab: BrowserTab) {
  before = tab.stored(:local, "plan")
  tab.click("New plan")
  tab.click("Cancel")
  tab.visit("/#{link.encode(Plan { people: [someone("Bo")] })}")
  tab.click("Cancel")
  expect tab.stored(:local, "plan") == before
}

test "a link opens without a question if nothing would be lost" {
  linked: List<Person> = [someone("Bo")]
  tab = open_with(if each(true, false) { linked } else { [] })
  tab.visit("/#{link.encode(Plan { people: linked })}")
  expect becomes_true(1s, () => tab.address() == "/") and tab.texts(css(".roster li b")) == ["Bo"]
}

test "an invitation gives each person their session on their own clock" {
  tab = open_with([
    someone("Ada", free: [("Mon 14:00", 2)], if_needed: [("Tue 23:00", 2)]),
    someone("Bo", offset: -20, free: [("Mon 09:00", 2)]),
    someone("Yui", offset: 36, free: [("Wed 08:00", 2)]),
    someone("Zed"),
  ])
  tab.type("Meeting name", "Retro")
  tab.type("Show times in", "UTC+1")
  tab.click(css(".choice.pair"))
  tab.click("Copy invitation")
  expect tab.copied() == """
    Retro
    You only need to come to one session.

    Mon 15:00–16:00 (UTC+1)
    - Ada: Mon 14:00–15:00 (UTC)
    - Bo: Mon 09:00–10:00 (UTC−5)

    Wed 00:00–01:00 (UTC+1)
    - Ada: Tue 23:00–00:00 (UTC), if needed
    - Yui: Wed 08:00–09:00 (UTC+9)

    3 of 4 can come. Zed would miss it.
    """
  tab.click("Clear the picked time")
  expect not tab.is_visible("Copy invitation")
}

test "an invitation follows changes that are made after its time was picked" {
  tab = open_with([
    someone("Ada", free: [("Mon 09:00", 3)]),
    someone("Bo", is_required: true, free: [("Mon 09:00", 2)]),
  ])
  tab.click(css("ol .choice"))
  tab.type("Length", "90 minutes")
  tab.click("Copy invitation")
  expect tab.copied() == """
    Meeting

    Mon 09:00–10:30 (UTC)
    - Ada: Mon 09:00–10:30 (UTC)

    1 of 2 can come. Bo (required) would miss it.
    """
}

test "an invitation is for the picked time, wherever the pointer is" {
  tab = open_with([someone("Ada", free: [("Mon 09:00", 2)])])
  tab.click(css("ol .choice"))
  point_at(tab, "Thu 15:00")
  tab.press_in("Copy invitation", "enter")
  expect tab.copied()?.lines()[2] == "Mon 09:00–10:00 (UTC)"
}
