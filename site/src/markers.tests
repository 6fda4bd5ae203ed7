import test_tabs { BrowserTab, css }
import ./page_helpers { click_here, drawn, open_example, point_at }

with test_tabs

// How far a point is from the left and the top of a number or letter, as parts of its size.
table Spot | across: F64 | down: F64 {
  middle   | 0.5         | 0.5
  top      | 0.5         | 0.08
  bottom   | 0.5         | 0.92
  left     | 0.08        | 0.5
  right    | 0.92        | 0.5
}

// Where that is, in pixels from the grid's corner.
fn on_grid(tab: BrowserTab, tag: Str, spot: Spot) -> (F64, F64) {
  grid = tab.bounding_box(css(".cells"))
  box = tab.bounding_box(css(".cells .tag", text: tag))
  (box.x + spot.across * box.width - grid.x, box.y + spot.down * box.height - grid.y)
}

fn point_at_tag(tab: BrowserTab, tag: Str, spot: Spot = :middle) {
  (x, y) = on_grid(tab, tag, spot)
  tab.point_at(css(".cells"), x, y)
}

fn click_tag(tab: BrowserTab, tag: Str, spot: Spot = :middle) {
  point_at_tag(tab, tag, spot: spot)
  click_here(tab)
}

fn expect_readout(tab: BrowserTab, times: Str, turnout: Str) {
  expect tab.texts(css(".readout b")) == [times] and tab.has_text(css(".readout"), turnout)
}

test "a click on any part of a number picks its time, and another unpicks it" {
  tab = open_example()
  for spot in Spot.all {
    click_tag(tab, "3", spot: spot)
    expect_readout(tab, "Tue 09:00–10:00", "8 of 12")
    click_tag(tab, "3", spot: spot)
    expect drawn(tab, ".outline-picked").is_empty()
  }

  point_at(tab, "Tue 09:45")
  click_here(tab)
  expect_readout(tab, "Tue 09:30–10:30", "6 of 12")
}

test "a letter picks its whole pair" {
  tab = open_example()
  click_tag(tab, "B")
  expect_readout(tab, "Wed 07:00–08:00 and Thu 15:00–16:00", "Everyone can come.")
}

test "a long meeting's number picks its start" {
  tab = open_example()
  tab.type("Length", "2 hours")
  click_tag(tab, "1")
  expect_readout(tab, "Wed 08:00–10:00", "8 of 12")
  click_tag(tab, "2")
  expect_readout(tab, "Tue 14:00–16:00", "7 of 12")
}
