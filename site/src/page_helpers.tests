import json
import test_tabs { BrowserTab, css, open_blank_tab }
import ./clock
import ./helpers { at }
import ./person { Person }
import ./plan { Plan }

// Opens the page with these people already saved.
pub fn open_with(people: List<Person>) -> BrowserTab {
  tab = open_blank_tab()
  tab.store(:local, "plan", json.encode(Plan { people }))
  tab.visit("/")
  tab
}

// Moves the pointer to the middle of a quarter hour on the grid.
pub fn point_at(tab: BrowserTab, time: Str) {
  grid = tab.bounding_box(css(".cells"))
  x = (F64(at(time) / 96) + 0.5) * grid.width / 7.0
  y = (F64(at(time) % 96) + 0.5) * grid.height / 96.0
  tab.point_at(css(".cells"), x, y)
}

// Reads back, from their pixels, the spans of time that some elements cover on the grid.
pub fn drawn(tab: BrowserTab, selector: Str) -> List<Text> {
  if tab.count(css(selector)) == 0 { return [] }
  grid = tab.bounding_box(css(".cells"))
  tab.bounding_boxes(css(selector)).map(box => {
    day = nearest((box.x - grid.x) / grid.width * 7.0)
    time = nearest((box.y - grid.y) / grid.height * 96.0)
    clock.span_text(day * 96 + time, nearest(box.height / grid.height * 96.0))
  })
}

fn nearest(value: F64) -> Int { value.round().to_int() else panic("the grid has no size") }
