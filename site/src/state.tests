import json
import test_tabs { BrowserTab, css }
import ./helpers { someone }
import ./page_helpers { open_with }

with test_tabs

// A tab that's frozen, or waiting behind the Back button, isn't told of another tab's save.
fn miss_a_save(tab: BrowserTab, names: [Str]) {
  saved = Plan { people: names.map(name => someone(name)) }
  tab.store(:local, "plan", json.encode(saved), is_heard: false)
}

test "a tab that missed a save doesn't write over it" {
  tab = open_with([someone("Ada")])
  miss_a_save(tab, ["Ada", "Bo"])
  tab.type("Length", "2 hours")
  expect tab.texts(css(".roster li b")) == ["Ada", "Bo"] and tab.value("Length") == "8"
}
