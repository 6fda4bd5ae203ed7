import test_tabs { css, open_blank_tab }

with test_tabs

test "the week opens on the device's clock" {
  tab = open_blank_tab()
  tab.set_time_zone("Asia/Kathmandu")
  tab.visit("/")
  expect tab.is_visible("How many people are free, or could be, in UTC+5:45.")
  expect tab.count(css(".heat")) > 0
}
