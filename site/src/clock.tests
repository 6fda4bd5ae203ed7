expect offset_text(0) == "UTC"
expect offset_text(-14) == "UTC−3:30"
expect offset_text(23) == "UTC+5:45"
expect offset_text(56) == "UTC+14"

expect length_text(4) == "1 hour"
expect length_text(6) == "90 minutes"

test "meetings overlap across the end of the week, but not when they only touch" {
  expect overlap(670, 1, 4) and overlap(1, 670, 4) and overlap(36, 39, 4)
  expect not overlap(670, 2, 4) and not overlap(36, 40, 4)
}
