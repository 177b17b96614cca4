// The pace and the advice on days when several sections are open at once.
import test_tabs { BrowserTab, css, wait }
import ./page_helpers {
  advice, bill_rows, pace_shown, set_rain, show_screen, start_day, strip, tap,
}

with test_tabs

// It's 10:15, and A, B and C have been stripped in turn, at exactly the usual pace.
fn strip_three() -> BrowserTab {
  tab = start_day()
  for section in ["A", "B", "C"] { strip(tab, section, 45m) }
  tab
}

test "sections that are stripped in turn leave the next one judged at the usual pace" {
  set_time_limit(120s)
  tab = strip_three()
  expect pace_shown(tab, "Stripping") == "45.0"
  for rain in ["13:20", "13:29"] {
    set_rain(tab, rain)
    expect advice(tab).starts_with("Don't open any more: A, B, and C should be covered at 11:45 AM")
  }

  set_rain(tab, "13:30")
  expect advice(tab).starts_with("Open D next: A, B, C, and D would be covered at 1:00 PM")
}

test "a slow crew is still slow after it strips a section while another waits" {
  tab = start_day()
  for section in ["A", "B"] { strip(tab, section, 60m) }
  expect pace_shown(tab, "Stripping") == "60.0"
  expect advice(tab).starts_with("Open C next: A, B, and C would be covered at 12:30 PM")
}

test "a fast crew is no faster after it strips a section while another waits" {
  tab = start_day()
  for section in ["A", "B"] {
    strip(tab, section, 30m)
    expect pace_shown(tab, "Stripping") == "36.0"
  }
}

test "time with nobody on the roof doesn't make a step shared" {
  tab = start_day()
  strip(tab, "A", 45m)
  wait(10m)
  tab.click("Repaired")
  wait(10m)
  tab.click("Break")
  tap(tab, "B", "Start tear-off")
  tab.click("Open it anyway")
  wait(5m)
  tap(tab, "A", "Waterproofed")
  expect pace_shown(tab, "Waterproofing") == "14.0"
}

test "a shared step that's left out is no reason to lower the usual pace" {
  set_time_limit(120s)
  tab = strip_three()
  strip(tab, "D", 45m)
  expect pace_shown(tab, "Stripping") == "45.0"
  tab.click("Pace and diary")
  expect tab.texts(css(".alert")) == []
}

test "the time that a stripped section waited isn't taken for its deck check" {
  set_time_limit(120s)
  tab = strip_three()
  set_rain(tab, "12:30")
  wait(10m)
  tap(tab, "A", "Repaired")
  if each(false, true) { tab.reload() }
  expect pace_shown(tab, "Checking the deck") == "10.0"
  expect advice(tab).starts_with("Don't open any more: A, B, and C should be covered at 11:45 AM")
}

test "the time that a stripped section waited isn't taken for its boards, which are billed" {
  set_time_limit(120s)
  tab = strip_three()
  for _ in 0..2 { tap(tab, "A", "Add plywood") }
  wait(30m)
  tab.click("Repaired")
  expect pace_shown(tab, "Replacing boards") == "30.0"
  expect advice(tab).starts_with("Open D next: A, B, C, and D would be covered at 1:20 PM")
  show_screen(tab, "Repairs")
  expect tab.texts(css(bill_rows)) == [
    "A: House front 1 2 $190.00",
    "A1 Plywood sheet Mar 2, 10:45 AM $95.00",
    "A2 Plywood sheet Mar 2, 10:45 AM $95.00",
  ]
  expect tab.texts(css(".total")) == ["Total for 2 boards $190.00"]
}

test "two sections that are worked together each keep their even share" {
  set_time_limit(120s)
  tab = start_day()
  tab.click("A worker joins")
  for section in ["A", "B"] { tap(tab, section, "Start tear-off") }
  wait(2h)
  for section in ["A", "B"] { tap(tab, section, "Stripped") }
  expect pace_shown(tab, "Stripping") == "80.0"
  wait(30m)
  tap(tab, "A", "Repaired")
  expect pace_shown(tab, "Checking the deck") == "20.0"
}

test "time that went into boards isn't also credited to a section that waits" {
  set_time_limit(120s)
  tab = start_day()
  strip(tab, "A", 45m)
  for _ in 0..6 { tab.click("Add plank") }
  tap(tab, "B", "Start tear-off")
  set_rain(tab, "12:45")

  // Everyone is on A's boards, at exactly the usual pace. With C, they'd be done at 12:33.
  for board in 1..=6 {
    wait(8m)
    tap(tab, "A", "Replace A{board}")
  }

  expect advice(tab).starts_with("Don't open any more: A and B should be covered at 11:18 AM")
}
