// The pace and the advice while a repair is still under way.
import test_tabs { BrowserTab, css, wait }
import ./page_helpers { advice, pace_shown, set_rain, show_screen, start_day, strip, tap }

with test_tabs

// It's 8:45, and A has just been stripped at the usual pace.
fn find_rot(sheets: Int) -> BrowserTab {
  tab = start_day()
  strip(tab, "A", 45m)
  for _ in 0..sheets { tab.click("Add plywood") }
  tab
}

fn board_pace(tab: BrowserTab) -> Text { pace_shown(tab, "Replacing boards") }

test "each slow board slows the pace as it's replaced, and withdraws the advice" {
  set_time_limit(120s)
  tab = find_rot(6)
  set_rain(tab, "13:00")

  // Three workers put in 90 minutes for each board, and the deck check explains 30 of the total.
  for (mark, minutes) in [("A1", "60.0"), ("A2", "75.0"), ("A3", "80.0")] {
    wait(30m)
    tab.click("Replace {mark}")
    expect board_pace(tab) == minutes
  }

  for _ in 0..2 {
    for rain in ["13:00", "13:49"] {
      set_rain(tab, rain)
      expect advice(tab).starts_with("Don't open any more: A should be covered at 12:05 PM")
    }

    set_rain(tab, "13:50")
    expect advice(tab).starts_with("Open B next: A and B would be covered at 1:20 PM")
    expect board_pace(tab) == "80.0"
    tab.reload()
  }
}

test "the last board's timing stands through a wait and more rot, until Repaired replaces it" {
  set_time_limit(120s)
  tab = find_rot(6)
  set_rain(tab, "13:00")
  for mark in ["A1", "A2", "A3"] {
    wait(30m)
    tab.click("Replace {mark}")
  }

  wait(15m)
  expect board_pace(tab) == "80.0"
  expect advice(tab).starts_with("Don't open any more: A should be covered at 12:20 PM")
  tab.click("Add plywood")
  expect board_pace(tab) == "80.0"
  expect advice(tab).starts_with("Cutting it close: A should be covered at 12:47 PM")
  wait(45m)
  tab.click("Repaired")
  show_screen(tab, "Pace")
  expect tab.texts(css("tbody tr"))[2] == "Replacing boards 60.0 min 150% longer 7 boards"
  show_screen(tab, "Repairs")
  expect tab.texts(css(".total")) == ["Total for 7 boards $665.00"]
}

test "a fast board counts for nothing until its repair is finished" {
  set_time_limit(120s)
  tab = find_rot(6)
  wait(14m)
  tab.click("Replace A1")
  expect board_pace(tab) == "24.0"
  expect advice(tab).starts_with("Open B next: A and B would be covered at 11:24 AM")
}

test "a slow board beside another open section is timed at its share" {
  set_time_limit(120s)
  tab = find_rot(3)
  tap(tab, "B", "Start tear-off")
  wait(60m)
  tap(tab, "A", "Replace A1")
  expect board_pace(tab) == "60.0"
  expect advice(tab).starts_with("Open C next: A, B, and C would be covered at 12:55 PM")
}
