// How many more rotten boards the banner has time for.
import test_tabs { BrowserTab, wait }
import ./page_helpers { advice, click_each, reopen_after, set_rain, start_day, strip, tap }

with test_tabs

const no_time = "One more rotten board could cut into your margin."
const time_for_one = "There's time for 1 more rotten board."
const time_for_two = "There's time for 2 more rotten boards."

fn expect_advice(tab: BrowserTab, section: Str, covered_at: Str, room: Str) {
  expect advice(tab).starts_with("Open {section} next: ")
  expect advice(tab).contains(" would be covered at {covered_at}, ")
  expect advice(tab).ends_with(room)
}

test "the first board in a deck that's being checked costs the check's time as well" {
  set_time_limit(120s)
  tab = start_day()
  expect_advice(tab, "A", "9:15 AM", "There's time for 54 more rotten boards.")
  strip(tab, "A", 45m)
  wait(8m)
  for (rain, room) in [
    ("11:10", no_time),
    ("11:15", no_time),
    ("11:24", time_for_two),
    ("11:23", time_for_one),
    ("11:16", time_for_one),
  ] {
    set_rain(tab, rain)
    expect_advice(tab, "B", "10:31 AM", room)
  }

  tab.click("Add plank")
  expect_advice(tab, "B", "10:46 AM", no_time)
}

test "a board that reopens a repaired section costs its check and its waterproofing so far" {
  set_time_limit(120s)
  tab = start_day()
  strip(tab, "A", 45m)
  wait(10m)
  tab.click("Repaired")
  wait(10m)
  set_rain(tab, "11:30")
  expect_advice(tab, "B", "10:30 AM", time_for_one)
  click_each(tab, ["Add plank", "No, reopen the section"])
  expect_advice(tab, "B", "10:58 AM", no_time)
}

test "the boards may fall in different sections, and set each of them back" {
  set_time_limit(120s)
  morning = start_day()
  for section in ["A", "B"] { tap(morning, section, "Start tear-off") }
  tab = reopen_after(morning, 90m)
  for section in ["A", "B"] { tap(tab, section, "Stripped") }
  wait(10m)
  for (rain, room) in [
    ("12:27", no_time),
    ("12:28", time_for_one),
    ("12:40", time_for_one),
    ("12:41", time_for_two),
  ] {
    set_rain(tab, rain)
    expect_advice(tab, "C", "11:45 AM", room)
  }

  for section in ["A", "B"] { tap(tab, section, "Add plank") }
  expect_advice(tab, "C", "12:11 PM", no_time)
}
