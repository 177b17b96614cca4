import test_tabs { BrowserTab, css, wait }
import ./page_helpers {
  add_break, add_departure, add_lunch, advice, barn_at, click_each, counted, listed, reopen_after,
  set_rain, take_break,
}

with test_tabs

fn reminders(tab: BrowserTab) -> List<Text> { tab.texts(css(".reminder > *")) }

fn answer(tab: BrowserTab, button: Str) { tab.click(css(".reminder button", text: button)) }

const lunch_is_owed: List<Text> = ["The 12:00 PM break of 45 min is owed.", "Break", "Skip today"]

test "a break that's not taken stays owed, in full, until it's skipped" {
  var tab = barn_at(11, 59)
  add_lunch(tab)
  set_rain(tab, "15:00")
  expect reminders(tab) == []
  wait(1m)
  expect reminders(tab) == lunch_is_owed
  tab = reopen_after(tab, 20m)
  expect reminders(tab) == lunch_is_owed and counted(tab) == "3"
  expect advice(tab).starts_with("Open A next: A would be covered at 2:20 PM")
  tab = reopen_after(tab, 40m)
  expect advice(tab).starts_with("Don't open any more")
  answer(tab, "Skip today")
  expect advice(tab).starts_with("Open A next: A would be covered at 2:15 PM")
  expect reminders(tab) == [] and counted(tab) == "3"
}

test "the reminder's Break takes the break, which then has no reminder" {
  tab = barn_at(12, 20)
  add_lunch(tab)
  answer(tab, "Break")
  expect advice(tab).starts_with("On break until 1:05 PM")
  tab.click("3 back up")
  expect reminders(tab) == []
}

test "with two breaks owed, only the earlier offers Break, and none shows while the crew is down" {
  tab = barn_at(12, 0)
  add_lunch(tab)
  add_break(tab, "10:00", "15")
  expect reminders(tab) == [
    "The 10:00 AM break of 15 min is owed.",
    "Break",
    "Skip today",
    lunch_is_owed[0],
    "Skip today",
  ]
  take_break(tab)
  expect reminders(tab) == []
  tab.click("3 back up")
  expect reminders(tab) == lunch_is_owed
}

test "a departure lowers the estimate by itself, and the count only by a tap" {
  var tab = barn_at(11, 0)
  add_departure(tab, "11:30", "1")
  expect reminders(tab) == []
  tab = reopen_after(tab, 40m)
  expect reminders(tab) == ["From 11:30 AM only 1 stays, but 3 are counted.", "Down to 1", "Remove"]
  expect counted(tab) == "3"
    and advice(tab).starts_with("Open A next: A would be covered at 3:25 PM")
  answer(tab, "Down to 1")
  expect tab.texts(css(".last-tap p")) == ["11:40 AM 1 on the roof"]
  expect reminders(tab) == []
    and advice(tab).starts_with("Open A next: A would be covered at 3:25 PM")
}

test "workers who were tapped out early aren't taken off twice" {
  tab = barn_at(11, 20)
  add_departure(tab, "11:30", "1")
  click_each(tab, ["A worker leaves", "A worker leaves"])
  expect advice(tab).starts_with("Open A next: A would be covered at 3:05 PM")
  wait(10m)
  expect reminders(tab) == []
}

test "removing a departure that didn't happen counts everyone again" {
  tab = barn_at(11, 30)
  add_departure(tab, "11:30", "2")
  answer(tab, "Remove")
  expect listed(tab) == [] and counted(tab) == "3"
  expect advice(tab).starts_with("Open A next: A would be covered at 12:45 PM")
}
