// The advice follows the plan. Each time here was worked out by hand.
import test_tabs { css, wait }
import ./page_helpers {
  add_break, add_departure, add_lunch, advice, barn_at, click_each, panel_says, reopen_after,
  set_rain, stripped_before_lunch, take_break, tone,
}

with test_tabs

test "lunch withdraws a section that would have fitted without it" {
  tab = barn_at(11, 0)
  set_rain(tab, "13:00")
  expect advice(tab).starts_with("Open A next: A would be covered at 12:15 PM")
  add_lunch(tab)
  expect advice(tab) == "Don't open any more: Nothing is open. No other section fits."
  reason = "It doesn't fit. Opened now, all is covered again at 1:00 PM, inside your margin."
  expect panel_says(tab) == reason
  tab.click("Start tear-off")
  expect tab.texts(css("dialog :is(h2, p)")) == ["Open A against the advice?", reason]
}

test "the margin and the spare boards are counted after lunch" {
  tab = barn_at(11, 0)
  add_lunch(tab)
  set_rain(tab, "13:29")
  expect tab.count(css(".tag.fits")) == 0
  set_rain(tab, "13:30")
  expect advice(tab).starts_with("Open A next: A would be covered at 1:00 PM")
  expect tab.count(css(".tag.fits")) == 4
  set_rain(tab, "14:00")
  expect advice(tab).ends_with("There's time for 3 more rotten boards.")
}

test "the margin is clock time, so it may fall in the break" {
  tab = barn_at(10, 45)
  add_lunch(tab)
  set_rain(tab, "12:30")
  expect panel_says(tab) == "It fits. Opened now, all is covered again at 12:00 PM."
  wait(1m)
  expect panel_says(tab)
    == "It doesn't fit. Opened now, all is covered again at 12:46 PM, after the rain."
}

test "from a departure on, only those who stay are counted" {
  tab = barn_at(11, 0)
  add_departure(tab, "11:30", "1")
  set_rain(tab, "14:15")
  expect panel_says(tab) == "It fits. Opened now, all is covered again at 1:45 PM."
  set_rain(tab, "14:14")
  expect panel_says(tab).starts_with("It doesn't fit. Opened now, all is covered again at 1:45 PM")
}

test "a departure adds nobody, and a second one lowers the count again" {
  tab = barn_at(11, 0)
  add_departure(tab, "11:30", "5")
  expect advice(tab).starts_with("Open A next: A would be covered at 12:15 PM")
  tab.click("Remove the 11:30 AM departure")
  add_departure(tab, "11:30", "2")
  add_departure(tab, "12:00", "1")
  expect advice(tab).starts_with("Open A next: A would be covered at 1:15 PM")
}

test "the panel's times to cover and to shingle include the break" {
  tab = stripped_before_lunch()
  set_rain(tab, "13:35")
  expect advice(tab).starts_with("Don't open any more: A should be covered at 1:05 PM")
  expect panel_says(tab) == "Open to the sky. About 1 h 15 min to cover."
  click_each(tab, ["Repaired", "Waterproofed"])
  expect panel_says(tab) == "Watertight. About 2 h 5 min to shingle."
}

test "a break that's skipped ahead of time isn't counted today, but is owed again the next day" {
  tab = barn_at(11, 0)
  add_break(tab, "12:00", "45", is_daily: true)
  tab.click("Skip today: the 12:00 PM break")
  expect advice(tab).starts_with("Open A next: A would be covered at 12:15 PM")
  add_break(tab, "15:00", "15")
  add_departure(tab, "11:30", "1")
  morning = reopen_after(tab, 24h)
  morning.click("3 back up")
  expect advice(morning).starts_with("Open A next: A would be covered at 1:00 PM")
}

test "the crew is told to work through a break that would cost it the margin or the deadline" {
  tab = stripped_before_lunch()
  for (rain, planned, unbroken) in [
    ("13:34", "29 min before", "1 h 14 min before"),
    ("13:00", "5 min after", "40 min before"),
    ("12:20", "45 min after", "right at"),
  ] {
    set_rain(tab, rain)
    expect advice(tab)
      == "Work through the break: A should be covered at 1:05 PM, {planned} the rain. With no more break, that would be at 12:20 PM, {unbroken} the rain."
    expect tone(tab) == "warn"
  }

  set_rain(tab, "12:19")
  expect advice(tab)
    == "Get the tarps out: A should be covered at 1:05 PM, 46 min after the rain. It would take a crew of 4 to make it, if they all stay and take no break."
}

test "a rotten sheet adds to both times" {
  tab = stripped_before_lunch()
  set_rain(tab, "13:35")
  tab.click("Add plywood")
  expect advice(tab)
    == "Work through the break: A should be covered at 1:13 PM, 22 min before the rain. With no more break, that would be at 12:28 PM, 1 h 7 min before the rain."
}

test "during a break, working through means going back up now, with those who have stayed" {
  tab = stripped_before_lunch()
  set_rain(tab, "13:00")
  take_break(tab)
  wait(20m)
  expect advice(tab)
    == "Work through the break: A should be covered at 1:05 PM, 5 min after the rain, if the same crew returns on time. With no more break, that would be at 12:40 PM, 20 min before the rain."
  add_departure(tab, "12:00", "2")
  expect advice(tab).starts_with("Work through the break: A should be covered at 1:20 PM")
  expect advice(tab).ends_with("that would be at 12:55 PM, 5 min before the rain.")
  add_departure(tab, "12:30", "1")
  expect advice(tab).starts_with("Get the tarps out: A should be covered at 2:05 PM")
}

test "a break that comes after the work is no reason to work through" {
  tab = barn_at(10, 45)
  add_lunch(tab)
  tab.click("Start tear-off")
  set_rain(tab, "12:29")
  expect advice(tab).starts_with("Cutting it close: A should be covered at 12:00 PM")
}
