import test_tabs { css, open_tab, wait }
import ./page_helpers { advice, click_each, cover, set_rain, start_day, tap, tone }

with test_tabs

// The sample is at 2:10 PM. By hand, its crew of three needs 44.9 minutes to cover A, and on top of
// that 70.5 for B, 58.0 for F, 97.8 for G or H, or 49.3 for I. A board takes them 9.1.

test "the advice tightens as the rain comes closer" {
  tab = open_tab("/")
  expect advice(tab)
    == "Open B next: A and B would be covered at 4:06 PM, 39 min before the rain. There's time for 1 more rotten board."
  set_rain(tab, "16:15")
  expect advice(tab)
    == "Open I next: A and I would be covered at 3:45 PM, 30 min before the rain. One more rotten board could cut into your margin."
  set_rain(tab, "16:14")
  expect advice(tab)
    == "Don't open any more: A should be covered at 2:55 PM, 1 h 19 min before the rain. No other section fits."
  expect tab.count(css(".fits, .advised")) == 0
  set_rain(tab, "14:55")
  expect advice(tab)
    == "Cutting it close: A should be covered at 2:55 PM, right at the rain. That's inside your margin, so open nothing more."
  set_rain(tab, "14:40")
  expect advice(tab)
    == "Get the tarps out: A should be covered at 2:55 PM, 15 min after the rain. It would take a crew of 5 to make it."
  set_rain(tab, "14:00")
  expect advice(tab).ends_with("55 min after the rain. It's too late for more hands to help.")
}

test "without rain the deadline is quitting time, and without either there's no suggestion" {
  tab = open_tab("/")
  tab.click("Clear Rain due")
  expect advice(tab)
    == "Open G next: A and G would be covered at 4:33 PM, 57 min before quitting time. There's time for 3 more rotten boards."
  tab.click("Clear Quit or dusk")
  expect advice(tab) == "Set a deadline: A is open. Enter quitting time, or when the rain is due."
  expect tone(tab) == "warn"
}

test "the margin decides what fits" {
  tab = open_tab("/")
  tab.type("Safety margin", "45 min")
  expect tab.texts(css(".tag.fits")) == ["F Open next", "I Or this"]
  tab.type("Safety margin", "None")
  expect tab.texts(css(".tag.fits b")) == ["B", "F", "G", "H", "I"]
}

test "workers who come, go or take a break change the advice" {
  tab = open_tab("/")
  tab.click("A worker joins")
  expect advice(tab).starts_with("Open G next: A and G would be covered at 3:57 PM")
  tab.click("Break")
  expect advice(tab) == "Nobody is on the roof: A is open. Count the crew in when it goes up."
  expect tab.is_disabled("A worker leaves")
  tab.click("4 back up")
  for _ in 0..2 { tab.click("A worker leaves") }
  expect tab.texts(css(".crew p")) == ["2 on the roof"]
  expect advice(tab).starts_with("Don't open any more: A should be covered at 3:18 PM")
}

test "with nothing open and no time to open more, the crew is sent to shingle" {
  tab = open_tab("/")
  click_each(tab, ["Repaired", "Waterproofed"])
  set_rain(tab, "15:00")
  expect advice(tab)
    == "Don't open any more: Nothing is open. No other section fits, so shingle A and E."
  set_rain(tab, "14:00")
  expect advice(tab).ends_with("The rain was due at 2:00 PM. If it's holding off, change the time.")
}

test "the banner's color goes with its advice" {
  tab = open_tab("/")
  for (rain, color) in [
    ("16:45", "go"), ("16:00", "hold"), ("15:00", "warn"), ("14:30", "danger"),
  ] {
    set_rain(tab, rain)
    expect tone(tab) == color
  }
}

test "a sentence that would begin with the letter I begins with Section I" {
  tab = open_tab("/")
  click_each(tab, ["Repaired", "Waterproofed"])
  set_rain(tab, "15:35")
  expect advice(tab).starts_with("Open I next: Section I would be covered at ")
  click_each(tab, ["Section I", "Start tear-off", "Stripped"])
  expect tab.texts(css(".last-tap p")) == ["2:10 PM Section I stripped"]
  expect advice(tab).starts_with("Don't open any more: Section I should be covered at ")
  set_rain(tab, "16:15")
  expect advice(tab).starts_with("Open B next: Section I and B would be covered at ")
  tab.click("Break")
  expect advice(tab).starts_with("Nobody is on the roof: Section I is open.")
}

test "the banner says when the tear-off is over, and when only the bill is left" {
  set_time_limit(120s)
  tab = start_day()
  for section in ["A", "B", "C"] { cover(tab, section) }
  tap(tab, "D", "Start tear-off")
  expect advice(tab)
    == "Don't open any more: D should be covered at 1:00 PM, 4 h before quitting time. That's the last of the tear-off."
  for (time, stage) in [(45m, "Stripped"), (10m, "Repaired"), (20m, "Waterproofed")] {
    wait(time)
    tab.click(stage)
  }

  for section in ["A", "B", "C", "D"] { tap(tab, section, "Shingled") }
  expect advice(tab)
    == "The whole roof is watertight: Every section is shingled. All that's left is the bill."
}
