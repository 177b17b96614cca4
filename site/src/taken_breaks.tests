// Which break a stop takes, and what the page says during it.
import test_tabs { BrowserTab, css, wait }
import ./page_helpers {
  add_break, add_departure, add_lunch, advice, barn_at, click_each, counted, listed, reopen_after,
  set_rain, stripped_before_lunch, take_break, tone,
}

with test_tabs

fn at_lunch() -> BrowserTab {
  tab = stripped_before_lunch()
  take_break(tab)
  tab
}

test "a break lasts its length from the tap, no section fits in it, and a reload changes nothing" {
  tab = at_lunch()
  for _ in 0..2 {
    expect advice(tab)
      == "On break until 12:35 PM: A should be covered at 1:05 PM, 3 h 55 min before quitting time, if the same crew returns on time. Count the crew in when it goes up."
    expect (tone(tab), counted(tab), tab.count(css(".fits"))) == ("idle", "0", 0)
    expect listed(tab) == ["12:00 PM 45 min break Taken"]
    tab.reload()
  }

  click_each(tab, ["Section B", "Start tear-off"])
  expect tab.texts(css("dialog p"))
    == ["It doesn't fit while the crew is on break, until 12:35 PM."]
}

test "Undo gives the break back, and putting the tap back takes it again" {
  tab = at_lunch()
  tab.click("Undo")
  expect counted(tab) == "3" and listed(tab) == ["12:00 PM 45 min break"]
  expect advice(tab).starts_with("Open B next: A and B would be covered at 2:20 PM")
  tab.click("Put it back")
  expect advice(tab).starts_with("On break until 12:35 PM")
}

test "counting anyone in ends the break, which isn't owed again" {
  tab = at_lunch()
  wait(30m)
  tab.click("3 back up")
  expect advice(tab).starts_with("Open B next: A and B would be covered at 2:05 PM")
  click_each(tab, ["Undo", "A worker joins", "A worker leaves"])
  expect advice(tab).starts_with("Nobody is on the roof")
}

test "only those who stay come back, and a break that overruns is a warning" {
  tab = at_lunch()
  add_departure(tab, "12:15", "2")
  expect advice(tab).starts_with("On break until 12:35 PM: A should be covered at 1:20 PM")
  expect tab.texts(css(".crew .break")) == ["3 back up"]
  wait(30m)
  expect tab.texts(css(".crew .break")) == ["2 back up"]
  wait(14m)
  expect advice(tab).starts_with("On break until 12:35 PM")
  wait(2m)
  expect advice(tab) == "Nobody is on the roof: A is open. Count the crew in when it goes up."
  expect tone(tab) == "warn"
  tab.click("2 back up")
  expect counted(tab) == "2"
}

test "open work that can't be covered in time is still a danger during a break" {
  tab = at_lunch()
  set_rain(tab, "12:19")
  expect advice(tab).starts_with("Get the tarps out: A should be covered at 1:05 PM")
}

test "a stop takes the earliest break that's owed, and only that" {
  tab = barn_at(11, 50)
  add_lunch(tab)
  add_break(tab, "10:00", "15")
  expect advice(tab).starts_with("Open A next: A would be covered at 2:05 PM")
  take_break(tab)
  expect advice(tab).starts_with("On break until 12:05 PM: Nothing is open.")
  wait(15m)
  tab.click("3 back up")
  expect advice(tab).starts_with("Open A next: A would be covered at 2:05 PM")
}

test "a break can be taken 15 minutes early" {
  tab = barn_at(11, 45)
  add_lunch(tab)
  take_break(tab)
  expect advice(tab).starts_with("On break until 12:30 PM")
}

type Stop = too_early | before_the_plan | one_by_one

test "any other stop takes nothing" {
  stop = each(Stop.all)
  tab = barn_at(11, if stop == :too_early { 44 } else { 46 })
  if stop != :before_the_plan { add_lunch(tab) }
  if stop == :one_by_one {
    for _ in 0..3 { tab.click("A worker leaves") }
  } else {
    take_break(tab)
  }

  expect advice(tab).starts_with("Nobody is on the roof")
  wait(if stop == :too_early { 6m } else { 4m })
  if stop == :one_by_one {
    for _ in 0..3 { tab.click("A worker joins") }
  } else {
    tab.click("3 back up")
  }

  if stop == :before_the_plan { add_lunch(tab) }
  expect advice(tab).starts_with("Open A next: A would be covered at 1:50 PM")
}

test "the clock is read afresh when Break is tapped" {
  tab = barn_at(11, 44)
  wait(55s)
  tab.reload()
  add_lunch(tab)
  wait(6s)
  take_break(tab)
  expect advice(tab).starts_with("On break until 12:30 PM")
}

test "a double tap on Break doesn't use lunch up" {
  tab = stripped_before_lunch()
  tab.double_click("Break")
  expect advice(tab).starts_with("On break until 12:35 PM")
}

test "removing a break during it leaves an ordinary stop, and one that's added again is owed" {
  tab = at_lunch()
  tab.click("Remove the 12:00 PM break")
  add_lunch(tab)
  expect advice(tab).starts_with("Nobody is on the roof")
  expect listed(tab) == ["12:00 PM 45 min break"]
}

test "a daily break that was taken stays so on a new job, and is owed again the next day" {
  tab = barn_at(12, 0)
  add_break(tab, "12:00", "45", is_daily: true)
  take_break(tab)
  for _ in 0..each(0, 1, 2) {
    click_each(tab, ["Job", "Start a new job", "Start the job", "Replace it"])
  }

  expect listed(tab) == ["12:00 PM 45 min break Every day Taken"]
  morning = reopen_after(tab, 23h)
  expect listed(morning) == ["12:00 PM 45 min break Every day"]
  expect advice(morning).starts_with("Nobody is on the roof")
}

test "a break may end after midnight" {
  tab = barn_at(23, 50)
  add_break(tab, "23:45", "45")
  take_break(tab)
  expect advice(tab).starts_with("On break until 12:35 AM")
}

test "two tabs that tap Break at once take one break between them" {
  tab = barn_at(12, 0)
  for minutes in ["45", "15"] { add_break(tab, "12:00", minutes) }
  before = tab.stored(:unsent, "job")
  take_break(tab)
  after = tab.stored(:unsent, "job")
  tab.store(:unsent, "job", before)
  tab.store(:unsent, "job", after, is_heard: false)
  take_break(tab)
  expect listed(tab) == ["12:00 PM 45 min break Taken", "12:00 PM 15 min break"]
  expect tab.is_visible("That no longer applies, so nothing was recorded.")
}
