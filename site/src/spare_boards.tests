// How many more rotten boards the banner has time for.
import test_tabs { BrowserTab, wait }
import ./day { Second, Stamp, minute }
import ./deadline { Limits }
import ./forecast { forecast }
import ./helpers { Minutes, Small, advance, any_morning, at, morning, outlook }
import ./page_helpers { advice, click_each, reopen_after, set_rain, start_day, strip, tap }
import ./tally { Tally }

const no_time = "One more rotten board could cut into your margin."
const time_for_one = "There's time for 1 more rotten board."
const time_for_two = "There's time for 2 more rotten boards."

fn expect_advice(tab: BrowserTab, section: Str, covered_at: Str, room: Str) {
  expect advice(tab).starts_with("Open {section} next: ")
  expect advice(tab).contains(" would be covered at {covered_at}, ")
  expect advice(tab).ends_with(room)
}

test "the first board in a deck that's being checked costs the check's time as well"
    with test_tabs {
  set_time_limit(120s)
  tab = start_day()
  expect_advice(tab, "A", "9:15 AM", "There's time for 54 more rotten boards.")
  strip(tab, "A", 45m)
  wait(8m)
  for (rain, room) in [
    ("11:10", no_time),
    ("11:15", no_time),
    ("11:24", time_for_two),
    ("11:23", time_for_one),
    ("11:16", time_for_one),
  ] {
    set_rain(tab, rain)
    expect_advice(tab, "B", "10:31 AM", room)
  }

  tab.click("Add plank")
  expect_advice(tab, "B", "10:46 AM", no_time)
}

test "a board that reopens a repaired section costs its check and its waterproofing so far"
    with test_tabs {
  set_time_limit(120s)
  tab = start_day()
  strip(tab, "A", 45m)
  wait(10m)
  tab.click("Repaired")
  wait(10m)
  set_rain(tab, "11:30")
  expect_advice(tab, "B", "10:30 AM", time_for_one)
  click_each(tab, ["Add plank", "No, reopen the section"])
  expect_advice(tab, "B", "10:58 AM", no_time)
}

test "the boards may fall in different sections, and set each of them back" with test_tabs {
  set_time_limit(120s)
  morning = start_day()
  for section in ["A", "B"] { tap(morning, section, "Start tear-off") }
  tab = reopen_after(morning, 90m)
  for section in ["A", "B"] { tap(tab, section, "Stripped") }
  wait(10m)
  for (rain, room) in [
    ("12:27", no_time),
    ("12:28", time_for_one),
    ("12:40", time_for_one),
    ("12:41", time_for_two),
  ] {
    set_rain(tab, rain)
    expect_advice(tab, "C", "11:45 AM", room)
  }

  for section in ["A", "B"] { tap(tab, section, "Add plank") }
  expect_advice(tab, "C", "12:11 PM", no_time)
}

test "an early crew is told how many boards it has time for" {
  var tally = morning([400], 3)
  advance(edit tally, 0, :tearing_off, at(8, 0))
  expect spare_boards(outlook(tally, 10, 33), 300 * minute) == 2
}

// Marks boards in these sections in every way, and counts how many it takes at the least before
// the advised section no longer fits.
fn fewest_to_spoil(tally: Tally, limits: Limits, advised: Size, sections: [Size]) -> Int {
  if not forecast(tally, limits).sections[advised].fits { return 0 }
  var counts = List<Int>()
  for i, index in sections {
    var marked = copy tally
    marked.apply(:section(index, :mark_rot(:plank)))
    counts.push(1 + fewest_to_spoil(marked, limits, advised, sections[i..]))
  }

  counts.min() else panic("the advised section is one of them")
}

type Slack = Int where 0 <= it <= 70

test "the spare boards are the most that can be marked, however they fall" (
  stages: (Small, Small, Small),
  steps: List<(Minutes, Small, Small)>,
  waited: Minutes,
  slack: Slack,
) {
  set_time_limit(120s)

  // Several sections start out open, which few drawn mornings would reach by themselves.
  var taps = List<(Minutes, Small, Small)>()
  for index, count in [stages.0, stages.1, stages.2] {
    for _ in 0..count { taps.push((10, index, 1)) }
  }

  for taken in 0..=min(steps.size, 4) {
    var tally = any_morning(taps + steps[..taken])
    tally.run_until(Stamp { ..tally.now, second: tally.now.second + waited * minute })
    roomy = outlook(tally, 23, 59)
    finish = roomy.finish(roomy.exposed_with(3)) else panic("the crew is up")
    limits = Limits { quitting: Second.of(finish + (30 + slack) * minute) }
    ahead = forecast(tally, limits)
    :open(advised) = ahead.verdict() else continue
    indexes: List<Size> = [0, 1, 2, 3]
    named = indexes.filter(i => i == advised or tally.sections[i].stage.is_open())
    expect spare_boards(ahead, ahead.exposed_with(advised))
      == fewest_to_spoil(tally, limits, advised, named) - 1
  }
}
