import test_tabs { BrowserTab, css, open_tab }
import ./page_helpers {
  add_break, add_departure, add_lunch, barn_at, set_rain, stripped_before_lunch, take_break,
}

with test_tabs

// The minutes from now at which something starts and ends, read off a track of `span` minutes.
fn drawn(tab: BrowserTab, selector: Str, span: F64) -> (F64, F64) {
  track = tab.bounding_box(css(".track"))
  box = tab.bounding_box(css(".track {selector}"))
  minutes_per_pixel = span / track.width
  start = (box.x - track.x) * minutes_per_pixel
  (start.round(), (start + box.width * minutes_per_pixel).round())
}

test "the timeline draws the open work, its rot and the next section to scale" {
  tab = open_tab("/")
  expect tab.texts(css(".stretch")) == ["A", "rot", "B, if opened"]
  expect tab.texts(css(".ends")) == ["Now 2:10 PM 4:45 PM"]

  // The track runs 4% past the rain, which is 155 minutes off.
  span = 155.0 * 1.04
  expect drawn(tab, "[data-kind=open]", span) == (0.0, 27.0)
  expect drawn(tab, "[data-kind=rot]", span) == (27.0, 45.0)
  expect drawn(tab, "[data-kind=fits]", span) == (45.0, 115.0)
  expect drawn(tab, ".margin", span) == (125.0, 155.0)
}

test "selecting a section that doesn't fit shows it running into the margin" {
  tab = open_tab("/")
  tab.set_reduced_motion(true)
  tab.click("Section H")
  expect tab.texts(css("[data-kind=overruns]")) == ["H, if opened"]
  expect drawn(tab, "[data-kind=overruns]", 155.0 * 1.04) == (45.0, 143.0)
}

test "breaks and departures are drawn where they fall, and the work goes around them" {
  tab = barn_at(11, 0)
  tab.set_reduced_motion(true)
  add_lunch(tab)
  add_departure(tab, "11:15", "2")
  add_break(tab, "16:00", "15")
  set_rain(tab, "14:00")
  span = 180.0 * 1.04
  expect tab.texts(css(".marks li")) == ["Break 12:00 PM to 12:45 PM", "2 stay from 11:15 AM"]
  expect drawn(tab, ".departure", span).0 == 15.0
  expect drawn(tab, ".pause", span) == (60.0, 105.0)

  // 135 of A's 225 worker-minutes are done by noon, and two workers do the rest.
  expect drawn(tab, ".stretch:has(+ .stretch)", span) == (0.0, 60.0)
  expect drawn(tab, ".stretch + .stretch", span) == (105.0, 150.0)
}

test "a break that's overdue, or under way, is drawn from now" {
  tab = stripped_before_lunch()
  tab.set_reduced_motion(true)
  add_break(tab, "10:00", "15")
  set_rain(tab, "14:50")
  marks: List<Text> = ["Break 11:50 AM to 12:05 PM", "Break 12:05 PM to 12:50 PM"]
  expect tab.texts(css(".marks li")) == marks
  take_break(tab)
  expect tab.texts(css(".marks li")) == marks and tab.texts(css(".stretch")) == ["A"]
  expect drawn(tab, ".stretch", 180.0 * 1.04) == (60.0, 90.0)
}

test "the list, the reminders and the timeline fit a phone and a laptop" {
  width = each(360, 1280)
  tab = barn_at(12, 10)
  tab.resize(width, 800)
  add_break(tab, "12:00", "175", is_daily: true)
  add_departure(tab, "12:05", "2")
  add_departure(tab, "16:55", "30")
  expect not tab.overflows_horizontally(css("html"))
  for (parent, count) in [(".plan", 3), (".reminders", 2), (".marks", 3)] {
    expect tab.count(css("{parent} > *")) == count
    for row in 1..=count {
      target = css("{parent} > :nth-child({row})")
      box = tab.bounding_box(target)
      expect box.x >= 0.0 and box.x + box.width <= F64(width)
      expect not tab.overflows_horizontally(target)
    }
  }
}

// Whether the word shows. If it does, it has to be whole, in the margin and clear of all else.
fn shows_margin(tab: BrowserTab) -> Bool {
  target = css(".margin-label span")
  if not tab.is_visible(target) { return false }
  (word, margin) = (tab.bounding_box(target), tab.bounding_box(css(".track .margin")))
  expect margin.x <= word.x and word.x + word.width <= margin.x + margin.width
  expect not tab.overflows_horizontally(css(".margin-label"))
  others = tab.bounding_boxes(css(".stretch, .pause, .departure, .line"))
  expect others.filter(other => other.overlaps(word)) == []
  true
}

test "the word margin moves aside for a bar, or is left out" {
  tab = open_tab("/")
  tab.set_reduced_motion(true)
  tab.resize(1280, 800)
  expect shows_margin(tab)
  tab.click("Section H")
  expect shows_margin(tab)
  tab.resize(360, 800)
  expect not shows_margin(tab)
  tab.resize(1280, 800)
  tab.click("Add plank")
  expect not shows_margin(tab)
}

test "the word margin keeps clear of a break and a departure" {
  tab = barn_at(11, 0)
  tab.set_reduced_motion(true)
  tab.resize(1280, 800)
  set_rain(tab, "14:00")
  tab.type("Safety margin", "1 h")
  add_break(tab, "13:25", "10")
  expect shows_margin(tab)
  add_departure(tab, "13:12", "2")
  expect shows_margin(tab)
  add_break(tab, "13:00", "60")
  expect not shows_margin(tab)
}
