import test_tabs { BrowserTab, css, open_tab, wait }
import ./page_helpers { advice, barn_at, enter, reopen_after, take_break }

with test_tabs

test "a time can be typed over, a key at a time" {
  tab = open_tab("/")
  tab.focus("Rain due")
  for key in each(["0", "3", "0", "5"], ["3", "0", "5", "p"]) { tab.press(key) }
  expect tab.value("Rain due") == "15:05"
  expect tab.texts(css(".ends b")) == ["3:05 PM"]
}

test "a time whose hour is rubbed out and typed again keeps its minutes" {
  tab = open_tab("/")
  tab.focus("Rain due")
  for key in ["backspace", "3"] { tab.press(key) }
  expect tab.texts(css(".ends b")) == ["3:45 PM"]
}

const passed = "That time has passed today. Enter tomorrow's rain in the morning."

fn rain_notes(tab: BrowserTab) -> List<Text> { tab.texts(css(".times .alert")) }

test "rain that's entered in the evening for the next morning gets a note" {
  tab = barn_at(20, 0)
  take_break(tab)
  enter(tab, "Rain due", "09:00")
  expect rain_notes(tab) == [passed]
  tab.reload()
  expect rain_notes(tab) == [passed]
  enter(tab, "Rain due", "21:00")
  expect rain_notes(tab) == []
  enter(tab, "Rain due", "09:00")
  tab.click("Clear Rain due")
  expect rain_notes(tab) == []
  enter(tab, "Rain due", "09:00")
  morning = reopen_after(tab, 12h)
  expect morning.value("Rain due") == "" and rain_notes(morning) == []
}

test "with the crew up, rain that was due gets the note and still stops the tear-off" {
  tab = barn_at(14, 10)
  enter(tab, "Rain due", "14:00")
  expect rain_notes(tab) == [passed]
  expect advice(tab).starts_with("Don't open any more")
}

test "the note is just under the rain's field, and fits a small phone" {
  tab = open_tab("/")
  tab.resize(360, 640)
  enter(tab, "Rain due", "09:00")
  (field, note) = (tab.bounding_box("Rain due"), tab.bounding_box(css(".times .alert")))
  expect note.x == field.x and 0.0 <= note.y - field.y - field.height < 16.0
  expect not tab.overflows_horizontally(css("html, .times, .times .alert"))
}

// The sample is at 2:10 PM.
test "the note shows just when the rain's time has come, whatever the banner is about" {
  tab = open_tab("/")
  if each(false, true) { take_break(tab) }
  enter(tab, "Quit or dusk", each("", "08:00", "17:00"))
  for (rain, has_come) in [("00:00", true), ("14:11", false), ("14:10", true), ("23:59", false)] {
    enter(tab, "Rain due", rain)
    expect rain_notes(tab).has(passed) == has_come
  }
}

test "the note comes by itself as the time passes" {
  tab = barn_at(14, 10)
  enter(tab, "Rain due", "14:11")
  wait(50s)
  expect rain_notes(tab) == []
  wait(15s)
  expect rain_notes(tab) == [passed]
}
