import test_tabs { css }
import ./page_helpers { click_each, diary, read_screen, start_day, take_break }

with test_tabs

test "the diary has each tap in words, the newest first, and is empty on a new job" {
  tab = start_day()
  click_each(tab, ["Start tear-off", "Stripped", "Add plank", "Strike out A1", "Repaired"])
  click_each(tab, ["Add fascia", "Yes, just bill it"])
  take_break(tab)
  expect diary(tab)[..5] == [
    "Everyone off the roof",
    "Fascia board billed to A",
    "A repaired",
    "Board A1 struck out",
    "Rotten deck plank in A",
  ]
  click_each(tab, ["Job", "Start a new job", "Start the job", "Replace it"])
  expect read_screen(tab, "Pace", ".diary :is(p, li)") == ["Each tap will be listed here."]
  expect tab.texts(css(".last-tap p")) == ["Tap a section to work on it."]
}
