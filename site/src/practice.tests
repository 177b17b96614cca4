// The sample is for playing with, so nothing that's done there reaches a real job.
import test_tabs { BrowserTab, css, open_tab }
import ./pace { Chore }
import ./page_helpers { click_each, enter, show_screen, start_barn }
import ./section { Lumber }

with test_tabs

fn notes(tab: BrowserTab) -> List<Text> { tab.texts(css(".box:has(input) .sample-note")) }

test "the sample says that its prices and paces don't go on, and a real job doesn't" {
  tab = open_tab("/")
  show_screen(tab, "Repairs")
  expect notes(tab) == ["Prices that you set on the sample don't go on to a real job."]
  show_screen(tab, "Pace")
  expect notes(tab) == ["Usual paces that you set on the sample don't go on to a real job."]
  show_screen(tab, "Roof")
  start_barn(tab)
  for screen in ["Repairs", "Pace"] {
    show_screen(tab, screen)
    expect notes(tab) == []
  }
}

// Each is a screen and one of its fields.
fn settings() -> List<(Text, Text)> {
  Lumber.all.map(lumber => (Text("Repairs"), "{lumber.label}, $"))
    + Chore.all.map(chore => (Text("Pace"), "Usual minutes for {chore.label}"))
}

type Place = first_sample | own_job | practice

test "each price and pace goes on to the next job unless a note beside it says that it won't" {
  set_time_limit(120s)
  place = each(Place.all)
  tab = open_tab("/")
  if place != :first_sample { start_barn(tab) }
  if place == :practice { click_each(tab, ["Job", "Practice on the sample"]) }
  var was_warned = List<Bool>()
  for (screen, field) in settings() {
    show_screen(tab, screen)
    enter(tab, field, "7")
    was_warned.push(not notes(tab).is_empty())
  }

  click_each(tab, ["Job", "Start a new job", "Start the job"])
  if place != :first_sample { tab.click("Replace it") }
  for i, (screen, field) in settings() {
    show_screen(tab, screen)
    is_kept = tab.value(field).to_float() == 7.0
    expect is_kept == (place == :own_job)
    expect is_kept != was_warned[i]
  }
}
