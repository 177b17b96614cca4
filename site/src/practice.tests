// The sample is for playing with, so nothing that's done there reaches a real job.
import test_tabs { BrowserTab, css, open_tab }
import ./pace { Chore }
import ./page_helpers {
  add_departure, add_lunch, advice, click_each, enter, name_and_total, open_at_eight, running_total,
  show_screen, start_barn, start_day,
}
import ./section { Lumber }

with test_tabs

test "practice on the sample leaves the foreman's own job alone" {
  tab = open_at_eight()
  start_barn(tab)
  tab.click("Job")
  tab.click("Practice on the sample")
  tab.click("Repaired")
  tab.click("Skip 15 minutes")
  expect tab.texts(css(".ends span")) == ["Now 2:25 PM"]
  tab.click("Start over")
  expect advice(tab).starts_with("Open B next: A and B would be covered at 4:06 PM")
  tab.click("Back to my job")
  expect tab.texts(css(".last-tap p")) == ["8:00 AM 3 on the roof"]
}

fn notes(tab: BrowserTab) -> List<Text> { tab.texts(css(".box:has(input) .sample-note")) }

test "the sample says that its prices and paces don't go on, and a real job doesn't" {
  tab = open_tab("/")
  show_screen(tab, "Repairs")
  expect notes(tab) == ["Prices that you set on the sample don't go on to a real job."]
  show_screen(tab, "Pace")
  expect notes(tab) == ["Usual paces that you set on the sample don't go on to a real job."]
  show_screen(tab, "Roof")
  start_barn(tab)
  for screen in ["Repairs", "Pace"] {
    show_screen(tab, screen)
    expect notes(tab) == []
  }
}

// Each is a screen and one of its fields.
fn settings() -> List<(Text, Text)> {
  Lumber.all.map(lumber => (Text("Repairs"), "{lumber.label}, $"))
    + Chore.all.map(chore => (Text("Pace"), "Usual minutes for {chore.label}"))
}

type Place = first_sample | own_job | practice

test "each price and pace goes on to the next job unless a note beside it says that it won't" {
  set_time_limit(120s)
  place = each(Place.all)
  tab = open_tab("/")
  if place != :first_sample { start_barn(tab) }
  if place == :practice { click_each(tab, ["Job", "Practice on the sample"]) }
  var was_warned = List<Bool>()
  for (screen, field) in settings() {
    show_screen(tab, screen)
    enter(tab, field, "7")
    was_warned.push(not notes(tab).is_empty())
  }

  click_each(tab, ["Job", "Start a new job", "Start the job"])
  if place != :first_sample { tab.click("Replace it") }
  for i, (screen, field) in settings() {
    show_screen(tab, screen)
    is_kept = tab.value(field).to_float() == 7.0
    expect is_kept == (place == :own_job)
    expect is_kept != was_warned[i]
  }
}

test "the sample's deadline, prices and paces are its own" {
  tab = start_day()
  click_each(tab, ["Job", "Practice on the sample"])
  enter(tab, "Quit or dusk", "20:00")
  show_screen(tab, "Pace")
  enter(tab, "Usual minutes for Waterproofing", "5")
  show_screen(tab, "Repairs")
  enter(tab, "Deck plank, $", "1.00")
  expect tab.texts(css(".total b")) == ["$255.00"]
  tab.click("Back to my job")
  expect tab.value("Deck plank, $") == "38.50"
  show_screen(tab, "Pace")
  expect tab.value("Usual minutes for Waterproofing") == "20"
  show_screen(tab, "Roof")
  expect tab.value("Quit or dusk") == "17:00"
}

test "every control changes the sample in practice, and none changes what's saved" {
  set_time_limit(120s)
  tab = start_day()
  saved = tab.stored(:unsent, "job")
  click_each(tab, ["Job", "Practice on the sample"])
  always(
    () => tab.stored(:unsent, "job") == saved,
    () => {
      for target in [
        "A worker joins", "Break", "4 back up", "A worker leaves", "Add fascia", "Replace A2",
        "Strike out A3", "Undo", "Put it back", "Repaired", "Waterproofed", "Skip 15 minutes",
        "Clear Rain due", "Clear Quit or dusk", "Start over",
      ] {
        before = tab.texts(css(".top-bar, .roof-screen"))
        tab.click(target)
        expect tab.texts(css(".top-bar, .roof-screen")) != before
      }

      click_each(tab, ["Move A2", "B House front 2"])
      expect tab.is_visible("moved to B1")
      add_lunch(tab)
      add_departure(tab, "14:00", "2")
      click_each(tab, ["Down to 2", "Skip today", "Remove the 12:00 PM break"])
      for field in ["Rain due", "Quit or dusk"] { enter(tab, field, "19:00") }
      tab.type("Safety margin", "45 min")
      click_each(tab, ["Section C", "Add plank", "Yes, just bill it"])
      click_each(tab, ["Job", "Change the measurements"])
      tab.type("Address or job name", "Only practice")
      tab.click("Save")
      expect name_and_total(tab) == ["Only practice", "$331.00"]
      for (screen, field) in settings() {
        show_screen(tab, screen)
        enter(tab, field, "7")
      }

      expect running_total(tab) == "$35.00"
      tab.click("Back to my job")
    },
  )
}
