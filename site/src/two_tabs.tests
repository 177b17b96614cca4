// A form, a question or a whole tab can be left showing a job that another tab has since changed.
import test_tabs { BrowserTab, css, open_tab, wait }
import ./page_helpers {
  click_each, enter, name_and_total, open_after, open_at_eight, open_barn, part_field, set_rain,
  show_screen, start_barn,
}

with test_tabs

fn start_next_door(tab: BrowserTab) {
  click_each(tab, ["Job", "Start a new job"])
  tab.type("Address or job name", "Next door")
  click_each(tab, ["Start the job", "Replace it"])
  click_each(tab, ["A worker joins", "A worker joins", "Start tear-off"])
}

test "two tabs work on one job, and an answer that comes too late records nothing" {
  first = open_at_eight()
  start_barn(first)
  set_rain(first, "08:30")
  second = open_after(0s)
  for tab in [first, second] { tab.click("Start tear-off") }
  for tab in [first, second] { tab.click("Open it anyway") }
  expect second.is_visible("That no longer applies, so nothing was recorded.")
  second.click("Add plank")
  first.click("Add plywood")
  for tab in [first, second] {
    expect tab.texts(css(".tag.open")) == ["A Tearing off 2 rot"]
  }
}

test "removing a part doesn't move a board that was billed there meanwhile" {
  (first, second) = (open_barn(), open_tab("/"))
  add_part = "Add a garage, porch or wing"
  click_each(first, ["Job", "Change the measurements", add_part, add_part, "Save"])
  click_each(first, ["Job", "Change the measurements", "Remove part 2"])
  click_each(second, ["Section E", "Start tear-off", "Add plank", "Replace E1"])
  first.click("Save")
  expect second.texts(css(".panel h2, .boards b")) == ["E Garage right", "E1"]
}

test "one job's measurements aren't saved over the next job's" {
  (first, second) = (open_barn(), open_tab("/"))
  click_each(first, ["Job", "Change the measurements"])
  first.type(part_field(1, "width"), "44")
  start_next_door(second)
  first.click("Save")
  expect name_and_total(second) == ["Next door", "$0.00"]
  expect first.value(part_field(1, "width")) == "44"
  expect first.is_visible("The job has changed since, so cancel and measure again.")
}

test "opening a section anyway doesn't open another that has taken its letter" {
  (first, second) = (open_barn(), open_tab("/"))
  click_each(first, ["Break", "Section C", "Start tear-off"])
  click_each(second, ["Job", "Change the measurements"])
  second.type(part_field(1, "strips"), "3")
  second.click("Save")
  first.click("Open it anyway")
  expect first.texts(css(".tag.open b")) == []
  expect first.is_visible("That no longer applies, so nothing was recorded.")
}

test "a missed board isn't billed to the next homeowner" {
  (first, second) = (open_barn(), open_tab("/"))
  click_each(first, ["Start tear-off", "Stripped", "Repaired", "Add plank"])
  start_next_door(second)
  first.click("Yes, just bill it")
  expect name_and_total(second) == ["Next door", "$0.00"]
}

test "agreeing to replace one job doesn't erase another" {
  (first, second) = (open_barn(), open_tab("/"))
  click_each(first, ["Job", "Start a new job", "Start the job"])
  start_next_door(second)
  click_each(second, ["Add plank", "Replace A1"])
  first.click("Replace it")
  expect name_and_total(second) == ["Next door", "$38.50"]
  first.click("Start the job")
  expect first.is_visible("Replace Next door?")
}

test "a tab that hasn't heard of the foreman's job doesn't replace it unasked" {
  barn = open_barn().stored(:unsent, "job")
  tab = open_tab("/", browser: "phone")
  tab.store(:unsent, "job", barn, is_heard: false)
  click_each(tab, ["Set up my roof", "Start the job"])
  expect name_and_total(tab) == ["The barn", "$0.00"]
}

test "a price that's set while the question is up goes on to the new job" {
  (first, second) = (open_barn(), open_tab("/"))
  click_each(first, ["Job", "Start a new job", "Start the job"])
  show_screen(second, "Repairs")
  enter(second, "Deck plank, $", "41.25")
  first.click("Replace it")
  expect second.value("Deck plank, $") == "41.25"
}

test "an Undo that took nothing back doesn't offer to bill its board again" {
  tab = open_barn()
  click_each(tab, ["Start tear-off", "Stripped", "Repaired", "Add plank", "Yes, just bill it"])
  tab.click("Waterproofed")
  newer = tab.stored(:unsent, "job")
  tab.click("Undo")
  wait(20s)
  tab.store(:unsent, "job", newer, is_heard: false)
  tab.click("Undo")
  expect not tab.is_visible("Put it back")
  expect tab.texts(css(".last-tap p")) == ["9:00 AM A waterproofed"]
  expect name_and_total(tab) == ["The barn", "$38.50"]
}
