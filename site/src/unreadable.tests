// What's saved may have been written by another version of the page, and still hold a bill.
import test_tabs { BrowserTab, css, open_tab }
import ./page_helpers { add_lunch, click_each, enter, open_barn, show_screen, start_barn }

with test_tabs

const no_roof = `{"job":{"title":"No roof","parts":[]}}`
const report = "The job that was saved here can't be read, so this is the sample."

fn open_unreadable() -> BrowserTab {
  tab = open_tab("/")
  tab.store(:unsent, "job", no_roof)
  tab
}

fn cancel(tab: BrowserTab) { tab.click(css("dialog.confirm button", text: "Cancel")) }

test "a saved job that can't be read is reported" { expect open_unreadable().is_visible(report) }

test "a saved job that can't be read is replaced only after a question" {
  tab = open_unreadable()
  click_each(tab, ["Set up my roof", "Start the job"])
  expect tab.texts(css("dialog.confirm :is(h2, p)"))
    == ["Replace the saved job?", "It can't be read, and will be replaced by this one."]
  cancel(tab)
  expect tab.stored(:unsent, "job") == no_roof
  click_each(tab, ["Start the job", "Replace it"])
  for _ in 0..2 {
    expect tab.texts(css("h1")) == ["Today's roof"]
    expect not tab.is_visible(report)
    tab.reload()
  }
}

test "a job that he has agreed to takes taps, even while the device is too full to save it" {
  tab = open_unreadable()
  tab.set_storage_full(true)
  click_each(tab, ["Set up my roof", "Start the job", "Replace it", "Add plank", "Add plank"])
  expect tab.texts(css("h1, .tag .rot")) == ["Today's roof", "2 rot"]
}

test "with nothing saved, there's no question" {
  tab = open_tab("/")
  click_each(tab, ["Set up my roof", "Start the job"])
  expect tab.texts(css("h1, dialog")) == ["Today's roof"]
}

test "a tap in a tab that hasn't heard of an unreadable job doesn't replace it" {
  tab = open_barn()
  tab.store(:unsent, "job", no_roof, is_heard: false)
  tab.click("Add plank")
  expect tab.stored(:unsent, "job") == no_roof
}

type Attempt =
  | new_job
  | agreed_new_job
  | tap
  | undo
  | remeasure
  | deadline
  | price
  | usual_pace
  | plan

// Each brings up its form or question first, and the last step is what would save.
test "nothing that's done to a job replaces text that has since become unreadable" {
  attempt = each(Attempt.all)
  tab = open_tab("/")
  if attempt != :new_job { start_barn(tab) }
  match attempt {
    :new_job => tab.click("Set up my roof")
    :agreed_new_job => click_each(tab, ["Job", "Start a new job", "Start the job"])
    :remeasure => click_each(tab, ["Job", "Change the measurements"])
    :price => show_screen(tab, "Repairs")
    :usual_pace => show_screen(tab, "Pace")
    :tap | :undo | :deadline | :plan => {}
  }

  tab.store(:unsent, "job", no_roof, is_heard: false)
  match attempt {
    :new_job => tab.click("Start the job")
    :agreed_new_job => tab.click("Replace it")
    :tap => tab.click("A worker joins")
    :undo => tab.click("Undo")
    :remeasure => tab.click("Save")
    :deadline => tab.type("Safety margin", "45 min")
    :price => enter(tab, "Deck plank, $", "41.25")
    :usual_pace => enter(tab, "Usual minutes for Shingling", "70")
    :plan => add_lunch(tab)
  }

  expect tab.stored(:unsent, "job") == no_roof
  expect tab.is_visible(report) and tab.texts(css("h1")) == ["14 Alder Lane"]
}
