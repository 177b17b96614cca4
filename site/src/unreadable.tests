// What's saved may have been written by another version of the page, and still hold a bill.
import test_tabs { BrowserTab, css, open_tab }
import ./page_helpers { click_each, start_barn }

with test_tabs

const no_roof = `{"job":{"title":"No roof","parts":[]}}`
const report = "The job that was saved here can't be read, so this is the sample."

fn open_unreadable() -> BrowserTab {
  tab = open_tab("/")
  tab.store(:unsent, "job", no_roof)
  tab
}

fn cancel(tab: BrowserTab) { tab.click(css("dialog.confirm button", text: "Cancel")) }

test "a saved job that can't be read is reported" { expect open_unreadable().is_visible(report) }

test "a saved job that can't be read is replaced only after a question" {
  tab = open_unreadable()
  click_each(tab, ["Set up my roof", "Start the job"])
  expect tab.texts(css("dialog.confirm :is(h2, p)"))
    == ["Replace the saved job?", "It can't be read, and will be replaced by this one."]
  cancel(tab)
  expect tab.stored(:unsent, "job") == no_roof
  click_each(tab, ["Start the job", "Replace it"])
  for _ in 0..2 {
    expect tab.texts(css("h1")) == ["Today's roof"]
    expect not tab.is_visible(report)
    tab.reload()
  }
}

test "with nothing saved, there's no question" {
  tab = open_tab("/")
  click_each(tab, ["Set up my roof", "Start the job"])
  expect tab.texts(css("h1, dialog")) == ["Today's roof"]
}

test "a tap in a tab that hasn't heard of an unreadable job doesn't replace it" {
  tab = open_tab("/")
  start_barn(tab)
  tab.store(:unsent, "job", no_roof, is_heard: false)
  tab.click("Add plank")
  expect tab.stored(:unsent, "job") == no_roof
}
