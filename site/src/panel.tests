import test_tabs { css, open_tab }
import ./page_helpers {
  advice, barn_at, click_each, panel_says, reopen_after, running_total, take_break,
}

with test_tabs

test "a section is tapped through its stages, one at a time" {
  tab = open_tab("/")
  expect tab.texts(css(".panel header")) == ["A House front 1 266 sq ft"]
  expect tab.is_disabled("Waterproofed") and tab.is_visible("bills 2 more boards")
  for stage in ["Repaired", "Waterproofed", "Shingled"] {
    tab.click(stage)
    expect tab.texts(css(".tag[aria-pressed=true]")) == ["A {stage}"]
  }

  expect panel_says(tab) == "Finished."
  expect tab.count(css(".edge.open")) == 0
}

test "a double tap advances a section only one stage, and Undo takes that back" {
  tab = open_tab("/")
  tab.double_click("Repaired")
  expect tab.texts(css(".last-tap p")) == ["2:10 PM A repaired"]
  tab.click("Undo")
  expect tab.texts(css(".tag.open")) == ["A Stripped 2 rot"]
}

test "a section that fits is opened without a question" {
  tab = open_tab("/")
  tab.click("Section B")
  expect panel_says(tab) == "It fits. Opened now, all is covered again at 4:06 PM."
  tab.click("Start tear-off")
  expect tab.texts(css(".tag.open b")) == ["A", "B"]
}

test "a section that doesn't fit is opened only if the foreman insists" {
  tab = open_tab("/")
  tab.click("Section G")
  tab.click("Start tear-off")
  expect tab.has_text(css("dialog"), "covered again at 4:33 PM, inside your margin.")
  tab.click("Cancel")
  expect tab.texts(css(".tag.open b")) == ["A"]
  tab.click("Start tear-off")
  tab.click("Open it anyway")
  expect tab.texts(css(".tag.open b")) == ["A", "G"]
}

test "late in the day the panel says why a section doesn't fit" {
  afternoon = barn_at(16, 0)
  expect panel_says(afternoon)
    == "It doesn't fit. Opened now, all is covered again at 5:15 PM, after quitting time."
  tab = reopen_after(afternoon, 1h)
  expect advice(tab) == "Don't open any more: Nothing is open. It's quitting time."
  take_break(tab)
  expect panel_says(tab) == "Nobody is on the roof to cover it."
  tab.click("Clear Quit or dusk")
  expect panel_says(tab) == "There's no deadline to check it against."
}

test "a tap that was taken back can be put back, at the time that it was made" {
  tab = open_tab("/")
  tab.click("Undo")
  expect tab.is_visible("Took back: Board A1 replaced")
  expect running_total(tab) == "$254.00"
  tab.click("Put it back")
  expect tab.texts(css(".last-tap p")) == ["2:06 PM Board A1 replaced"]
  expect running_total(tab) == "$292.50"
}

test "a tap isn't put back on top of later ones" {
  tab = open_tab("/")
  click_each(tab, ["Undo", "Replace A1", "Put it back"])
  expect tab.is_visible("The diary has changed since, so tap it again.")
  expect running_total(tab) == "$292.50"
}
