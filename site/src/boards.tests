import test_tabs { css, open_tab }

with test_tabs

test "boards are found, replaced and struck out in the selected section" {
  tab = open_tab("/")
  tab.click("Add fascia")
  tab.click("Replace A2")
  tab.double_click("Strike out A3")
  expect tab.texts(css(".boards li")) == [
    "A1 Deck plank replaced 2:06 PM",
    "A2 Deck plank replaced 2:10 PM",
    "A3 Plywood sheet struck out",
    "A4 Fascia board Replace",
  ]
  expect tab.texts(css(".rot")) == ["1 rot"]
}

test "rot that's seen from the attic counts against opening its section" {
  tab = open_tab("/")
  tab.click("Section B")
  tab.click("Add plywood")
  expect tab.texts(css(".boards li")) == ["B1 Plywood sheet rotten"]
  expect tab.texts(css(".outlook")) == ["It fits. Opened now, all is covered again at 4:15 PM."]
  tab.click("Add plywood")
  expect tab.texts(css(".outlook"))
    == ["It doesn't fit. Opened now, all is covered again at 4:24 PM, inside your margin."]
}

test "a board that was missed is either billed or reopens its section" {
  tab = open_tab("/")
  tab.click("Section C")
  for answer in ["Cancel", "Yes, just bill it"] {
    tab.click("Add plank")
    tab.click(answer)
  }

  expect tab.texts(css(".boards li")) == ["C1 Deck plank replaced 2:10 PM"]
  expect tab.texts(css(".tag.open b")) == ["A"]
  tab.click("Add plywood")
  tab.click("No, reopen the section")
  expect tab.texts(css(".tag.open")) == ["A Stripped 2 rot", "C Stripped 1 rot"]
}
