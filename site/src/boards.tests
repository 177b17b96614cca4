import test_tabs { BrowserTab, css, open_tab }
import ./page_helpers {
  bill_rows, click_each, panel_says, read_screen, running_total, start_day, strip, tap,
}
import ./section { Lumber }

with test_tabs

test "boards are found, replaced and struck out in the selected section" {
  tab = open_tab("/")
  tab.click("Add fascia")
  tab.click("Replace A2")
  tab.double_click("Strike out A3")
  expect tab.texts(css(".boards li")) == [
    "A1 Deck plank replaced 2:06 PM Move",
    "A2 Deck plank replaced 2:10 PM Move",
    "A3 Plywood sheet struck out",
    "A4 Fascia board Replace Move",
  ]
  expect tab.texts(css(".rot")) == ["1 rot"]
}

test "rot that's seen from the attic counts against opening its section" {
  tab = open_tab("/")
  tab.click("Section B")
  tab.click("Add plywood")
  expect tab.texts(css(".boards li")) == ["B1 Plywood sheet rotten Move"]
  expect panel_says(tab) == "It fits. Opened now, all is covered again at 4:15 PM."
  tab.click("Add plywood")
  expect panel_says(tab)
    == "It doesn't fit. Opened now, all is covered again at 4:24 PM, inside your margin."
}

test "a board that was missed is either billed or reopens its section" {
  tab = open_tab("/")
  tab.click("Section C")
  for answer in ["Cancel", "Yes, just bill it"] {
    tab.click("Add plank")
    tab.click(answer)
  }

  expect tab.texts(css(".boards li")) == ["C1 Deck plank replaced 2:10 PM Move"]
  expect tab.texts(css(".tag.open b")) == ["A"]
  tab.click("Add plywood")
  tab.click("No, reopen the section")
  expect tab.texts(css(".tag.open")) == ["A Stripped 2 rot", "C Stripped 1 rot"]
}

// The bill's headings and boards, without their times and prices.
fn billed(tab: BrowserTab) -> List<Text> {
  read_screen(tab, "Repairs", bill_rows).map(row => row.cut(':').0.cut_text(" Mar ").0)
}

test "each board is billed as it was named and tapped" {
  tab = start_day()
  strip(tab, "A", 45m)
  click_each(tab, ["Add plywood", "Add fascia", "Replace A2"])
  expect running_total(tab) == "$64.00"
  tab.click("Repaired")
  expect running_total(tab) == "$159.00"
  click_each(tab, ["Add fascia", "Yes, just bill it"])
  expect running_total(tab) == "$223.00"
  click_each(tab, ["Add plywood", "No, reopen the section", "Repaired"])
  expect running_total(tab) == "$318.00"
  expect billed(tab)
    == ["A", "A1 Plywood sheet", "A2 Fascia board", "A3 Fascia board", "A4 Plywood sheet"]
}

test "Replace and Strike out change the board that they name, and no other" {
  set_time_limit(120s)
  tab = start_day()
  for section in ["A", "C"] {
    strip(tab, section, 45m)
    click_each(tab, ["Add plank", "Add plank", "Add plywood", "Add plank", "Add plank"])
    click_each(tab, ["Strike out {section}1", "Replace {section}3"])
  }

  before = tab.texts(css(".boards li"))
  for (button, numbers, outcome) in [
    ("Replace", [2, 4, 5], "replaced 9:30 AM Move"),
    ("Strike out", [2, 3, 4, 5], "struck out"),
  ] {
    for number in numbers {
      tap(tab, "C", "{button} C{number}")
      var rows = copy before
      lumber = if number == 3 { "Plywood sheet" } else { "Deck plank" }
      rows[number - 1] = "C{number} {lumber} {outcome}"
      expect tab.texts(css(".boards li")) == rows
      charged =
        rows.filter(it => it.contains(" replaced ")).map(it => Text(it.cut_text(" replaced ").0))
      expect billed(tab).filter(it => it.size > 1) == [Text("A3 Plywood sheet")] + charged
      tab.click("Undo")
    }
  }
}

test "a board is billed as the lumber that was tapped, whenever it's found" {
  set_time_limit(120s)
  (lumber, six_cost) =
    each([(Lumber.plywood, "$570.00"), (:plank, "$231.00"), (:fascia, "$384.00")])
  add = "Add {lumber.name}"
  tab = start_day()
  click_each(tab, ["Section C", add, "Start tear-off", add, "Stripped", add, "Repaired"])
  click_each(tab, [add, "Yes, just bill it", "Waterproofed"])
  click_each(tab, [add, "No, reopen the section", "Repaired", "Waterproofed", "Shingled"])
  click_each(tab, [add, "Yes, just bill it"])
  expect billed(tab) == [Text("C")] + [1, 2, 3, 4, 5, 6].map(number => "C{number} {lumber.label}")
  expect running_total(tab) == six_cost
}
