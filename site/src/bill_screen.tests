import test_tabs { BrowserTab, css, open_tab }
import ./helpers { at }
import ./job { Entry, Job }
import ./page_helpers {
  bill_rows, click_each, enter, open_barn, open_job, running_total, show_screen,
}
import ./roof { Part }
import ./taps { Tap }

with test_tabs

fn total_shown(tab: BrowserTab) -> Text { tab.texts(css(".total")).join("") }

test "the bill lists each replaced board under its section" {
  tab = open_tab("/")
  show_screen(tab, "Repairs")
  expect tab.texts(css(bill_rows)) == [
    "A: House front 1 1 $38.50",
    "A1 Deck plank Mar 1, 2:06 PM $38.50",
    "D: House back 2 2 $190.00",
    "D1 Plywood sheet Mar 1, 9:36 AM $95.00",
    "D2 Plywood sheet Mar 1, 9:36 AM $95.00",
    "E: House left 1 $64.00",
    "E1 Fascia board Mar 1, 10:33 AM $64.00",
  ]
  expect total_shown(tab) == "Total for 4 boards $292.50"
  expect tab.texts(css(".to-come"))
    == ["Not billed yet: 2 rotten boards still to replace, for $133.50."]
  expect tab.texts(css(".map b")) == ["A ×1", "D ×2", "E ×1"]
}

test "a board is billed once, however it's tapped, undone and tapped again" {
  tab = open_tab("/")
  tab.double_click("Replace A2")
  expect running_total(tab) == "$331.00"
  click_each(tab, ["Repaired", "Undo", "Repaired", "Waterproofed"])
  expect running_total(tab) == "$426.00"
  tab.click("Strike out A1")
  show_screen(tab, "Repairs")
  expect total_shown(tab) == "Total for 5 boards $387.50"
  expect tab.count(css(".to-come")) == 0
}

test "a new price changes the bill, and a senseless one doesn't" {
  tab = open_tab("/")
  show_screen(tab, "Repairs")
  for price in ["100.25", "-5", "", "lots"] {
    enter(tab, "Plywood sheet, $", price)
    expect total_shown(tab) == "Total for 4 boards $303.00"
  }
}

test "the bill can be copied into a message" {
  tab = open_tab("/")
  show_screen(tab, "Repairs")
  tab.click("Copy as a message")
  expect tab.copied() == """
    Extra repairs at 14 Alder Lane
    A1 Deck plank (A: House front 1): $38.50
    D1 Plywood sheet (D: House back 2): $95.00
    D2 Plywood sheet (D: House back 2): $95.00
    E1 Fascia board (E: House left): $64.00
    Total: $292.50
    """
}

test "a new job has nothing to bill" {
  tab = open_barn()
  show_screen(tab, "Repairs")
  expect tab.is_visible("No boards have been replaced.")
  expect total_shown(tab) == "Total for 0 boards $0.00"
  tab.set_printing(true)
  expect tab.is_visible("No boards have been replaced.")
}

test "the printed page is the bill, without the controls or a toast" {
  tab = open_tab("/")
  show_screen(tab, "Repairs")
  tab.click("Copy as a message")
  on_screen = tab.texts(css(".paper"))
  extras = [css(".top-bar"), css(".sample-bar"), "Print the bill", "Plywood sheet, $", "Copied."]
  expect extras.all(extra => tab.is_visible(extra))
  tab.set_printing(true)
  expect extras.filter(extra => tab.is_visible(extra)) == []
  expect tab.texts(css(".paper")) == on_screen
}

// Opens a job that has had this many planks replaced in each of its two sections.
fn open_long_bill(planks: Int) -> BrowserTab {
  var taps = List<Tap>()
  for index in [Size(0), 1] {
    taps.push(:section(index, :move_to(:tearing_off)))
    taps.extend(List.filled(planks, Tap.section(index, :add_replaced_board(:plank))))
  }

  diary = taps.map(tap => Entry { at: at(8, 0), tap })
  job = Job { title: "The mill", parts: [Part { name: "Mill", width: 60, depth: 40 }], diary }
  tab = open_job(job)
  show_screen(tab, "Repairs")
  tab
}

fn marks_shown(tab: BrowserTab) -> List<Text> {
  tab.texts(css("tbody tr:has(.when)")).map(row => Text(row.cut(' ').0))
}

fn marks_for(planks: Int) -> List<Text> {
  ["A", "B"].flat_map(section => List.filled_by(planks, i => "{section}{i + 1}"))
}

test "a long bill is printed whole" {
  tab = open_long_bill(75)
  tab.set_printing(true)
  expect total_shown(tab) == "Total for 150 boards $5,775.00"
  expect marks_shown(tab) == marks_for(75)
}

type Planks = Int where 1 <= it <= 90
type Reading = fold_first | fold_last | scroll_down | narrow_window
type Readings = List<Reading> where it.size <= 5

// Only the rows that are in view are drawn, so there may be no heading to fold.
fn fold(tab: BrowserTab, sections: [Str]) {
  headings = sections.map(section => css("tbody button", showing: "{section}: Mill"))
  tab.click(headings.first_where(heading => tab.is_visible(heading)) else return)
}

test "however the bill has been read, each board is printed once" (
  planks: Planks,
  reading: Readings,
) {
  set_time_limit(120s)
  tab = open_long_bill(planks)
  for step in reading {
    match step {
      :fold_first => fold(tab, ["A", "B"])
      :fold_last => fold(tab, ["B", "A"])
      :scroll_down => tab.scroll_by(css(".total"), 0.0, 600.0)
      :narrow_window => tab.resize(360, 640)
    }
  }

  tab.set_printing(true)
  expect marks_shown(tab) == marks_for(planks)
}

test "a section that's folded is printed in full, and stays folded on the screen" {
  tab = open_tab("/")
  show_screen(tab, "Repairs")
  tab.click(css("tbody button", showing: "D: House back 2"))
  folded: List<Text> = [
    "A: House front 1 1 $38.50",
    "A1 Deck plank Mar 1, 2:06 PM $38.50",
    "D: House back 2 2 $190.00",
    "E: House left 1 $64.00",
    "E1 Fascia board Mar 1, 10:33 AM $64.00",
  ]
  expect tab.texts(css(bill_rows)) == folded
  tab.set_printing(true)
  expect tab.texts(css(bill_rows)) == [
    "A: House front 1 1 $38.50",
    "A1 Deck plank Mar 1, 2:06 PM $38.50",
    "D: House back 2 2 $190.00",
    "D1 Plywood sheet Mar 1, 9:36 AM $95.00",
    "D2 Plywood sheet Mar 1, 9:36 AM $95.00",
    "E: House left 1 $64.00",
    "E1 Fascia board Mar 1, 10:33 AM $64.00",
  ]
  expect total_shown(tab) == "Total for 4 boards $292.50"
  tab.set_printing(false)
  expect tab.texts(css(bill_rows)) == folded
}
