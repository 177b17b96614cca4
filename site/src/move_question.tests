import test_tabs { BrowserTab, css, open_tab, wait }
import ./job { Job }
import ./page_helpers {
  advice, bill_rows, choice, click_each, diary, move_board, open_after, open_job, pace_shown,
  panel_says, read_screen, reopen_after, running_total, select, show_screen, start_day, tap,
}
import ./roof { Part }

with test_tabs

// The page saved this before boards could be moved.
const saved_barn = `{"job":{"title":"The barn","parts":[{"name":"House","shape":"gable",`
  + `"width":40,"depth":24,"pitch":9,"strips":2,"is_turned":false,"side":"right"}],`
  + `"usual":{"strip":2700,"deck":600,"board":1440,"waterproof":1200,"shingle":4800},`
  + `"prices":{"plywood":95.00,"plank":38.50,"fascia":64.00},`
  + `"limits":{"quitting":61200,"margin_minutes":30},`
  + `"crew_plan":{"breaks":[],"departures":[],"next_id":0},"diary":[`
  + `{"at":{"date":"2027-03-01","second":28800},"tap":{"crew":3}},`
  + `{"at":{"date":"2027-03-01","second":28800},"tap":{"section":[0,{"move_to":"tearing_off"}]}},`
  + `{"at":{"date":"2027-03-01","second":28800},"tap":{"section":[1,{"move_to":"tearing_off"}]}},`
  + `{"at":{"date":"2027-03-01","second":34200},"tap":{"section":[0,{"move_to":"stripped"}]}},`
  + `{"at":{"date":"2027-03-01","second":34200},"tap":{"section":[1,{"move_to":"stripped"}]}},`
  + `{"at":{"date":"2027-03-01","second":34200},"tap":{"section":[0,{"mark_rot":"plywood"}]}},`
  + `{"at":{"date":"2027-03-01","second":34200},"tap":{"section":[0,{"mark_rot":"plank"}]}},`
  + `{"at":{"date":"2027-03-01","second":34200},"tap":{"section":[0,{"mark_rot":"fascia"}]}},`
  + `{"at":{"date":"2027-03-01","second":34200},"tap":{"section":[1,{"mark_rot":"plank"}]}}]}}`

// It's 9:30, and A and B have just been stripped. A has a rotten sheet, plank and fascia board, and
// B has a plank.
fn open_saved_barn() -> BrowserTab {
  tab = open_after(30m)
  tab.store(:unsent, "job", saved_barn)
  tab
}

fn rows(tab: BrowserTab, section: Str) -> List<Text> {
  select(tab, section)
  tab.texts(css(".boards li"))
}

fn both_rows(tab: BrowserTab) -> List<Text> { rows(tab, "B") + rows(tab, "A") }

fn minutes_to_cover(tab: BrowserTab) -> List<Text> {
  ["A", "B"].map(section => {
    select(tab, section)
    Text(panel_says(tab).replace("Open to the sky. About ", "").replace(" min to cover.", ""))
  })
}

const after_moving_a2: List<Text> = [
  "B1 Deck plank Replace Move",
  "B2 Deck plank Replace Move",
  "A1 Plywood sheet Replace Move",
  "A2 Deck plank moved to B2",
  "A3 Fascia board Replace Move",
]

test "a rotten board takes the next mark in its new section, and its work goes with it" {
  set_time_limit(120s)
  tab = open_saved_barn()
  expect minutes_to_cover(tab) == ["54", "38"]
  expect advice(tab).starts_with("Open C next: A, B, and C would be covered at 12:17 PM")
  before = diary(tab)
  tap(tab, "A", "Move A2")
  expect tab.texts(css(".choices button"))
    == ["B House front 2", "C House back 1", "D House back 2"]
  tab.click(choice("B"))
  expect tab.texts(css(".panel .letter")) == ["A"]
  expect tab.is_disabled("Strike out A2")
  for _ in 0..2 {
    expect both_rows(tab) == after_moving_a2
    expect tab.texts(css(".tag.open")) == ["A Stripped 2 rot", "B Stripped 2 rot"]
    expect minutes_to_cover(tab) == ["46", "46"]
    expect advice(tab).starts_with("Open C next: A, B, and C would be covered at 12:17 PM")
    expect running_total(tab) == "$0.00"
    expect diary(tab) == [Text("Board A2 moved to section B")] + before
    tab.reload()
  }

  tap(tab, "A", "Add plank")
  expect tab.texts(css(".boards b")) == ["A1", "A2", "A3", "A4"]
}

test "Repaired bills a moved board in its new section, and not in its old one" {
  tab = open_saved_barn()
  move_board(tab, "A2", "B")
  for section in ["A", "B"] { tap(tab, section, "Repaired") }
  expect read_screen(tab, "Repairs", bill_rows) == [
    "A: House front 1 2 $159.00",
    "A1 Plywood sheet Mar 1, 9:30 AM $95.00",
    "A3 Fascia board Mar 1, 9:30 AM $64.00",
    "B: House front 2 2 $77.00",
    "B1 Deck plank Mar 1, 9:30 AM $38.50",
    "B2 Deck plank Mar 1, 9:30 AM $38.50",
  ]
  expect running_total(tab) == "$236.00"
}

test "boards that go to two sections are each billed where they end up, or are still to come" {
  set_time_limit(120s)
  morning = start_day()
  for section in ["A", "B"] { tap(morning, section, "Start tear-off") }
  tab = reopen_after(morning, 90m)
  for section in ["B", "A"] { tap(tab, section, "Stripped") }
  click_each(tab, ["Add plywood", "Add plank", "Add fascia", "Add plywood", "Add plank"])
  move_board(tab, "A3", "B")
  tab.click("Replace A4")
  move_board(tab, "A4", "B")
  move_board(tab, "A5", "C")
  expect rows(tab, "A") == [
    "A1 Plywood sheet Replace Move",
    "A2 Deck plank Replace Move",
    "A3 Fascia board moved to B1",
    "A4 Plywood sheet moved to B2",
    "A5 Deck plank moved to C1",
  ]
  for section in ["A", "B"] { tap(tab, section, "Repaired") }
  expect read_screen(tab, "Repairs", "{bill_rows}, .total, .to-come") == [
    "A: House front 1 2 $133.50",
    "A1 Plywood sheet Mar 2, 9:30 AM $95.00",
    "A2 Deck plank Mar 2, 9:30 AM $38.50",
    "B: House front 2 2 $159.00",
    "B1 Fascia board Mar 2, 9:30 AM $64.00",
    "B2 Plywood sheet Mar 2, 9:30 AM $95.00",
    "Total for 4 boards $292.50",
    "Not billed yet: 1 rotten board still to replace, for $38.50.",
  ]
}

test "a replaced board keeps its time and its timing, and is billed under its new mark" {
  set_time_limit(120s)
  tab = reopen_after(open_saved_barn(), 40m)
  tab.click("Replace A1")
  for is_moved in [false, true] {
    if is_moved {
      tab.click("Move A1")
      expect tab.texts(css(".choices button")) == ["B House front 2"]
      tab.click(choice("B"))
    }

    expect pace_shown(tab, "Replacing boards") == "30.0"
    expect advice(tab).starts_with("Open C next: A, B, and C would be covered at 12:55 PM")
  }

  expect rows(tab, "B")[1] == "B2 Plywood sheet replaced 10:10 AM Move"
  show_screen(tab, "Repairs")
  tab.click("Copy as a message")
  expect tab.copied() == """
    Extra repairs at The barn
    B2 Plywood sheet (B: House front 2): $95.00
    Total: $95.00
    """
  for is_printing in [false, true] {
    tab.set_printing(is_printing)
    expect tab.texts(css(bill_rows))
      == ["B: House front 2 1 $95.00", "B2 Plywood sheet Mar 1, 10:10 AM $95.00"]
  }
}

test "a board can be moved back, and each move is one Undo" {
  set_time_limit(120s)
  tab = open_saved_barn()
  at_first = both_rows(tab)
  move_board(tab, "A2", "B")
  tab.click("Section B")
  move_board(tab, "B2", "A")
  moved_back: List<Text> = [
    "B1 Deck plank Replace Move",
    "B2 Deck plank moved to A4",
    "A1 Plywood sheet Replace Move",
    "A2 Deck plank moved to B2",
    "A3 Fascia board Replace Move",
    "A4 Deck plank Replace Move",
  ]
  expect both_rows(tab) == moved_back
  expect minutes_to_cover(tab) == ["54", "38"]
  tab.click("Undo")
  expect both_rows(tab) == after_moving_a2
  tab.click("Put it back")
  expect both_rows(tab) == moved_back
  click_each(tab, ["Undo", "Undo"])
  expect both_rows(tab) == at_first
}

test "a board that was billed yesterday moves between finished sections" {
  set_time_limit(120s)
  first_day = open_saved_barn()
  for section in ["Section A", "Section B"] {
    click_each(first_day, [section, "Repaired", "Waterproofed", "Shingled"])
  }

  expect running_total(first_day) == "$236.00"
  tab = reopen_after(first_day, 23h)
  move_board(tab, "A1", "B")
  expect read_screen(tab, "Repairs", "tbody tr:has(button)")
    == ["A: House front 1 2 $102.50", "B: House front 2 2 $133.50"]
  expect running_total(tab) == "$236.00"
  expect rows(tab, "B")[1] == "B2 Plywood sheet replaced Mar 1, 9:30 AM Move"
  expect panel_says(tab) == "Finished."
  tab.click("Strike out B2")
  expect running_total(tab) == "$141.00"
}

test "the choice says when rot would reopen a section, and Undo closes it again" {
  tab = open_saved_barn()
  click_each(tab, ["Section B", "Repaired", "Waterproofed", "Section A", "Move A2"])
  expect tab.texts(css(".choices button"))
    == ["B House front 2 Goes back to stripped", "C House back 1", "D House back 2"]
  tab.click(choice("B"))
  expect tab.texts(css(".tag.open")) == ["A Stripped 2 rot", "B Stripped 1 rot"]
  expect running_total(tab) == "$38.50"
  tab.click("Undo")
  expect tab.texts(css(".tag.open")) == ["A Stripped 3 rot"]
}

test "the question says so when a board has nowhere to go" {
  one_slope = Part { name: "Shed", shape: :shed, width: 20, depth: 10 }
  tab = open_job(Job { title: "", parts: [one_slope] })
  click_each(tab, ["Add plank", "Move A1"])
  expect tab.texts(css(".question p, .choices button")) == ["This roof has no other section."]
  click_each(tab, ["Cancel", "Start tear-off", "Open it anyway", "Replace A1", "Move A1"])
  expect tab.texts(css(".question p, .choices button"))
    == ["It has been replaced, and no other section's tear-off has started."]
}

test "Cancel moves nothing, and a board that's struck out has no Move" {
  tab = open_saved_barn()
  click_each(tab, ["Move A2", "Cancel", "Move A2"])
  tab.press("escape")
  expect tab.stored(:unsent, "job") == saved_barn
  tab.click("Strike out A2")
  expect not tab.is_visible("Move A2")
}

test "a double tap on Move only asks, and one on a choice only moves that board" {
  set_time_limit(120s)
  tab = open_saved_barn()
  tab.resize(each(360, 1280), 740)
  before = diary(tab)
  tab.double_click("Move A2")
  wait(1s)
  expect tab.stored(:unsent, "job") == saved_barn
  tab.double_click(css(".choices button", showing: "House front 2"))
  wait(1s)
  expect tab.texts(css(".panel .letter, dialog")) == ["A"]
  expect diary(tab) == [Text("Board A2 moved to section B")] + before
}

test "a move is refused if another tab changed the job while he was choosing" {
  (first, second) = (open_saved_barn(), open_tab("/"))
  first.click("Move A2")
  second.click(each("Strike out A2", "Add plank"))
  first.click(choice("B"))
  expect first.is_visible("That no longer applies, so nothing was recorded.")
  expect rows(first, "B") == ["B1 Deck plank Replace Move"]
}

test "each kind of row can be read on a phone and a laptop" {
  width = each(360, 1280)
  first_day = open_saved_barn()
  first_day.click("Replace A3")
  tab = reopen_after(first_day, 24h)
  tab.resize(width, 740)
  move_board(tab, "A2", "B")
  expect not tab.overflows_horizontally(css("html"))
  for row in 1..=3 {
    selector = ".boards li:nth-child({row})"
    expect not tab.overflows_horizontally(css(selector))
    pieces = tab.bounding_boxes(css("{selector} > *"))
    expect pieces.all(piece => pieces.count(other => other.overlaps(piece)) == 1)
  }
}

test "on a roof of 30 sections the question stays in sight, and the last choice can be reached" {
  (width, height) = each((360, 640), (1280, 800))
  wing = Part { name: "Wing".repeat(12), width: 40, depth: 24, strips: 5 }
  tab = open_job(Job { title: "", parts: [wing, wing, wing] })
  tab.resize(width, height)
  click_each(tab, ["Add plank", "Move A1"])
  wait(1s)
  expect tab.count(css(".choices button")) == 29
  for selector in ["html", "dialog", ".choices"] {
    expect not tab.overflows_horizontally(css(selector))
  }

  tab.scroll_by(css(".choices"), 0.0, 5000.0)
  for target in [css("dialog h2"), choice("AD"), "Cancel"] {
    box = tab.bounding_box(target)
    expect box.x >= 0.0 and box.x + box.width <= F64(width)
    expect box.y >= 0.0 and box.y + box.height <= F64(height)
  }

  tab.click(choice("AD"))
  expect tab.texts(css(".boards li")) == ["A1 Deck plank moved to AD1"]
}
