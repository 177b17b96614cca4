import test_tabs { BrowserTab, css, open_tab, wait }
import ./page_helpers {
  advice, click_each, cover, enter, open_at_eight, open_barn, pace_shown, part_field, reopen_after,
  set_rain, start_barn, start_day, strip,
}

with test_tabs

test "the sample's paces are those worked out by hand from its diary" {
  tab = open_tab("/")
  tab.click("Pace and diary")

  // Stripping took 502 worker-minutes for 10.17 squares, and so on. Waterproofing took 132 for
  // 7.51, which is fast, so two squares at the usual 20 are counted with it.
  expect tab.texts(css("tbody tr")) == [
    "Stripping 49.4 min 10% longer 10.2 squares",
    "Checking the deck 12.0 min 20% longer 2.7 squares",
    "Replacing boards 27.2 min 13% longer 3 boards",
    "Waterproofing 18.1 min 10% less 7.5 squares",
    "Shingling 95.5 min 19% longer 5.3 squares",
  ]
  expect tab.texts(css(".diary li"))[..4] == [
    "Mar 1, 2027",
    "2:06 PM Board A1 replaced",
    "1:58 PM Rotten plywood sheet in A",
    "1:57 PM Rotten deck plank in A",
  ]
}

test "the screen says how steps count when several sections are open" {
  tab = open_tab("/")
  tab.click("Pace and diary")
  expect tab.screen().contains("while another section was open never make the pace faster")
}

test "the usual pace sets the first estimate of the day" {
  tab = open_barn()
  tab.click("Pace and diary")
  for minutes in ["60", "0", ""] { enter(tab, "Usual minutes for Stripping", minutes) }
  expect tab.texts(css("tbody tr"))[0] == "Stripping 60.0 min Not yet"
  tab.click("Roof")
  expect tab.texts(css(".stretch")) == ["A, if opened"]
  expect advice(tab).ends_with("There's time for 7 more rotten boards.")
}

test "the pace is the day's average, so earlier steps water down a slow one" {
  set_time_limit(120s)
  tab = start_day()
  for section in ["A", "B"] { cover(tab, section) }
  cover(tab, "C", tear_off: 90m)
  expect tab.texts(css(".last-tap p")) == ["12:30 PM C waterproofed"]
  expect pace_shown(tab, "Stripping") == "60.0"
  set_rain(tab, "14:30")
  expect advice(tab).starts_with("Open D next: D would be covered at 2:00 PM")
}

test "catching up on taps finishes the roof, and teaches nothing" {
  tab = open_barn()
  for section in ["A", "B", "C", "D"] {
    tab.click("Section {section}")
    click_each(tab, ["Start tear-off", "Stripped", "Repaired", "Waterproofed"])
  }

  tab.click("Shingled")
  expect advice(tab)
    == "The whole roof is watertight: Let it rain. All that's left is to shingle A, B, and C."
  tab.click("Pace and diary")
  expect tab.has_text(css(".alert"), "Left out: 13 steps")
  expect tab.count(css("tbody tr"), showing: "Not yet") == 5
}

test "boards that went in during the tear-off don't make the others look fast" {
  tab = open_at_eight()
  start_barn(tab)
  tab.click("Start tear-off")
  for _ in 0..4 { tab.click("Add plank") }

  // At the usual pace, three take 8 minutes for a board, 45 to strip A and 10 to check its deck.
  wait(16m)
  click_each(tab, ["Replace A1", "Replace A2"])
  wait(45m)
  tab.click("Stripped")
  wait(26m)
  tab.click("Repaired")
  tab.click("Pace and diary")
  expect tab.texts(css("tbody tr"))[2] == "Replacing boards 24.0 min 2 boards"
}

// In a narrower window each row is a card, with headings of its own.
test "the heading Today is over its figures, with or without their badges" {
  tab = open_tab("/")
  if each(false, true) { start_barn(tab) }
  tab.click("Pace and diary")
  for width in [800, 900, 1280] {
    tab.resize(width, 800)
    heading = tab.bounding_box(css("thead th > *", text: "Today"))
    figures = tab.bounding_boxes(css(".today b"))
    expect figures.size == 5
    expect figures.all(it => (it.x + it.width - heading.x - heading.width).abs() < 1.0)
  }
}

fn expect_usual_in_view(tab: BrowserTab, width: Int) {
  tab.resize(width, 800)
  card = tab.bounding_box(css(".box:has(table)"))
  usual = tab.bounding_boxes(css("tbody input"))
  expect usual.size == 5
  for field in usual {
    expect card.x < field.x and field.x + field.width < card.x + card.width
  }

  expect not tab.overflows_horizontally(css("html, .box:has(table), .box :has(table)"))
}

test "the usual paces are inside the card, and nothing scrolls sideways" {
  is_barn = each(false, true)
  tab = if is_barn { start_day() } else { open_tab("/") }
  if is_barn { strip(tab, "A", 60m) }
  tab.click("Pace and diary")
  for width in [360, 880, 896, 900, 932, 960, 1000, 1280] { expect_usual_in_view(tab, width) }
}

// The widest figures come from a huge roof, or from a long day against a very quick usual pace.
test "the usual paces are in view at any width, however wide the other figures are" {
  set_time_limit(120s)
  (feet, usual) = each(("24", "45"), ("1", "1"), ("500", "1000"), ("500", "1"))
  morning = open_at_eight()
  morning.click("Set up my roof")
  for field in ["width", "depth"] { morning.type(part_field(1, field), feet) }
  morning.click("Start the job")
  for _ in 0..30 { morning.click("A worker joins") }
  click_each(morning, ["Start tear-off", "Open it anyway"])
  tab = reopen_after(morning, 12h)
  click_each(tab, ["Stripped", "Pace and diary"])
  enter(tab, "Usual minutes for Stripping", usual)
  for width in 360..=1320 by 8 { expect_usual_in_view(tab, width) }
}
