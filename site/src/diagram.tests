import test_tabs { BoundingBox, BrowserTab, css, open_tab, wait }
import ./helpers { at }
import ./job { Entry, Job }
import ./page_helpers {
  click_each, enter, open_job, panel_says, part_field, show_screen, start_barn, tap,
}
import ./roof { Part }
import ./taps { Change }

with test_tabs

test "the diagram shows each section of the sample at its stage" {
  tab = open_tab("/")
  expect tab.texts(css(".tag")) == [
    "A Stripped 2 rot", "B Open next", "C Shingled", "D Shingled", "E Waterproofed", "F Or this",
    "G", "H", "I Or this",
  ]
  expect tab.count(css(".surface[data-stage=old_roof]")) == 5

  // A is the left half of the front slope of a hip roof that's 48 feet by 28.
  outline = "0.0,28.0 0.0,28.0 14.0,14.0 24.0,14.0 24.0,28.0"
  expect tab.attribute(css(".edge.open"), "points") == outline
  expect tab.attribute(css("[data-stage=stripped] .shade"), "points") == outline
  expect tab.attribute(css(".edge.advised"), "points")
    == "24.0,28.0 24.0,14.0 34.0,14.0 48.0,28.0 48.0,28.0"
}

test "a tap anywhere on a section selects it" {
  tab = open_tab("/")
  tab.click(css(".surface[data-stage=waterproofed]"))
  expect tab.texts(css(".tag[aria-pressed=true] b")) == ["E"]
  expect panel_says(tab) == "Watertight. About 1 h 10 min to shingle."
}

fn expect_apart(tab: BrowserTab, labels: Str) {
  boxes = tab.bounding_boxes(css(labels))
  for i, box in boxes { expect not boxes[..i].any(other => other.overlaps(box)) }
}

// A click fails if anything is over the middle of its target.
fn expect_each_selects_its_section(tab: BrowserTab, count: Size) {
  expect tab.texts(css(".tag b")).size == count
  for index in 0..count {
    tab.click(css(".tag b", text: letter(index)))
    expect tab.texts(css(".panel .letter")) == [letter(index)]

    // The next tag may be on the same spot of the screen.
    wait(1500ms)
  }
}

test "every section of a small garage that's cut in six has a letter to read and tap" {
  set_time_limit(120s)
  tab = open_tab("/")
  tab.resize(each(360, 390, 1280), 800)
  start_barn(tab)
  click_each(tab, ["Job", "Change the measurements", "Add a garage, porch or wing"])
  for (field, text) in [("width", "12"), ("depth", "8"), ("strips", "6")] {
    tab.type(part_field(2, field), text)
  }

  expect_apart(tab, ".preview b")
  tab.click("Save")
  click_each(tab, ["Section F", "Add plank"])
  expect_apart(tab, ".tag")
  expect_each_selects_its_section(tab, 16)
  expect tab.texts(css(".drawing .tag b")) == ["A", "B", "C", "D"]
  expect tab.texts(css(".below .where"))[5..7] == ["Garage right 6", "Garage left 1"]
  expect not tab.overflows_horizontally(css("html"))
}

fn is_within(inner: BoundingBox, outer: BoundingBox) -> Bool {
  outer.x <= inner.x
    and inner.x + inner.width <= outer.x + outer.width
    and outer.y <= inner.y
    and inner.y + inner.height <= outer.y + outer.height
}

// Each count is on the page, and inside its own tag, and touches no other tag or count.
fn expect_counts_clear(tab: BrowserTab) {
  (tags, page) = (tab.bounding_boxes(css(".tag")), tab.bounding_box(css("html")))
  owners = tab.bounding_boxes(css(".tag:has(.rot)"))
  for i, count in tab.bounding_boxes(css(".tag .rot")) {
    expect tags.filter(tag => tag.overlaps(count)) == [owners[i]]
    expect is_within(count, owners[i]) and is_within(count, page)
  }

  expect_apart(tab, ".tag .rot")
}

test "every count of rot can be read on a hip that's cut in six" {
  set_time_limit(120s)
  tab = open_tab("/")
  tab.resize(each(390, 360, 1280), 800)
  tab.click("Set up my roof")
  tab.type(part_field(1, "shape"), "Hip")
  tab.type(part_field(1, "strips"), "6")
  click_each(tab, ["Add a garage, porch or wing", "Start the job"])
  for _ in 0..2 { tap(tab, "B", "Add plank") }
  expect tab.texts(css(".tag:has(.rot)")) == ["B 2 rot"]
  expect_apart(tab, ".tag")
  expect_counts_clear(tab)
  expect_each_selects_its_section(tab, 16)

  for index in 0..16 { tap(tab, letter(index), "Add plank") }
  expect tab.texts(css(".tag")).sorted()
    == List.filled_by(16, i => "{letter(i)} {if i == 1 { 3 } else { 1 }} rot")
  expect_apart(tab, ".tag")
  expect_counts_clear(tab)
  expect_each_selects_its_section(tab, 16)
}

type Parts = List<Part> where 1 <= it.size <= 3
type Width = Int where 320 <= it <= 1400

// Every `nth` section is open, with one board billed and some rotten, which makes its tag bigger.
type Nth = Int where 1 <= it <= 4
type Rotten = Int where 1 <= it <= 12

test "on any roof and in any window, no letter or count is covered, and no letter shrunk" (
  parts: Parts,
  width: Width,
  nth: Nth,
  rotten: Rotten,
) {
  set_time_limit(120s)
  count = roof.lay_out(parts).facets.size
  var changes: List<Change> = [:move_to(:tearing_off), :add_replaced_board(:plank)]
  changes.grow_by(rotten, :mark_rot(:plank))
  var job = Job { title: "Any roof", parts: parts.map(part => Part { ..part, name: "Roof" }) }
  for index in 0..count by nth {
    job.diary.extend(changes.map(change => Entry { at: at(8, 0), tap: :section(index, change) }))
  }

  tab = open_job(job)
  tab.resize(width, 800)
  expect_apart(tab, ".tag")
  expect_counts_clear(tab)
  expect tab.bounding_boxes(css(".tag b")).all(box => box.height >= 15.5)
  expect_each_selects_its_section(tab, count)

  show_screen(tab, "Repairs")
  expect tab.texts(css(".map b")).size == count.ceil_div(nth)
  expect_apart(tab, ".map b")
}

test "tags go back on the drawing when there's room again" {
  tab = open_job(Job { title: "Long", parts: [Part { name: "Shed", width: 60, depth: 8 }] })
  for (width, below) in [(1280, 0), (360, 2), (1280, 0)] {
    tab.resize(width, 800)
    expect tab.texts(css(".below .tag")).size == below
    expect tab.texts(css(".tag")).size == 2
  }
}

test "the sample's tags all have room on the drawing" {
  tab = open_tab("/")
  tab.resize(each(340, 390, 900, 1280), 800)
  expect tab.texts(css(".drawing .tag")).size == 9
}

test "the tags of narrow sections don't cover each other" {
  tab = open_tab("/")
  tab.resize(each(360, 1280), 800)
  tab.click("Set up my roof")
  tab.type(css("[name=strips]"), "6")
  for _ in 0..2 { tab.click("Add a garage, porch or wing") }
  tab.click("Start the job")
  tab.click("A worker joins")
  enter(tab, "Quit or dusk", "17:00")
  expect tab.texts(css(".drawing .tag")).size == 16
  expect_apart(tab, ".tag")
}

test "on a phone, a double tap on a section only selects it" {
  tab = open_tab("/")
  tab.resize(390, 800)
  tab.double_click("Section B")
  wait(1s)
  expect tab.texts(css(".last-tap p")) == ["2:06 PM Board A1 replaced"]
  expect tab.bounding_box("Add plank").y < 800.0
}
