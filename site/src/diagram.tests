import test_tabs { css, open_tab, wait }
import ./page_helpers { enter }

with test_tabs

test "the diagram shows each section of the sample at its stage" {
  tab = open_tab("/")
  expect tab.texts(css(".tag")) == [
    "A Stripped 2 rot", "B Open next", "C Shingled", "D Shingled", "E Waterproofed", "F Or this",
    "G", "H", "I Or this",
  ]
  expect tab.count(css(".surface[data-stage=old_roof]")) == 5

  // A is the left half of the front slope of a hip roof that's 48 feet by 28.
  outline = "0.0,28.0 0.0,28.0 14.0,14.0 24.0,14.0 24.0,28.0"
  expect tab.attribute(css(".edge.open"), "points") == outline
  expect tab.attribute(css("[data-stage=stripped] .shade"), "points") == outline
  expect tab.attribute(css(".edge.advised"), "points")
    == "24.0,28.0 24.0,14.0 34.0,14.0 48.0,28.0 48.0,28.0"
}

test "a tap anywhere on a section selects it" {
  tab = open_tab("/")
  tab.click(css(".surface[data-stage=waterproofed]"))
  expect tab.texts(css(".tag[aria-pressed=true] b")) == ["E"]
  expect tab.texts(css(".outlook")) == ["Watertight. About 1 h 10 min to shingle."]
}

test "the tags of narrow sections don't cover each other" {
  tab = open_tab("/")
  tab.resize(each(360, 1280), 800)
  tab.click("Set up my roof")
  tab.type(css("[name=strips]"), "6")
  for _ in 0..2 { tab.click("Add a garage, porch or wing") }
  tab.click("Start the job")
  tab.click("A worker joins")
  enter(tab, "Quit or dusk", "17:00")
  boxes = tab.bounding_boxes(css(".tag"))
  expect boxes.size == 16
  for i, box in boxes { expect not boxes[..i].any(other => other.overlaps(box)) }
}

test "on a phone, a double tap on a section only selects it" {
  tab = open_tab("/")
  tab.resize(390, 800)
  tab.double_click("Section B")
  wait(1s)
  expect tab.texts(css(".last-tap p")) == ["2:06 PM Board A1 replaced"]
  expect tab.bounding_box("Add plank").y < 800.0
}
