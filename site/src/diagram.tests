import test_tabs { css, open_tab }

with test_tabs

test "the diagram shows each section of the sample at its stage" {
  tab = open_tab("/")
  expect tab.texts(css(".tag")) == [
    "A Stripped 2 rot", "B Open next", "C Shingled", "D Shingled", "E Waterproofed", "F Also fits",
    "G", "H", "I Also fits",
  ]
  expect tab.count(css(".surface[data-stage=old_roof]")) == 5

  // A is the left half of the front slope of a hip roof that's 48 feet by 28.
  outline = "0.0,28.0 0.0,28.0 14.0,14.0 24.0,14.0 24.0,28.0"
  expect tab.attribute(css(".edge.open"), "points") == outline
  expect tab.attribute(css("[data-stage=stripped] .shade"), "points") == outline
}

test "a tap anywhere on a section selects it" {
  tab = open_tab("/")
  tab.click(css(".surface[data-stage=waterproofed]"))
  expect tab.texts(css(".tag[aria-pressed=true] b")) == ["E"]
}
