import test_tabs { BrowserTab, css, open_tab }

with test_tabs

// The minutes from now at which something starts and ends, read off a track of `span` minutes.
fn drawn(tab: BrowserTab, selector: Str, span: F64) -> (F64, F64) {
  track = tab.bounding_box(css(".track"))
  box = tab.bounding_box(css(".track {selector}"))
  minutes_per_pixel = span / track.width
  start = (box.x - track.x) * minutes_per_pixel
  (start.round(), (start + box.width * minutes_per_pixel).round())
}

test "the timeline draws the open work, its rot and the next section to scale" {
  tab = open_tab("/")
  expect tab.texts(css(".stretch")) == ["A", "rot", "B, if opened"]
  expect tab.texts(css(".ends")) == ["Now 2:10 PM 4:45 PM"]

  // The track runs 4% past the rain, which is 155 minutes off.
  span = 155.0 * 1.04
  expect drawn(tab, "[data-kind=open]", span) == (0.0, 27.0)
  expect drawn(tab, "[data-kind=rot]", span) == (27.0, 45.0)
  expect drawn(tab, "[data-kind=fits]", span) == (45.0, 115.0)
  expect drawn(tab, ".margin", span) == (125.0, 155.0)
}

test "selecting a section that doesn't fit shows it running into the margin" {
  tab = open_tab("/")
  tab.set_reduced_motion(true)
  tab.click("Section H")
  expect tab.texts(css("[data-kind=overruns]")) == ["H, if opened"]
  expect drawn(tab, "[data-kind=overruns]", 155.0 * 1.04) == (45.0, 143.0)
}
