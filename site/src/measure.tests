import test_tabs { BoundingBox, BrowserTab, css }
import ./page_helpers { click_each, panel_says, part_field, select, start_day, tap }

with test_tabs

const add_part = "Add a garage, porch or wing"

fn open_measurements(tab: BrowserTab) { click_each(tab, ["Job", "Change the measurements"]) }

// Where a section is on the drawing, which has the street at the bottom.
fn drawn_at(tab: BrowserTab, index: Size) -> BoundingBox {
  tab.bounding_boxes(css(".diagram .surface"))[index]
}

fn expect_porch_left_of_house(tab: BrowserTab) {
  for (section, index, name) in [("E", Size(4), "Porch 1"), ("F", 5, "Porch 2")] {
    select(tab, section)
    expect tab.texts(css(".panel header")) == ["{section} {name} 150 sq ft"]
    expect panel_says(tab) == "It fits. Opened now, all is covered again at 8:38 AM."
    (porch, house) = (drawn_at(tab, index), drawn_at(tab, 0))
    expect porch.x + porch.width < house.x + 1.0
  }
}

// Edges that meet may be a part of a pixel apart.
fn meet(edge: F64, other: F64) -> Bool { (edge - other).abs() < 1.0 }

test "a porch is drawn at the side that's chosen, and its ridge decides which way it's cut" {
  set_time_limit(120s)
  tab = start_day()
  open_measurements(tab)
  tab.click(add_part)
  for (field, text) in [
    ("name", "Porch"),
    ("shape", "Single slope"),
    ("width", "12"),
    ("depth", "20"),
    ("pitch", "9"),
    ("strips", "2"),
  ] {
    tab.type(part_field(2, field), text)
  }

  tab.type("Where it stands", "At the left of the house")
  expect tab.is_checked(part_field(2, "turned"))
  expect tab.texts(css(".preview figcaption")) == ["6 sections, 1,500 sq ft, or 15 squares"]
  tab.click("Save")
  expect_porch_left_of_house(tab)
  (behind, in_front) = (drawn_at(tab, 4), drawn_at(tab, 5))
  expect meet(behind.x, in_front.x) and meet(behind.y + behind.height, in_front.y)

  open_measurements(tab)
  click_each(tab, [part_field(2, "turned"), "Save"])
  expect_porch_left_of_house(tab)
  (left, right) = (drawn_at(tab, 4), drawn_at(tab, 5))
  expect meet(left.y, right.y) and meet(left.x + left.width, right.x)
}

// For each of three parts, whether it says that it keeps its sections. If so, it can't be cut anew.
fn fixed_parts(tab: BrowserTab) -> List<Bool> {
  [1, 2, 3].map(part => {
    note = tab.texts(css("fieldset[aria-label='Part {part}'] small"))
    is_fixed = note == ["Work has begun, so this part keeps its sections."]
    for field in ["shape", "strips", "turned"] {
      expect tab.is_disabled(part_field(part, field)) == is_fixed
    }

    is_fixed
  })
}

test "a tap on the garage fixes how it and the house are cut, until it's taken back" {
  set_time_limit(120s)
  tab = start_day()
  open_measurements(tab)
  click_each(tab, [add_part, add_part, "Save"])
  tap(tab, "E", "Add plank")
  open_measurements(tab)
  expect [1, 2, 3].map(part => tab.value(part_field(part, "name"))) == ["House", "Garage", "Wing"]
  expect fixed_parts(tab) == [true, true, false]
  click_each(tab, ["Cancel", "Undo"])
  open_measurements(tab)
  expect fixed_parts(tab) == [false, false, false]
}
