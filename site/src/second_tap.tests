// A second tap, on whatever has slid under the finger since the first.
import json { Json }
import test_tabs { BrowserTab, css, wait }
import time
import ./day { Stamp }
import ./helpers { at }
import ./job { Entry, Job }
import ./page_helpers { add_departure, click_each, listed, open_job, part_field, running_total }
import ./roof { Part, letter }
import ./stage { Stage }
import ./taps { Change }

with test_tabs

type Hand = finger | mouse

// It's in pixels from the window's top left corner.
type Place { x: F64, y: F64 }

fn middle_of(tab: BrowserTab, target: Str) -> Place {
  box = tab.bounding_box(target)
  Place { x: box.x + box.width / 2.0, y: box.y + box.height / 2.0 }
}

fn tap_at(tab: BrowserTab, place: Place, hand: Hand = :finger) {
  top = if tab.count(css("dialog")) > 0 { css("dialog") } else { css("html") }
  corner = tab.bounding_box(top)
  (x, y) = (place.x - corner.x, place.y - corner.y)
  if hand == :finger {
    tab.finger_down(top, x, y)
    tab.finger_up()
  } else {
    tab.point_at(top, x, y)
    tab.pointer_down()
    tab.pointer_up()
  }
}

// A test begins at 9:00 AM on this day.
fn today_at(hours: Int, minutes: Int) -> Stamp {
  Stamp { ..at(hours, minutes), date: time.Date { year: 2027, month: 3, day: 1 } }
}

// A was started at 8:00 and Stripped at 8:45, and has two rotten planks.
fn barn_with_rot() -> Job {
  var job = Job {
    title: "The barn",
    parts: [Part { name: "House", width: 40, depth: 24, pitch: 9, strips: 2 }],
    diary: [
      Entry { at: today_at(8, 0), tap: :crew(3) },
      Entry { at: today_at(8, 0), tap: :section(0, :move_to(:tearing_off)) },
    ],
  }

  job.limits.quitting = at(17, 0).second
  for change in [Change.move_to(:stripped), :mark_rot(:plank), :mark_rot(:plank)] {
    job.diary.push(Entry { at: today_at(8, 45), tap: :section(0, change) })
  }

  job
}

fn saved(tab: BrowserTab) -> Text? { tab.stored(:unsent, "job") }

test "a second tap where a section was only leaves it selected" {
  window = each((390, 800), (360, 640))
  tab = open_job(barn_with_rot(), window, is_touch: true)
  before = saved(tab)
  place = middle_of(tab, "Section A")
  tap_at(tab, place)
  wait(each(150ms, 600ms, 1400ms))
  tap_at(tab, place)
  expect tab.texts(css(".panel .letter, .step.primary")) == ["A", "Repaired bills 2 more boards"]
  expect running_total(tab) == "$0.00"
  expect saved(tab) == before
  wait(2s)
  tab.tap("Repaired")
  expect running_total(tab) == "$77.00"
}

test "two taps on Plank, just after one on a section, mark two boards" {
  window = each((390, 800), (360, 640))
  tab = open_job(barn_with_rot(), window, is_touch: true)
  tap_at(tab, middle_of(tab, "Section A"))
  wait(700ms)
  plank = middle_of(tab, "Add plank")
  for _ in 0..2 { tap_at(tab, Place { ..plank, x: plank.x + 20.0 }) }
  expect tab.texts(css(".tag .rot")) == ["4 rot"]
}

const four_parts: List<Part> = [
  Part { name: "House", width: 40, depth: 28, strips: 2 },
  Part { name: "Garage", width: 20, depth: 22, is_turned: true },
  Part { name: "Porch", width: 18, depth: 9, pitch: 3, is_turned: true },
  Part { name: "Wing", width: 24, depth: 16, pitch: 8, is_turned: true },
]

// Brings up the form with those parts, either for the saved job or for a first one.
fn open_form(is_new: Bool, width: Int, height: Int, hand: Hand) -> BrowserTab {
  job = Job { title: "Four parts", parts: four_parts }
  tab = open_job(job, (width, height), is_touch: hand == :finger)
  if not is_new {
    click_each(tab, ["Job", "Change the measurements"])
    return tab
  }

  tab.store(:unsent, "job", none)
  tab.click("Set up my roof")
  for i, part in four_parts[1..] {
    tab.click("Add a garage, porch or wing")
    tab.type(part_field(i + 2, "name"), part.name)
    for (field, number) in [
      ("width", Int(part.width)),
      ("depth", part.depth),
      ("pitch", part.pitch),
    ] {
      tab.type(part_field(i + 2, field), "{number}")
    }
  }

  tab
}

// Scrolls the form until the target is this far above the bottom of the view.
fn scroll_form(tab: BrowserTab, target: Str, above_bottom: F64) {
  (form, box) = (tab.bounding_box(css("dialog")), tab.bounding_box(target))
  tab.scroll_by(css("dialog"), 0.0, box.y + box.height + above_bottom - form.y - form.height)
  wait(300ms)
}

data Stored { job: Job }
Stored is Json

fn saved_parts(tab: BrowserTab) -> List<Part> {
  json.decode<Stored>(saved(tab) else panic("a job is saved")).job.parts
}

test "a second tap on a part's Remove doesn't take the next part" {
  set_time_limit(120s)
  (width, height, hand) = each((390, 800, Hand.finger), (360, 640, :finger), (1280, 900, :mouse))
  is_new = each(false, true)
  (delay, goes_on) = each((150ms, false), (600ms, false), (600ms, true))
  tab = open_form(is_new, width, height, hand)
  scroll_form(tab, "Remove part 2", if hand == :mouse { 8.0 } else { 200.0 })
  place = middle_of(tab, "Remove part 2")
  tap_at(tab, place, hand)
  wait(delay)
  tap_at(tab, place, hand)
  expect tab.count(css("fieldset")) == 3
  var left = [0, 2, 3].map(i => four_parts[i])
  if goes_on {
    wait(2s)
    tap_at(tab, middle_of(tab, "Remove part 2"), hand)
    _ = left.remove(1)
  }

  tab.press_in(if is_new { "Start the job" } else { "Save" }, "enter")
  expect saved_parts(tab) == left
}

test "a second tap on a plan's Remove doesn't take the next line" {
  tab = open_job(barn_with_rot(), window: (1280, 900))
  for (clock, staying) in [("15:00", "2"), ("16:00", "1")] { add_departure(tab, clock, staying) }
  place = middle_of(tab, "Remove the 3:00 PM departure")
  for _ in 0..2 {
    tap_at(tab, place, :mouse)
    wait(600ms)
  }

  expect listed(tab) == ["4:00 PM 1 stays"]
  wait(1s)
  tap_at(tab, place, :mouse)
  expect listed(tab) == []
}

type Width = Int where 320 <= it <= 1000
type Height = Int where 480 <= it <= 900
type Small = Int where 0 <= it <= 3
type Delay = Int where 0 <= it < 1500

// Both ways at once, that's within 20 pixels.
type Miss = Int where -14 <= it <= 14

test "whatever has slid under a section's spot, a quick second tap there does nothing" (
  size: (Width, Height),
  hand: Hand,
  index: Small,
  stages: Small,
  delay: Delay,
  miss: (Miss, Miss),
) {
  set_time_limit(120s)
  var job = barn_with_rot()
  for stage in Stage.all[1..=stages] {
    if index > 0 {
      job.diary.push(Entry { at: today_at(8, 50), tap: :section(index, :move_to(stage)) })
    }
  }

  tab = open_job(job, window: (size.0, size.1), is_touch: hand == :finger)
  tab.set_frame_rate(4)
  tag = "Section {letter(index)}"
  tab.hover(tag)
  place = middle_of(tab, tag)
  tap_at(tab, place, hand)
  expect tab.texts(css(".panel .letter")) == [letter(index)]
  before = (saved(tab), tab.screen())
  wait(Duration.from_ms(delay))
  y = min(place.y + F64(miss.1), F64(size.1 - 1))
  tap_at(tab, Place { x: place.x + F64(miss.0), y }, hand)
  expect (saved(tab), tab.screen()) == before
  expect tab.count(css("input:focus, select:focus")) == 0
}

fn selected(tab: BrowserTab) -> Text { tab.texts(css(".panel .letter")).join("") }

// The place is on A, just short of B, and the page doesn't scroll in a window this wide.
fn tap_beside_b() -> (BrowserTab, Place) {
  tab = open_job(barn_with_rot(), window: (1280, 900))
  a = tab.bounding_box(css(".surface[data-stage=stripped]"))
  place = Place { x: (a.x + a.width).floor() - 10.0, y: (a.y + 30.0).floor() }
  tap_at(tab, place, :mouse)
  (tab, place)
}

test "the spot is held for 20 pixels round, and for a second and a half" {
  (delay, pixels, section) = each((0ms, 21.0, "B"), (1490ms, 20.0, "A"), (1510ms, 20.0, "B"))
  (tab, place) = tap_beside_b()
  wait(delay)
  tap_at(tab, Place { ..place, x: place.x + pixels }, :mouse)
  expect selected(tab) == section
}

test "a tap elsewhere doesn't free the spot, and one that's dropped doesn't hold it longer" {
  (tab, place) = tap_beside_b()
  tab.click("Section C")
  for section in ["C", "A"] {
    wait(1s)
    tap_at(tab, place, :mouse)
    expect selected(tab) == section
  }
}

test "the keys work at once after a dropped tap, and hold no spot themselves" {
  tab = open_job(barn_with_rot(), window: (1280, 900))
  tab.double_click("Section B")
  for (section, key) in [("A", "enter"), ("B", "space")] {
    tab.press_in("Section {section}", key)
    expect selected(tab) == section
  }

  wait(2s)
  tab.click("Add plank")
  tab.press_in("Section A", "enter")
  tab.click("Add plank")
  expect tab.texts(css(".tag .rot")) == ["3 rot", "1 rot"]
}

test "a second tap doesn't reach a field that has slid under Remove" {
  job = Job { title: "Two parts", parts: four_parts[..2] }
  tab = open_job(job, window: (360, 640), is_touch: true)
  click_each(tab, ["Job", "Change the measurements"])
  tab.scroll_by(css("dialog"), 0.0, 1000.0)
  wait(300ms)
  button = tab.bounding_box("Remove part 2")
  place = Place { x: button.x + button.width / 2.0, y: button.y + 2.0 }
  tap_at(tab, place)
  for (delay, focused) in [(600ms, 0), (1s, 1)] {
    wait(delay)
    tap_at(tab, place)
    expect tab.count(css("input:focus")) == focused
  }
}
