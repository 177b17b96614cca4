import json
import test_tabs { BrowserTab, css, open_blank_tab, open_tab, wait }
import ./job { Job }

// Opens the page once this long has passed. A test begins at 9:00 AM in UTC.
pub fn open_after(delay: Duration, zone: Str = "UTC") -> BrowserTab {
  tab = open_blank_tab()
  tab.set_time_zone(zone)
  wait(delay)
  tab.visit("/")
  tab
}

pub fn open_at_eight() -> BrowserTab { open_after(23h) }

// Opens the page on a saved job, in a window of this width and height.
pub fn open_job(job: Job, window: (Int, Int) = (1280, 800), is_touch: Bool = false) -> BrowserTab {
  tab = open_blank_tab()
  if is_touch { tab.add_touch_screen() }
  tab.resize(window.0, window.1)
  tab.visit("/")
  tab.store(:unsent, "job", `{"job":` + json.encode(job) + "}")
  tab
}

pub fn part_field(part: Int, name: Str) -> Text {
  css("fieldset[aria-label='Part {part}'] [name={name}]")
}

pub fn enter(tab: BrowserTab, field: Str, text: Str) {
  tab.type(field, text)
  tab.press("enter")
}

// Sets up a roof of four sections, each 300 square feet, for a crew of three that quits at noon.
pub fn start_barn(tab: BrowserTab) {
  tab.click("Set up my roof")
  tab.type("Address or job name", "The barn")
  tab.type(part_field(1, "depth"), "24")
  tab.type(part_field(1, "pitch"), "9")
  tab.click("Start the job")
  for _ in 0..3 { tab.click("A worker joins") }
  enter(tab, "Quit or dusk", "12:00")
}

// It's 9:00, and the barn has just been set up.
pub fn open_barn() -> BrowserTab {
  tab = open_tab("/")
  start_barn(tab)
  tab
}

pub fn advice(tab: BrowserTab) -> Text { tab.texts(css(".banner h2, .reasons > p")).join(": ") }

// It's 8:00, and three workers have four sections of 300 square feet to do by 5:00 PM.
pub fn start_day() -> BrowserTab {
  tab = open_at_eight()
  start_barn(tab)
  enter(tab, "Quit or dusk", "17:00")
  tab
}

// This uses a key, since a tap would be dropped if the section had been tapped a moment ago.
pub fn select(tab: BrowserTab, section: Str) { tab.press_in("Section {section}", "enter") }

pub fn tap(tab: BrowserTab, section: Str, button: Str) {
  select(tab, section)
  tab.click(button)
}

pub fn strip(tab: BrowserTab, section: Str, time: Duration) {
  tap(tab, section, "Start tear-off")
  wait(time)
  tab.click("Stripped")
}

// Takes one of the barn's sections to waterproofed. Three workers at the usual pace need 75
// minutes.
pub fn cover(tab: BrowserTab, section: Str, tear_off: Duration = 45m) {
  strip(tab, section, tear_off)
  wait(10m)
  tab.click("Repaired")
  wait(20m)
  tab.click("Waterproofed")
}

pub fn click_each(tab: BrowserTab, targets: [Str]) {
  for target in targets { tab.click(target) }
}

pub fn show_screen(tab: BrowserTab, name: Str) { tab.click(css("[role=tab]", showing: name)) }

// Reads something on another screen, and comes back to the roof.
pub fn read_screen(tab: BrowserTab, screen: Str, selector: Str) -> List<Text> {
  show_screen(tab, screen)
  texts = tab.texts(css(selector))
  show_screen(tab, "Roof")
  texts
}

// Today's minutes for one kind of work, as the pace screen shows them.
pub fn pace_shown(tab: BrowserTab, work: Str) -> Text {
  rows = read_screen(tab, "Pace", "tbody tr")
  row = rows.first_where(it => it.starts_with(work)) else panic("no such row")
  row[work.size..].trim().cut(' ').0
}

// The diary's lines, the newest first.
pub fn diary(tab: BrowserTab) -> List<Text> { read_screen(tab, "Pace", ".diary .what") }

// This selects the bill's headings and boards.
pub const bill_rows = "tbody tr:has(td, th)"

// The bill's total, as it's shown beside "Repairs" on every screen.
pub fn running_total(tab: BrowserTab) -> Text { tab.texts(css(".top-bar .badge")).join("") }

pub fn name_and_total(tab: BrowserTab) -> List<Text> { tab.texts(css("h1")) + [running_total(tab)] }

// A time is typed as in "13:30".
pub fn add_break(tab: BrowserTab, time: Str, minutes: Str, is_daily: Bool = false) {
  tab.click("Add a break")
  tab.type("Time", time)
  tab.type("Length, minutes", minutes)
  if is_daily { tab.click("Every day") }
  tab.click("Add")
}

pub fn add_departure(tab: BrowserTab, time: Str, staying: Str) {
  tab.click("Add a departure")
  tab.type("Time", time)
  tab.type("How many stay", staying)
  tab.click("Add")
}

pub fn listed(tab: BrowserTab) -> List<Text> { tab.texts(css(".plan p")) }

pub fn add_lunch(tab: BrowserTab) { add_break(tab, "12:00", "45") }

// This is much quicker than waiting with the page open.
pub fn reopen_after(tab: BrowserTab, delay: Duration) -> BrowserTab {
  tab.close()
  open_after(delay)
}

// Opens the barn of `start_day` later that day, with nothing open. Its sections take 75 minutes
// each.
pub fn barn_at(hours: Int, minutes: Int) -> BrowserTab {
  reopen_after(start_day(), 1h * (hours - 8) + 1m * minutes)
}

pub fn set_rain(tab: BrowserTab, time: Str) { enter(tab, "Rain due", time) }

pub fn panel_says(tab: BrowserTab) -> Text { tab.texts(css(".outlook")).join("") }

pub fn counted(tab: BrowserTab) -> Text { tab.texts(css(".crew b")).join("") }

pub fn take_break(tab: BrowserTab) { tab.click(css(".crew button", text: "Break")) }

pub fn tone(tab: BrowserTab) -> Text { tab.attribute(css(".banner"), "data-tone") else "" }

// It's 11:50, lunch is planned, and A has just been stripped, which leaves half an hour's work.
pub fn stripped_before_lunch() -> BrowserTab {
  tab = barn_at(11, 5)
  add_lunch(tab)
  tab.click("Start tear-off")
  stripped = reopen_after(tab, 45m)
  stripped.click("Stripped")
  stripped
}

// A section's button in the question that Move asks.
pub fn choice(section: Str) -> Text { css(".choices b", text: section) }

pub fn move_board(tab: BrowserTab, mark: Str, section: Str) {
  click_each(tab, ["Move {mark}", choice(section)])
}
