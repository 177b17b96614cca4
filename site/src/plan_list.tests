import test_tabs { BrowserTab, css, open_tab, wait }
import ./page_helpers {
  add_break, add_departure, click_each, listed, open_at_eight, reopen_after, start_day,
}

with test_tabs

const full_plan: List<Text> = [
  "12:00 PM 45 min break Every day Skipped today",
  "3:00 PM 15 min break",
  "4:00 PM 2 stay",
]

fn enter_full_plan(tab: BrowserTab) {
  add_departure(tab, "16:00", "2")
  add_break(tab, "15:00", "15")
  add_break(tab, "12:00", "45", is_daily: true)
  tab.click("Skip today: the 12:00 PM break")
}

test "the plan's lines are listed in time order, are kept by a reload, and can be removed" {
  tab = start_day()
  enter_full_plan(tab)
  add_departure(tab, "13:00", "1")
  tab.reload()
  expect listed(tab) == [full_plan[0], "1:00 PM 1 stays", full_plan[1], full_plan[2]]
  click_each(tab, ["Remove the 1:00 PM departure", "Remove the 12:00 PM break"])
  expect listed(tab) == full_plan[1..]
}

test "a double tap removes only one line" {
  tab = start_day()
  enter_full_plan(tab)
  tab.double_click("Remove the 3:00 PM break")
  expect listed(tab) == [full_plan[0], full_plan[2]]
}

test "the sample starts with no plan, and its own never reach the foreman's job" {
  tab = start_day()
  enter_full_plan(tab)
  saved = tab.stored(:unsent, "job")
  click_each(tab, ["Job", "Practice on the sample"])
  expect listed(tab) == []
  enter_full_plan(tab)
  click_each(tab, ["Skip today: the 3:00 PM break", "Remove the 12:00 PM break"])
  expect listed(tab) == ["3:00 PM 15 min break Skipped today", "4:00 PM 2 stay"]
  tab.click("Back to my job")
  expect listed(tab) == full_plan and tab.stored(:unsent, "job") == saved
}

test "only a break for every day is there the next day, and a new job keeps it" {
  tab = start_day()
  enter_full_plan(tab)
  morning = reopen_after(tab, 24h)
  expect listed(morning) == ["12:00 PM 45 min break Every day"]
  click_each(morning, ["Job", "Start a new job", "Start the job", "Replace it"])
  expect listed(morning) == ["12:00 PM 45 min break Every day"]
}

test "today's plan goes on to a new job today, as the rain does" {
  tab = start_day()
  enter_full_plan(tab)
  click_each(tab, ["Job", "Start a new job", "Start the job", "Replace it"])
  expect listed(tab) == full_plan
}

const no_time = "Give a time of day, such as 12:00 PM."
const bad_length = "Give a whole number of minutes, from 5 to 180."
const bad_count = "Give how many stay, from 1 to 30."

fn refusal(tab: BrowserTab) -> Text {
  said = tab.texts(css("dialog [role=alert]")).join(" ")
  tab.click("Cancel")
  said
}

test "a missing or bad value is refused with what's allowed, and adds nothing" {
  tab = open_tab("/")
  for minutes in ["4", "181", "", "-45", "7.5", "long"] {
    add_break(tab, "12:00", minutes)
    expect refusal(tab) == bad_length
  }

  for staying in ["0", "31", "", "two"] {
    add_departure(tab, "12:00", staying)
    expect refusal(tab) == bad_count
  }

  add_break(tab, "", "45")
  expect refusal(tab) == no_time
  add_departure(tab, "", "")
  expect refusal(tab) == "{no_time} {bad_count}"
  expect listed(tab) == []
}

test "a time that's half typed is refused in the same words" {
  tab = open_tab("/")
  tab.click("Add a break")
  tab.type("Length, minutes", "45")
  tab.press_in("Time", "3")
  tab.click("Add")
  expect refusal(tab) == no_time
}

test "the ends of each range are allowed" {
  tab = open_tab("/")
  add_break(tab, "00:00", "5")
  add_break(tab, "23:59", "180")
  add_departure(tab, "15:00", "30")
  add_departure(tab, "16:00", " 1 ")
  expect listed(tab)
    == ["12:00 AM 5 min break", "3:00 PM 30 stay", "4:00 PM 1 stays", "11:59 PM 3 h break"]
}

test "a tab that's out of date loses no break, and doesn't remove a later one" {
  tab = start_day()
  add_break(tab, "12:00", "45")
  older = tab.stored(:unsent, "job")
  tab.click("Remove the 12:00 PM break")
  add_break(tab, "13:00", "30")
  newer = tab.stored(:unsent, "job")
  tab.store(:unsent, "job", older)
  tab.store(:unsent, "job", newer, is_heard: false)
  wait(2s)
  tab.click("Remove the 12:00 PM break")
  expect listed(tab) == ["1:00 PM 30 min break"]
}

const before_plans = `{"job":{"title":"The barn","parts":[{"name":"House","shape":"gable",`
  + `"width":40,"depth":24,"pitch":9,"strips":2,"is_turned":false,"side":"right"}],`
  + `"limits":{"quitting":43200,"margin_minutes":30},"diary":[`
  + `{"at":{"date":"2027-03-02","second":28800},"tap":{"crew":3}},`
  + `{"at":{"date":"2027-03-02","second":28800},"tap":{"section":[0,{"move_to":"tearing_off"}]}}]}}`

test "a job that was saved before there were plans opens with none" {
  tab = open_at_eight()
  tab.store(:unsent, "job", before_plans)
  expect tab.texts(css("h1, .tag.open b, .crew p")) == ["The barn", "A", "3 on the roof"]
  expect listed(tab) == []
}
