// Foremen have jobs saved in this form, so renaming anything in the code must leave it as it is.
import test_tabs { css }
import ./page_helpers {
  add_break, add_departure, add_lunch, advice, click_each, listed, move_board, open_after,
  running_total, start_day, take_break,
}

with test_tabs

// The page saved this for the taps of the first test below.
const planned_barn = `{"job":{"title":"The barn","parts":[{"name":"House","shape":"gable",`
  + `"width":40,"depth":24,"pitch":9,"strips":2,"is_turned":false,"side":"right"}],`
  + `"usual":{"strip":2700,"deck":600,"board":1440,"waterproof":1200,"shingle":4800},`
  + `"prices":{"plywood":95.00,"plank":38.50,"fascia":64.00},`
  + `"limits":{"quitting":61200,"margin_minutes":30},`
  + `"crew_plan":{"breaks":[{"id":0,"second":28800,"minutes":15},`
  + `{"id":1,"second":36000,"minutes":30,"skipped_on":"2027-03-02"},`
  + `{"id":2,"only_on":"2027-03-02","second":43200,"minutes":45}],`
  + `"departures":[{"id":3,"date":"2027-03-02","second":32400,"staying":2}],"next_id":4},"diary":[`
  + `{"at":{"date":"2027-03-02","second":28800},"tap":{"crew":1}},`
  + `{"at":{"date":"2027-03-02","second":28800},"tap":{"crew":2}},`
  + `{"at":{"date":"2027-03-02","second":28800},"tap":{"crew":3}},`
  + `{"at":{"date":"2027-03-02","second":28800},"tap":{"section":[0,{"move_to":"tearing_off"}]}},`
  + `{"at":{"date":"2027-03-02","second":28800},"tap":{"section":[0,{"mark_rot":"plank"}]}},`
  + `{"at":{"date":"2027-03-02","second":28800},"tap":{"section":[0,{"mark_rot":"plywood"}]}},`
  + `{"at":{"date":"2027-03-02","second":28800},"tap":{"move_board":[0,0,1]}},`
  + `{"at":{"date":"2027-03-02","second":28800},"tap":{"section":[0,{"replace_board":1}]}},`
  + `{"at":{"date":"2027-03-02","second":28800},"tap":{"crew":0},"took":0}]}}`

test "a job with a plan, a moved board and a break is saved as it always was" {
  tab = start_day()
  add_break(tab, "08:00", "15", is_daily: true)
  add_break(tab, "10:00", "30", is_daily: true)
  add_lunch(tab)
  add_departure(tab, "09:00", "2")
  click_each(tab, ["Skip today: the 10:00 AM break", "Start tear-off", "Add plank", "Add plywood"])
  move_board(tab, "A1", "B")
  tab.click("Replace A2")
  take_break(tab)
  expect tab.stored(:unsent, "job") == planned_barn
}

test "that job opens five minutes later with its plan, its break and its bill" {
  tab = open_after(23h + 5m)
  tab.store(:unsent, "job", planned_barn)
  expect listed(tab) == [
    "8:00 AM 15 min break Every day Taken",
    "9:00 AM 2 stay",
    "10:00 AM 30 min break Every day Skipped today",
    "12:00 PM 45 min break",
  ]
  expect advice(tab).starts_with("On break until 8:15 AM: A should be covered at 9:45 AM")
  expect tab.texts(css(".boards li"))
    == ["A1 Deck plank moved to B1", "A2 Plywood sheet replaced 8:00 AM Move"]
  expect running_total(tab) == "$95.00"
}
