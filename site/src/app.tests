import test_tabs { css, open_tab, wait }
import ./page_helpers {
  advice, click_each, enter, name_and_total, open_after, open_at_eight, open_barn, panel_says,
  part_field, reopen_after, set_rain, show_screen, start_barn,
}

with test_tabs

test "a foreman's own job runs on the real clock, and is still there after a reload" {
  tab = open_at_eight()
  start_barn(tab)
  expect advice(tab).starts_with("Open A next: A would be covered at 9:15 AM")
  tab.click("Start tear-off")
  wait(60m)

  // Three workers took an hour over three squares, so B now needs 90 minutes, and A another 30.
  tab.click("Stripped")
  tab.reload()
  expect tab.texts(css("h1")) == ["The barn"]
  expect advice(tab).starts_with("Open B next: A and B would be covered at 11:00 AM")
}

test "the advice is withdrawn as time passes, with no tap at all" {
  tab = open_at_eight()
  start_barn(tab)
  set_rain(tab, "10:00")
  wait(15m)
  expect advice(tab).starts_with("Open A next")
  wait(10s)
  expect advice(tab) == "Don't open any more: Nothing is open. No other section fits."
}

test "the clock is read afresh at a tap, and when the phone comes out of a pocket" {
  tab = open_at_eight()
  start_barn(tab)
  set_rain(tab, "10:00")
  tab.click("Section D")
  wait(15m + 5s)
  expect advice(tab).starts_with("Open A next")
  if each(true, false) {
    tab.click("Add plank")
  } else {
    tab.hide()
    tab.show()
  }

  expect advice(tab).starts_with("Don't open any more")
}

test "the next morning the roof is as it was left, but the crew and the rain are gone" {
  tab = open_at_eight()
  start_barn(tab)
  set_rain(tab, "11:00")
  tab.click("Start tear-off")
  morning = reopen_after(tab, 23h)
  expect advice(morning).starts_with("Nobody is on the roof: A is open.")
  expect (morning.value("Rain due"), morning.value("Quit or dusk")) == ("", "12:00")
  expect morning.texts(css(".last-tap p")) == ["Mar 2, 8:00 AM Tear-off started on A"]
  morning.click("3 back up")
  expect advice(morning).starts_with("Open B next: A and B would be covered at 9:30 AM")
}

test "times are those of the device's own zone" {
  tab = open_after(23h, zone: "Asia/Kolkata")
  start_barn(tab)
  expect tab.texts(css(".last-tap p")) == ["1:30 PM 3 on the roof"]
}

test "without a signal the page opens again, and goes on taking taps" {
  tab = open_at_eight()
  start_barn(tab)
  tab.click("Start tear-off")
  tab.set_network(:offline, optional: true)
  tab.reload()
  click_each(tab, ["Add plank", "Replace A1"])
  tab.reload()
  expect name_and_total(tab) == ["The barn", "$38.50"]
}

test "a tap that can't be saved says so" {
  tab = open_at_eight()
  start_barn(tab)
  tab.set_storage_full(true)
  tab.click("Add plank")
  expect tab.is_visible("Your changes couldn't be saved on this device.")
}

test "a new job replaces the old one only after a question" {
  tab = open_at_eight()
  start_barn(tab)
  tab.click("Job")
  tab.click("Start a new job")
  tab.click("Start the job")
  tab.click(css("dialog.confirm button", text: "Cancel"))
  expect tab.texts(css("h1")) == ["The barn"]
  tab.click("Start the job")
  tab.click("Replace it")
  expect tab.texts(css("h1")) == ["Today's roof"]
  expect advice(tab).starts_with("Nobody is on the roof: Nothing is open.")
}

test "the crew's prices and usual paces go on to its next job" {
  tab = open_barn()
  settings = [("Pace", "Usual minutes for Shingling", "70"), ("Repairs", "Deck plank, $", "41.25")]
  for (screen, field, text) in settings {
    show_screen(tab, screen)
    enter(tab, field, text)
  }

  click_each(tab, ["Job", "Start a new job", "Start the job", "Replace it"])
  for (screen, field, text) in settings {
    show_screen(tab, screen)
    expect tab.value(field) == text
  }
}

test "the form adds up the roof, and won't start a job with a bad measurement" {
  tab = open_tab("/")
  tab.click("Set up my roof")
  tab.click("Add a garage, porch or wing")
  expect tab.texts(css(".preview figcaption")) == ["6 sections, 1,744 sq ft, or 17.4 squares"]
  for width in ["", "0", "wide"] {
    tab.type(part_field(2, "width"), width)
    tab.click("Start the job")
    expect tab.is_visible("Start the job")
  }

  tab.click("Remove part 2")
  tab.click("Start the job")
  expect tab.count(css(".tag")) == 4
}

test "measurements can be corrected during the job, and the estimate follows" {
  tab = open_at_eight()
  start_barn(tab)
  tab.click("Start tear-off")
  tab.click("Job")
  tab.click("Change the measurements")
  expect tab.is_disabled(part_field(1, "strips"))
  tab.type(part_field(1, "width"), "48")
  tab.click("Add a garage, porch or wing")
  tab.click("Save")
  expect tab.count(css(".tag")) == 6
  expect panel_says(tab) == "Open to the sky. About 1 h 30 min to cover."
}

test "a board that was taken back isn't put back on another section once the roof is recut" {
  tab = open_at_eight()
  start_barn(tab)
  click_each(tab, ["Section C", "Add plank", "Undo"])

  // C was the back of the house, and is now the end of its front.
  click_each(tab, ["Job", "Change the measurements"])
  tab.type(part_field(1, "strips"), "3")
  tab.click("Save")
  tab.click("Put it back")
  expect tab.texts(css(".tag .rot")) == []
  expect tab.is_visible("The roof has changed since, so tap it again.")
}

test "a board that was taken back isn't put back on the next job's roof" {
  tab = open_tab("/")
  click_each(tab, [
    "Set up my roof", "Start the job", "Add plank", "Undo", "Job", "Start a new job",
  ])

  tab.type("Address or job name", "Next door")
  click_each(tab, ["Start the job", "Replace it", "Put it back"])
  expect tab.texts(css(".tag .rot")) == []
  expect tab.is_visible("The roof has changed since, so tap it again.")
}

test "removing the part whose section is selected selects another" {
  tab = open_tab("/")
  tab.click("Section I")
  tab.click("Job")
  tab.click("Change the measurements")
  tab.click("Remove part 3")
  tab.click("Save")
  expect tab.texts(css(".panel h2")) == ["A House front 1"]
}

test "the selected section is kept on a visit to another screen, but not on another roof" {
  tab = open_tab("/")
  tab.click("Section C")
  for screen in [each("Repairs", "Pace"), "Roof"] { show_screen(tab, screen) }
  expect tab.texts(css(".panel .letter, .tag[aria-pressed=true] b")) == ["C", "C"]
  start_barn(tab)
  expect tab.texts(css(".panel .letter")) == ["A"]
}

test "every screen fits a small phone" {
  tab = open_tab("/")
  tab.resize(340, 700)
  for screen in ["Pace", "Repairs", "Roof"] {
    show_screen(tab, screen)
    expect not tab.overflows_horizontally(css("html"))
  }

  tab.click("Set up my roof")
  expect not tab.overflows_horizontally(css("dialog"))
}

test "on a phone the verdict stays in sight of the buttons that change it" {
  tab = open_tab("/")
  tab.resize(390, 700)
  tab.click("Break")
  expect tab.bounding_box(css(".banner h2")).y == 0.0
  tab.click("Go to the crew and the deadline")
  expect tab.bounding_box("3 back up").y < 700.0
}

test "no run of random taps breaks the page" {
  set_time_limit(120s)
  tab = open_tab("/")
  if each(false, true) { start_barn(tab) }
  tab.run_random_steps(120)
}
