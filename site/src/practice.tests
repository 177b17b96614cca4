// The sample is for playing with, so nothing that's done there reaches a real job.
import test_tabs { BrowserTab, css, open_tab }
import ./page_helpers { click_each, enter, show_screen, start_barn }

with test_tabs

fn notes(tab: BrowserTab) -> List<Text> { tab.texts(css(".box:has(input) .sample-note")) }

test "the sample says that its prices and paces don't go on, and a real job doesn't" {
  tab = open_tab("/")
  show_screen(tab, "Repairs")
  expect notes(tab) == ["Prices that you set on the sample don't go on to a real job."]
  show_screen(tab, "Pace")
  expect notes(tab) == ["Usual paces that you set on the sample don't go on to a real job."]
  show_screen(tab, "Roof")
  start_barn(tab)
  for screen in ["Repairs", "Pace"] {
    show_screen(tab, screen)
    expect notes(tab) == []
  }
}
