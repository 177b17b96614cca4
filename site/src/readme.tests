import test_tabs { css, open_tab }
import ./page_helpers { advice, bill_rows, click_each, running_total, show_screen }

with test_tabs

test "the README's example runs as it's shown" {
  tab = open_tab("/")
  expect tab.texts(css(".ends")) == ["Now 2:10 PM 4:45 PM"]
  expect tab.texts(css(".tag.open")) == ["A Stripped 2 rot"]
  expect advice(tab)
    == "Open B next: A and B would be covered at 4:06 PM, 39 min before the rain. There's time for 1 more rotten board."
  click_each(tab, ["Section B", "Start tear-off"])
  expect advice(tab).starts_with("Don't open any more: ")
  tab.click("Add plank")
  expect tab.texts(css(".boards b")) == ["B1"]
  expect advice(tab).contains("A and B should be covered at 4:15 PM, 30 min before the rain.")
  expect running_total(tab) == "$292.50"
  tab.click("Replace B1")
  expect running_total(tab) == "$331.00"
  show_screen(tab, "Repairs")
  expect tab.texts(css(bill_rows))[2..4]
    == ["B: House front 2 1 $38.50", "B1 Deck plank Mar 1, 2:10 PM $38.50"]
}
