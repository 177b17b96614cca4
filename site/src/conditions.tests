import test_tabs { css, open_tab }

with test_tabs

test "a time can be typed over, a key at a time" {
  tab = open_tab("/")
  tab.focus("Rain due")
  for key in each(["0", "3", "0", "5"], ["3", "0", "5", "p"]) { tab.press(key) }
  expect tab.value("Rain due") == "15:05"
  expect tab.texts(css(".ends b")) == ["3:05 PM"]
}

test "a time whose hour is rubbed out and typed again keeps its minutes" {
  tab = open_tab("/")
  tab.focus("Rain due")
  for key in ["backspace", "3"] { tab.press(key) }
  expect tab.texts(css(".ends b")) == ["3:45 PM"]
}
