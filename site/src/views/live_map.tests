import test_tabs { css }
import ../helpers { open_breakfast }

with test_tabs

test "the map starts by showing the die that everyone chose" {
  tab = open_breakfast()
  expect tab.texts(css(".token .die")) == ["7", "3", "9", "12", "8", "7", "6", "12", "10"]
  expect tab.texts(css(".caption")) == ["Slot 1: the air is clear."]
}

test "while the console talks, only the printer goes on counting" {
  tab = open_breakfast()
  tab.type("Time slot", "6")
  expect tab.texts(css(".caption")) == ["Slot 6: the console is talking."]
  expect tab.texts(css(".bubble")) == ["the day-one patch"]
  expect tab.count(css(".held")) == 7 and tab.count(css("#gadget-7 .held")) == 0
  expect tab.texts(css(".token .die")) == ["4", "6", "9", "5", "4", "3", "7", "7"]
  expect tab.count(css(".ripples")) == 1 and tab.count(css(".spark")) == 0
}

test "a crash is drawn between the gadgets that are in it" {
  tab = open_breakfast()
  tab.type("Time slot", "15")
  expect tab.texts(css(".caption"))
    == ["Slot 15: the car, the vacuum and the toaster are talking at once!"]
  expect tab.count(css(".spark")) == 2 and tab.count(css(".garbled")) == 3
  tab.click("Skip to the end")
  expect tab.texts(css(".status-badge text")) == ["+3", "+2", "+3", "+1"]
  expect tab.count(css(".status-badge .lost")) == 5
}
