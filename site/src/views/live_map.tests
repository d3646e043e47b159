import test_tabs { css }
import ../helpers { open_breakfast }

with test_tabs

test "the map starts by showing the die that everyone chose" {
  tab = open_breakfast()
  expect tab.texts(css(".token .die")) == ["3", "9", "7", "7", "8", "7", "10", "12", "6"]
  expect tab.texts(css(".caption")) == ["Slot 1: the air is clear."]
}

test "while the washer talks, only the TV goes on counting" {
  tab = open_breakfast()
  tab.type("Time slot", "9")
  expect tab.texts(css(".caption")) == ["Slot 9: the washer is talking."]
  expect tab.texts(css(".bubble")) == ["the lost sock notice"]
  expect tab.count(css(".held")) == 6 and tab.count(css("#gadget-6 .held")) == 0
  expect tab.texts(css(".token .die")) == ["3", "1", "1", "1", "1", "3", "5"]
  expect tab.count(css(".ripples")) == 1 and tab.count(css(".spark")) == 0
}

test "a crash is drawn between the gadgets that are in it" {
  tab = open_breakfast()
  tab.type("Time slot", "11")
  expect tab.texts(css(".caption")) == [
    "Slot 11: the toaster, the baby monitor, the alarm clock and the scale are talking at once!",
  ]
  expect tab.count(css(".spark")) == 3 and tab.count(css(".garbled")) == 4
  tab.click("Skip to the end")
  expect tab.texts(css(".status-badge text")) == ["+1", "+1", "+2"]
  expect tab.count(css(".status-badge .lost")) == 6
}
