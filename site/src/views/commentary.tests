import test_tabs { css }
import ../helpers { open_breakfast }

with test_tabs

test "the commentary keeps up with playback, and doesn't run ahead of it" {
  tab = open_breakfast()
  tab.type("Time slot", "6")
  expect tab.count(css(".commentary button")) == 0
  tab.type("Time slot", "15")
  expect tab.texts(css(".commentary .title")) == [
    "The console sent the day-one patch",
    "The speaker sent the jingle",
    "The TV sent the movie",
    "The car and the toaster ruined the dust census",
  ]
  expect tab.texts(css(".commentary b")) == ["+3", "+1", "+3", "5 lost"]
}

test "at the end, the worst crash is the headline, and a click goes back to any of them" {
  tab = open_breakfast()
  tab.click("Skip to the end")
  expect tab.texts(css("h2[role=status]")) == ["The car and the toaster ruined the dust census."]
  expect tab.texts(css(".commentary small")) == [
    "Your car, Nan’s vacuum and Theo’s toaster reached zero together, in slot 15.",
    "Nan’s doorbell and Theo’s printer reached zero together, in slot 21.",
  ]
  tab.click(css(".commentary button", showing: "doorbell"))
  expect tab.value("Time slot") == "21"
}
