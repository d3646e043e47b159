import test_tabs { css }
import ../helpers { open_breakfast }

with test_tabs

test "the commentary keeps up with playback, and doesn't run ahead of it" {
  tab = open_breakfast()
  tab.type("Time slot", "4")
  expect tab.count(css(".commentary button")) == 0
  tab.type("Time slot", "11")
  expect tab.texts(css(".commentary .title")) == [
    "The laptop sent the sick note",
    "The washer sent the lost sock notice",
    "The toaster, the baby monitor and the alarm clock ruined the diet plan",
  ]
  expect tab.texts(css(".commentary b")) == ["+1", "+2", "8 lost"]
}

test "at the end, the worst crash is the headline, and a click goes back to any of them" {
  tab = open_breakfast()
  tab.click("Skip to the end")
  expect tab.texts(css("h2[role=status]"))
    == ["The toaster, the baby monitor and the alarm clock ruined the diet plan."]
  expect tab.texts(css(".commentary small")) == [
    "Your toaster, Nan’s baby monitor, Nan’s alarm clock and Nan’s scale reached zero together, "
      + "in slot 11.",
    "Theo’s thermostat couldn’t hear your car through the brick, and cut in at slot 19.",
  ]
  tab.click(css(".commentary button", showing: "thermostat"))
  expect tab.value("Time slot") == "19"
}
