import test_tabs { css, wait }
import ../helpers { assign, open_breakfast, open_game, solo }

with test_tabs

test "a better plan can be watched, and it changes no score" {
  tab = open_breakfast()
  expect tab.count(css(".what-if")) == 0
  tab.click("Skip to the end")
  expect tab.texts(css(".what-if p"))
    == ["You could have scored 6, with the car on 7, the console on 7 and the phone on 3."]
  tab.click("Watch it")
  expect tab.texts(css(".token .die")) == ["7", "7", "3", "12", "8", "7", "6", "12", "10"]
  expect tab.texts(css(".total")) == ["5", "3", "1"]
  tab.click("Skip to the end")
  expect tab.texts(css(".results li"))[..3] == ["+1", "+3", "+2"]
  expect tab.texts(css(".total")) == ["5", "3", "1"]
  tab.click("Back to what happened")
  expect tab.texts(css(".results li"))[..3] == ["lost", "+3", "+2"]
}

test "leaving a what-if halfway goes back to the end of the real round" {
  tab = open_breakfast()
  tab.click("Skip to the end")
  tab.click("Watch it")
  wait(3s)
  tab.click("Back to what happened")
  wait(3s)
  expect tab.value("Time slot") == "24" and tab.is_visible("Replay")
  tab.click("Next round")
  expect tab.texts(css(".total")) == ["5", "3", "1"]
}

test "the best plan gets the credit" {
  tab = open_game(solo)
  tab.click("Roll the dice")
  assign(tab, [1, 2, 0])
  tab.click("Everyone talk!")
  tab.click("Skip to the end")
  expect tab.texts(css(".what-if")) == ["You couldn’t have scored more with those dice."]
}
