import test_tabs { css, wait }
import ../helpers { assign, open_breakfast, open_game, solo }

with test_tabs

test "a better plan can be watched, and it changes no score" {
  tab = open_breakfast()
  expect tab.count(css(".what-if")) == 0
  tab.click("Skip to the end")
  expect tab.texts(css(".what-if p"))
    == ["You could have scored 6, with the laptop on 7, the car on 3 and the toaster on 7."]
  tab.click("Watch it")
  expect tab.texts(css(".token .die")) == ["7", "3", "7", "7", "8", "7", "10", "12", "6"]
  expect tab.texts(css(".total")) == ["1", "0", "3"]
  tab.click("Skip to the end")
  expect tab.texts(css(".results li"))[..3] == ["+1", "+3", "+2"]
  expect tab.texts(css(".total")) == ["1", "0", "3"]
  tab.click("Back to what happened")
  expect tab.texts(css(".results li"))[..3] == ["+1", "lost", "lost"]
}

test "leaving a what-if halfway goes back to the end of the real round" {
  tab = open_breakfast()
  tab.click("Skip to the end")
  tab.click("Watch it")
  wait(3s)
  tab.click("Back to what happened")
  wait(3s)
  expect tab.value("Time slot") == "22" and tab.is_visible("Replay")
  tab.click("Next round")
  expect tab.texts(css(".total")) == ["1", "0", "3"]
}

test "the best plan gets the credit" {
  tab = open_game(solo)
  tab.click("Roll the dice")
  assign(tab, [1, 0, 2])
  tab.click("Everyone talk!")
  tab.click("Skip to the end")
  expect tab.texts(css(".what-if")) == ["You couldn’t have scored more with those dice."]
}
