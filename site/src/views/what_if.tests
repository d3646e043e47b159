import test_tabs { css, wait }
import ../helpers { assign, open_breakfast, open_game, open_saved, solo }
import ../rules/game { with_lowest_dice }

with test_tabs

test "a better plan can be watched, and it changes no score" {
  tab = open_breakfast()
  expect tab.count(css(".what-if")) == 0
  tab.click("Skip to the end")
  expect tab.texts(css(".what-if p"))
    == ["You could have scored 6, with the laptop on 7, the car on 3 and the toaster on 7."]
  tab.click("Watch it")
  expect tab.texts(css(".token .die")) == ["7", "3", "7", "7", "8", "7", "10", "12", "6"]
  expect tab.texts(css(".total")) == ["1", "0", "3"]
  tab.click("Skip to the end")
  expect tab.texts(css(".results li"))[..3] == ["+1", "+3", "+2"]
  expect tab.texts(css(".total")) == ["1", "0", "3"]
  tab.click("Back to what happened")
  expect tab.texts(css(".results li"))[..3] == ["+1", "lost", "lost"]
}

test "leaving a what-if halfway goes back to the end of the real round" {
  tab = open_breakfast()
  tab.click("Skip to the end")
  tab.click("Watch it")
  wait(3s)
  tab.click("Back to what happened")
  wait(3s)
  expect tab.value("Time slot") == "22" and tab.is_visible("Replay")
  tab.click("Next round")
  expect tab.texts(css(".total")) == ["1", "0", "3"]
}

test "the best plan gets the credit" {
  tab = open_game(solo)
  tab.click("Roll the dice")
  assign(tab, [1, 0, 2])
  tab.click("Everyone talk!")
  tab.click("Skip to the end")
  expect tab.texts(css(".what-if")) == ["You couldn’t have scored more with those dice."]
}

test "a what-if can't move the game on, and a reload gives the real round from its start" {
  tab = open_saved(with_lowest_dice(7, playing: :breakfast))
  tab.click("Skip to the end")
  expect tab.texts(css(".what-if p"))[1]
    == "Nan could have scored 6, with the baby monitor on 7, the alarm clock on 12 and the scale "
      + "on 8."
  tab.click(css(".what-if.seat-1 button"))
  expect tab.is_visible("What if… (this one doesn’t count)")
  expect tab.texts(css(".go")) == ["Back to what happened"]
  tab.click("Skip to the end")
  expect tab.texts(css(".results li"))[3..6] == ["+1", "+2", "+3"]
  expect tab.texts(css(".total")) == ["3", "3", "3"]

  tab.reload()
  expect tab.value("Time slot") == "1" and tab.texts(css(".go")) == ["Next round"]
  expect tab.texts(css(".token .die"))[3..6] == ["7", "7", "8"]
  tab.click("Skip to the end")
  expect tab.texts(css(".total")) == ["3", "3", "3"]
}
