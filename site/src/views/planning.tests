import test_tabs { BrowserTab, css, open_tab }
import ../helpers { assign, guesses, open_game, open_rolled, solo, two_people, waits }

with test_tabs

test "the cards show your dice, your messages and your blind spots" {
  tab = open_rolled()
  expect tab.texts(css(".rolled")) == ["3", "7", "7", "9"]
  expect tab.texts(css(".gadget-card .topic"))
    == ["Laptop sends the sick note", "Car sends the map update", "Toaster sends the crumb report"]
  expect tab.texts(css(".gadget-card .length")) == ["1 point", "3 points", "2 points"]
  expect tab.name_of(css("#card-1 .blind-spots"))
    == "can’t hear the baby monitor, the alarm clock or the thermostat"
  expect [0, 1, 2].map(seat => tab.count(css("#card-1 .blind-spots .seat-{seat}"))) == [0, 2, 1]
}

test "pointing at a gadget shows who it can and can't hear" {
  tab = open_game(solo)
  expect tab.count(css(".token")) == 9 and tab.count(css(".unheard")) == 0
  tab.hover("Your toaster")
  expect tab.count(css(".unheard")) == 1 and tab.count(css(".heard")) == 7
  expect tab.texts(css(".caption")) == ["Your toaster can’t hear the TV."]
  tab.hover(css("h1"))
  expect tab.count(css(".unheard")) == 0
}

test "a gadget with no blind spot is said to hear everyone" {
  tab = open_game(solo)
  tab.hover("Nan’s scale")
  expect tab.texts(css(".caption")) == ["Nan’s scale hears everyone."]
  expect tab.count(css(".heard")) == 8 and tab.count(css(".unheard")) == 0
  expect tab.texts(css(".rival.seat-1 .blind-spots"))[2] == "hears all"
}

test "you can't go on until every gadget has a die" {
  tab = open_rolled()
  assign(tab, [3, 0])
  expect waits(tab) == ["9", "3"] and tab.is_disabled("Everyone talk!")
  tab.click("Your toaster")
  expect tab.is_visible("Pick a die for the toaster.")
  tab.click(css("#die-1"))
  expect waits(tab) == ["9", "3", "7"] and tab.is_enabled("Everyone talk!")
  expect tab.texts(css(".token .die")) == ["9", "3", "7"]
  tab.click(css("#card-1"))
  expect waits(tab) == ["9", "7"] and tab.is_disabled("Everyone talk!")
}

test "a die can't go on a rival's gadget, or on yours before it's rolled" {
  tab = open_game(solo)
  tab.click("Your laptop")
  tab.click("Roll the dice")
  tab.click("Die showing 9")
  tab.click("Theo’s TV")
  expect waits(tab).is_empty() and tab.is_visible("Which gadget should wait 9?")
}

test "the keys work too, and Escape lets go of a die" {
  tab = open_game(solo)
  tab.press("enter")
  tab.press("enter")
  expect tab.is_visible("Which gadget should wait 3?")
  tab.press("escape")
  expect not tab.is_visible("Which gadget should wait 3?")
  tab.press("enter")
  tab.press_in("Your car", "space")
  expect tab.texts(css("#card-1 .socket text")) == ["3"]
}

test "reloading a first visit doesn't roll the dice again" {
  tab = open_tab("/")
  tab.click("Roll the dice")
  dice = tab.texts(css(".rolled"))
  tab.reload()
  tab.click("Roll the dice")
  expect tab.texts(css(".rolled")) == dice
}

test "the rivals' dice and messages are on show once the dice are rolled" {
  tab = open_game(solo)
  expect tab.texts(css(".rival h2")) == ["Nan", "Theo"]
  expect tab.texts(css(".rival .die")) == List.filled(8, "?")
  tab.click("Roll the dice")
  expect tab.texts(css(".rival .die")) == ["7", "7", "8", "12", "6", "6", "10", "12"]
  expect tab.texts(css(".rival.seat-2 .length")) == ["1 point", "3 points", "2 points"]
}

test "once both people have planned, each one's dice are played" {
  tab = open_game(two_people)
  tab.click("I’m Robin")
  assign(tab, [1, 0, 3])
  tab.click("Lock in and pass it on")
  tab.reload()
  tab.click("I’m Nan")
  assign(tab, [3, 2, 0])
  tab.click("Everyone talk!")
  expect tab.texts(css(".token .die")) == ["7", "3", "9", "12", "8", "7", "10", "12", "6"]
  tab.click("Skip to the end")
  expect tab.texts(css(".scoreboard dt")) == ["Robin", "Nan", "Theo"]
  expect tab.texts(css(".total")) == ["4", "2", "3"] and tab.count(css(".what-if")) == 2
}

test "a die stays on a gadget in the house when Enter is held down" {
  tab = open_rolled()
  tab.click("Die showing 9")
  tab.focus("Your car")
  tab.key_down("enter")
  tab.key_repeat("enter")
  tab.key_up("enter")
  expect waits(tab) == ["9"]
}

// Holds a key on a die, a card or a gadget, and returns what has become of the plan.
fn after_holding(tab: BrowserTab, target: Str, key: Str, repeats: Int) -> List<Text> {
  tab.reload()
  tab.click("Roll the dice")
  assign(tab, [0])
  tab.click("Die showing 9")
  tab.focus(css(target))
  tab.key_down(key)
  for _ in 0..repeats { tab.key_repeat(key) }
  tab.key_up(key)
  waits(tab) + tab.texts(css(".prompt"))
}

test "a key that's held down counts once, on every kind of control that makes a plan" {
  set_time_limit(2m)
  tab = open_game(solo)
  for target in ["#die-1", "#card-0", "#card-1", "#gadget-0", "#gadget-1"] {
    once = after_holding(tab, target, "enter", 0)
    expect once != ["3", "Which gadget should wait 9?"]
    for key in ["enter", "space"] { expect after_holding(tab, target, key, 1) == once }
  }
}

test "a key that's held down counts once when guessing too" {
  set_time_limit(2m)
  tab = open_rolled()
  for gadget in ["#rival-card-5", "#gadget-5"] {
    for key in ["enter", "space"] {
      for target in ["#rival-die-1-3", gadget] {
        tab.focus(css(target))
        tab.key_down(key)
        tab.key_repeat(key)
        tab.key_up(key)
      }

      expect guesses(tab) == "- - 12 - - -"
      tab.click("Clear guesses")
    }
  }
}
