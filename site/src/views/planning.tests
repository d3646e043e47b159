import test_tabs { BrowserTab, css, open_tab }
import ../helpers { assign, open_game, solo }

with test_tabs

// At breakfast in house 7, you have the car, the console and the phone, and roll 3, 7, 7 and 9.
fn rolled() -> BrowserTab {
  tab = open_game(solo)
  tab.click("Roll the dice")
  tab
}

fn waits(tab: BrowserTab) -> List<Text> { tab.texts(css(".socket text")) }

test "the cards show your dice, your messages and your blind spots" {
  tab = rolled()
  expect tab.texts(css(".rolled")) == ["3", "7", "7", "9"]
  expect tab.texts(css(".gadget-card .topic")) == [
    "Car sends the tire warning",
    "Console sends the day-one patch",
    "Phone sends the group chat",
  ]
  expect tab.texts(css(".gadget-card .length")) == ["1 point", "3 points", "2 points"]
  expect tab.name_of(css("#card-0 .blind-spots"))
    == "can’t hear the phone, the vacuum or the printer"
}

test "pointing at a gadget shows who it can and can't hear" {
  tab = open_game(solo)
  expect tab.count(css(".token")) == 9 and tab.count(css(".unheard")) == 0
  tab.hover("Theo’s toaster")
  expect tab.count(css(".unheard")) == 1 and tab.count(css(".heard")) == 7
  expect tab.texts(css(".caption")) == ["Theo’s toaster can’t hear the TV."]
  tab.hover(css("h1"))
  expect tab.count(css(".unheard")) == 0
}

test "you can't go on until every gadget has a die" {
  tab = rolled()
  assign(tab, [3, 0])
  expect waits(tab) == ["9", "3"] and tab.is_disabled("Everyone talk!")
  tab.click("Your phone")
  expect tab.is_visible("Pick a die for the phone.")
  tab.click(css("#die-1"))
  expect waits(tab) == ["9", "3", "7"] and tab.is_enabled("Everyone talk!")
  expect tab.texts(css(".token .die")) == ["9", "3", "7"]
  tab.click(css("#card-1"))
  expect waits(tab) == ["9", "7"] and tab.is_disabled("Everyone talk!")
}

test "a die can't go on a rival's gadget, or on yours before it's rolled" {
  tab = open_game(solo)
  tab.click("Your car")
  tab.click("Roll the dice")
  tab.click("Die showing 9")
  tab.click("Nan’s TV")
  expect waits(tab).is_empty() and tab.is_visible("Which gadget should wait 9?")
}

test "the keys work too, and Escape lets go of a die" {
  tab = open_game(solo)
  tab.press("enter")
  tab.press("enter")
  expect tab.is_visible("Which gadget should wait 3?")
  tab.press("escape")
  expect not tab.is_visible("Which gadget should wait 3?")
  tab.press("enter")
  tab.press_in("Your console", "space")
  expect tab.texts(css("#card-1 .socket text")) == ["3"]
}

test "reloading a first visit doesn't roll the dice again" {
  tab = open_tab("/")
  tab.click("Roll the dice")
  dice = tab.texts(css(".rolled"))
  tab.reload()
  tab.click("Roll the dice")
  expect tab.texts(css(".rolled")) == dice
}
