import json
import test_tabs { BrowserTab, css, open_tab }
import ../helpers { assign, open_breakfast, open_game, open_saved, solo, two_people, waits }
import ../rules/deal { all_plans }
import ../rules/game { Game, Setup, game_at, save_key }

with test_tabs

test "a new game has the house and the players that were chosen" {
  tab = open_tab("/")
  tab.click("New game")
  tab.type(css(".sitters .seat-0 select"), "Sharp computer")
  expect tab.is_disabled("Move in") and tab.is_visible("At least one player has to be a person.")
  tab.type(css(".sitters .seat-2 select"), "A person")
  tab.type(css("dialog input"), "7")
  tab.click("Move in")
  expect tab.texts(css(".scoreboard dt")) == ["Robin", "Nan", "You"]
  tab.click("Roll the dice")
  expect tab.texts(css(".rolled")) == ["6", "6", "10", "12"]
}

test "a house that doesn't exist is refused, and Cancel keeps the game" {
  tab = open_breakfast()
  tab.click("Skip to the end")
  tab.click("New game")
  for number in ["", "0", "10000", "seven"] {
    tab.type(css("dialog input"), number)
    tab.press("enter")
    expect tab.is_disabled("End it and move in")
  }

  tab.click("Cancel")
  expect tab.texts(css(".total")) == ["1", "0", "3"]
}

test "starting the same game again clears the dice" {
  tab = open_game(solo)
  tab.click("Roll the dice")
  assign(tab, [3])
  tab.click("New game")
  tab.type(css("dialog input"), "7")
  tab.click("Move in")
  tab.click("Roll the dice")
  expect waits(tab).is_empty()
}

// What the open dialog warns of, and then what its button says.
fn offer(tab: BrowserTab) -> List<Text> { tab.texts(css("dialog .alert, dialog .primary")) }

fn peek(tab: BrowserTab) -> List<Text> {
  tab.click("New game")
  shown = offer(tab)
  tab.click("Cancel")
  shown
}

fn warning(number: Int, round: Str) -> List<Text> {
  ["This ends your game in house {number}, which is at {round}.", "End it and move in"]
}

test "there's no warning until a plan is locked in, and Cancel leaves the game as it was" {
  set_time_limit(2m)
  tab = open_game(solo)
  tab.click("Roll the dice")
  assign(tab, [0, 3, 1])
  expect peek(tab) == ["Move in"]
  tab.click("Everyone talk!")
  expect peek(tab) == warning(7, "Breakfast")
  tab.click("Skip to the end")
  tab.click("Next round")

  saved = tab.stored(:local, save_key)
  expect peek(tab) == ["This ends your game in house 7, which is at Lunch.", "End it and move in"]
  expect tab.texts(css("[aria-current=step]")) == ["Lunch"]
  expect tab.texts(css(".total")) == ["1", "0", "3"] and tab.stored(:local, save_key) == saved

  tab.click("New game")
  tab.click("End it and move in")
  expect tab.texts(css("[aria-current=step]")) == ["Breakfast"]
  expect tab.texts(css(".total")) == ["0", "0", "0"] and peek(tab) == ["Move in"]
}

test "the warning lasts through the last replay, until the final result is shown" {
  var game = game_at(solo, :movie_night)
  game.seal(0, all_plans[0])
  tab = open_saved(game)
  tab.click("Skip to the end")
  expect peek(tab) == warning(7, "Movie night")
  tab.click("See who won")
  expect peek(tab) == ["Move in"]
}

test "computers that sit before the person don't get a game under way" {
  tab = open_game(Setup { number: 7, players: [:computer(:dozy), :computer(:sharp), :person] })
  expect peek(tab) == ["Move in"]
}

test "the first of two people's plans brings the same warning after a reload, whichever it is" {
  set_time_limit(2m)
  tab = open_game(two_people)
  tab.click("I’m Robin")
  assign(tab, [0, 1, 2])
  tab.click("Lock in and pass it on")
  tab.reload()
  tab.click("New game")
  expect offer(tab) == warning(7, "Breakfast")

  words = tab.screen()
  for plan in all_plans {
    var game = Game(two_people)
    game.seal(0, plan)
    tab.store(:local, save_key, json.encode(game))
    expect tab.screen() == words
  }
}

test "an open dialog follows another tab's game, and not the number that's typed" {
  set_time_limit(2m)
  first = open_game(solo)
  second = open_tab("/")
  second.click("New game")
  second.type(css("dialog input"), "12")
  expect offer(second) == ["Move in"]

  first.click("Roll the dice")
  assign(first, [0, 3, 1])
  first.click("Everyone talk!")
  expect offer(second) == warning(7, "Breakfast")

  second.store(:local, save_key, json.encode(game_at(Setup { ..solo, number: 9 }, :dinner)))
  expect offer(second) == warning(9, "Dinner")
}
