import json
import test_tabs { css, open_tab }
import ../helpers {
  assign, guess, guesses, open_game, open_planned, open_saved, solo, three_people, waits,
}
import ../rules/deal { all_plans }
import ../rules/game { Game, save_key }

with test_tabs

test "guesses are made, swapped and taken back, on the cards or in the house" {
  tab = open_planned()
  saved = tab.stored(:local, save_key)
  expect guesses(tab) == "- - - - - -" and tab.is_disabled("Clear guesses")
  guess(tab, 5, 3)
  tab.click("Nan’s baby monitor")
  expect tab.is_visible("Guess a die for the baby monitor.")
  tab.click("Nan’s die showing 8")
  tab.click("Theo’s die showing 10")
  expect tab.is_visible("Which of Theo’s might wait 10?")
  tab.click("Theo’s washer")
  expect guesses(tab) == "8 - 12 - - 10"

  // In the house, just the guesses are tagged.
  expect tab.texts(css(".token .die")) == ["3", "9", "7", "8", "12", "10"]
  expect tab.texts(css(".guess-tag")) == ["guess", "guess", "guess"]
  expect tab.count(css(".token.seat-0 .guess-tag")) == 0

  guess(tab, 3, 3)
  expect guesses(tab) == "12 - 8 - - 10"
  tab.click(css("#rival-card-5"))
  expect guesses(tab) == "12 - - - - 10"
  tab.click("Clear guesses")
  expect guesses(tab) == "- - - - - -" and waits(tab) == ["3", "9", "7"]
  expect tab.stored(:local, save_key) == saved
}

test "Theo's dice won't go on Nan's gadgets or on yours, and Escape lets go of them" {
  tab = open_planned()
  guess(tab, 5, 3)
  tab.click("Theo’s die showing 10")
  for target in ["#card-0", "#gadget-1", "#gadget-5", "#rival-card-4", "#rival-card-5"] {
    tab.click(css(target))
    expect guesses(tab) == "- - 12 - - -" and waits(tab) == ["3", "9", "7"]
  }

  expect tab.count(css("main [aria-pressed=true]")) == 1
  tab.press("escape")
  expect tab.count(css("main [aria-pressed=true]")) == 0
}

test "there's no guessing before the roll, but there is before your own dice are placed" {
  tab = open_game(solo)
  tab.click("Nan’s scale")
  expect tab.count(css(".rival button")) == 0 and not tab.is_visible("Clear guesses")
  tab.click("Roll the dice")
  tab.click("Nan’s die showing 8")
  expect guesses(tab) == "- - - - - -"
  tab.click("Nan’s scale")
  assign(tab, [3])
  expect guesses(tab) == "- - 8 - - -" and waits(tab) == ["9"]
}

test "a gadget of yours still gets the next die after you've looked at a rival's" {
  tab = open_game(solo)
  tab.click("Roll the dice")
  tab.click(css("#card-1"))
  tab.click("Theo’s TV")
  tab.click("Die showing 9")
  expect tab.texts(css("#card-1 .socket text")) == ["9"]
  expect tab.count(css("main [aria-pressed=true]")) == 0
}

test "guesses don't outlast a reload, a new game in the same house, or locking in" {
  set_time_limit(2m)
  tab = open_planned()
  for ending in ["reload", "new game", "lock in"] {
    guess(tab, 5, 3)
    expect guesses(tab) == "- - 12 - - -"
    match ending {
      "reload" => tab.reload()
      "new game" => {
        tab.click("New game")
        tab.type(css("dialog input"), "7")
        tab.click("Move in")
      }
      else => {
        tab.click("Everyone talk!")
        tab.click("Skip to the end")
        tab.click("Next round")
      }
    }

    tab.click("Roll the dice")
    expect guesses(tab) == "- - - - - -" and waits(tab).is_empty()
    assign(tab, [0, 3, 1])
  }
}

fn after_robin(plan: Int) -> Game {
  var game = Game(three_people)
  game.seal(0, all_plans[plan])
  game
}

test "guesses go when the tab catches up with another, even if it's still the same turn" {
  set_time_limit(2m)
  for is_heard in [true, false] {
    tab = open_saved(after_robin(0))
    tab.click("I’m Nan")
    assign(tab, [0, 2, 3])
    guess(tab, 0, 3)
    expect guesses(tab) == "9 - - - - -"
    tab.store(:local, save_key, json.encode(after_robin(1)), is_heard: is_heard)
    if not is_heard { tab.click("Lock in and pass it on") }
    expect guesses(tab) == "- - - - - -" and waits(tab) == ["7", "8", "12"]
    expect tab.stored(:local, save_key) == json.encode(after_robin(1))
    tab.close()
  }
}

test "each tab has its own guesses, and keeps them while the game stands still" {
  set_time_limit(2m)
  first = open_planned()
  guess(first, 5, 3)
  second = open_tab("/")
  second.click("Roll the dice")
  guess(second, 6, 0)
  second.click("Sound")
  first.hide()
  first.show()
  expect guesses(first) == "- - 12 - - -" and guesses(second) == "- - - 6 - -"
}
