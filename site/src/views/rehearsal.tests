import json
import test_tabs { BrowserTab, becomes_true, css }
import ../helpers {
  assign, figures, guess, guesses, half_guessed, open_game, open_half_guessed, open_planned,
  open_saved, solo, unguessed, waits,
}
import ../rules/deal { Plan }
import ../rules/game { Game, game_at, save_key }
import ./replay { lane }

with test_tabs

const banner = "Rehearsal (this one doesn’t count)"

test "you can't rehearse until your three dice are placed" {
  tab = open_game(solo)
  tab.click("Roll the dice")
  assign(tab, [0, 3])
  expect tab.is_disabled("Rehearse")
  assign(tab, [0, 3, 1])
  expect tab.is_enabled("Rehearse")
}

test "a rehearsal plays the guesses and the lowest free dice, and counts for nothing" {
  set_time_limit(2m)
  tab = open_half_guessed()
  saved = tab.stored(:local, save_key)
  tab.click("Rehearse")
  expect tab.is_visible(banner)
  expect tab.texts(css(".token .die")) == ["3", "9", "7", "8", "7", "12", "6", "6", "10"]
  expect becomes_true(30s, () => tab.is_visible("Replay"))
  expect tab.texts(css(".results li"))
    == ["+1", "lost", "+2", "+1", "lost", "+3", "lost", "+3", "+2"]
  expect tab.texts(css(".commentary small"))
    == ["Your car, Nan’s alarm clock and Theo’s TV reached zero together, in slot 11."]

  expect tab.texts(css(".total")) == ["0", "0", "0"] and tab.count(css(".gain")) == 0
  expect tab.count(css(".what-if")) == 0 and tab.texts(css(".go")) == ["Back to planning"]
  tab.click("New game")
  expect tab.texts(css("dialog .alert, dialog .primary")) == ["Move in"]
  tab.click("Cancel")

  tab.click("Back to planning")
  expect waits(tab) == ["3", "9", "7"] and guesses(tab) == "8 - 12 - - 10"
  expect figures(tab) == half_guessed and tab.stored(:local, save_key) == saved
  tab.click("Clear guesses")
  expect figures(tab) == unguessed
}

test "you can go back at any moment, and the next rehearsal starts afresh" {
  set_time_limit(2m)
  tab = open_half_guessed()
  tab.click("Rehearse")
  tab.type("Time slot", "9")
  tab.click("Play")
  tab.click("Back to planning")
  expect not tab.is_visible(banner) and tab.is_focused("Rehearse") and figures(tab) == half_guessed
  expect tab.count(css(".tumbling")) == 0

  tab.click("Clear guesses")
  tab.click("Rehearse")
  expect tab.value("Time slot") == "1" and tab.is_visible("Pause")
  expect tab.texts(css(".token .die")) == ["3", "9", "7", "7", "7", "8", "6", "6", "10"]
}

test "a reload during a rehearsal goes back to before the roll" {
  tab = open_planned()
  guess(tab, 5, 3)
  tab.click("Rehearse")
  tab.reload()
  tab.click("Roll the dice")
  expect tab.texts(css(".rolled")) == ["3", "7", "7", "9"]
  expect waits(tab).is_empty() and guesses(tab) == "- - - - - -"
}

test "starting the same game again ends a rehearsal" {
  tab = open_planned()
  tab.click("Rehearse")
  tab.click("New game")
  tab.type(css("dialog input"), "7")
  tab.click("Move in")
  expect not tab.is_visible(banner) and tab.is_visible("Roll the dice")
}

// The timeline and the commentary, once a round has been played to its end.
fn outcome(tab: BrowserTab) -> List<Text> {
  tab.click("Skip to the end")
  List.filled_by(9, gadget => lane(tab, gadget))
    + tab.texts(css(".lane .counting, .results li, .commentary li"))
}

test "with six right guesses the real round goes as it was rehearsed, and with others the same" {
  set_time_limit(2m)
  tab = open_planned()
  for i, die in [0, 2, 1, 2, 3, 0] { guess(tab, 3 + i, die) }
  tab.click("Rehearse")
  rehearsed = outcome(tab)
  tab.click("Back to planning")
  tab.click("Everyone talk!")
  expect outcome(tab) == rehearsed and tab.texts(css(".total")) == ["1", "0", "3"]
  expect not tab.is_visible(banner)
  saved = tab.stored(:local, save_key)
  tab.close()

  other = open_half_guessed()
  other.click("Everyone talk!")
  expect outcome(other) == rehearsed and other.stored(:local, save_key) == saved
}

test "a rehearsal leaves the earlier rounds' scores, and ends if the tab catches up" {
  set_time_limit(2m)
  tab = open_saved(game_at(solo, :lunch))
  totals = tab.texts(css(".total"))
  tab.click("Roll the dice")
  assign(tab, [0, 1, 2])
  guess(tab, 3, 3)
  tab.click("Rehearse")
  tab.click("Skip to the end")
  expect tab.texts(css(".total")) == totals and totals != ["0", "0", "0"]

  // Another tab has played breakfast again, with another plan.
  var game = Game(solo)
  game.seal(0, Plan { dice: [3, 2, 1] })
  game.advance()
  tab.store(:local, save_key, json.encode(game))
  expect not tab.is_visible(banner) and guesses(tab) == "- - - - - -"
}
