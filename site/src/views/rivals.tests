import test_tabs { BrowserTab, css }
import ../helpers { assign, guess, guesses, open_game, open_planned, solo }
import ../rules/game { save_key }

with test_tabs

fn waits(tab: BrowserTab) -> List<Text> { tab.texts(css(".socket text")) }

test "guesses are made, swapped and taken back, on the cards or in the house" {
  tab = open_planned()
  saved = tab.stored(:local, save_key)
  expect guesses(tab) == "- - - - - -" and tab.is_disabled("Clear guesses")
  guess(tab, 5, 3)
  tab.click("Nan’s baby monitor")
  expect tab.is_visible("Guess a die for the baby monitor.")
  tab.click("Nan’s die showing 8")
  tab.click("Theo’s die showing 10")
  expect tab.is_visible("Which of Theo’s might wait 10?")
  tab.click("Theo’s washer")
  expect guesses(tab) == "8 - 12 - - 10"

  // In the house, just the guesses are tagged.
  expect tab.texts(css(".token .die")) == ["3", "9", "7", "8", "12", "10"]
  expect tab.texts(css(".guess-tag")) == ["guess", "guess", "guess"]
  expect tab.count(css(".token.seat-0 .guess-tag")) == 0

  guess(tab, 3, 3)
  expect guesses(tab) == "12 - 8 - - 10"
  tab.click(css("#rival-card-5"))
  expect guesses(tab) == "12 - - - - 10"
  tab.click("Clear guesses")
  expect guesses(tab) == "- - - - - -" and waits(tab) == ["3", "9", "7"]
  expect tab.stored(:local, save_key) == saved
}

test "Theo's dice won't go on Nan's gadgets or on yours, and Escape lets go of them" {
  tab = open_planned()
  guess(tab, 5, 3)
  tab.click("Theo’s die showing 10")
  for target in ["#card-0", "#gadget-1", "#gadget-5", "#rival-card-4", "#rival-card-5"] {
    tab.click(css(target))
    expect guesses(tab) == "- - 12 - - -" and waits(tab) == ["3", "9", "7"]
  }

  expect tab.count(css("main [aria-pressed=true]")) == 1
  tab.press("escape")
  expect tab.count(css("main [aria-pressed=true]")) == 0
}

test "there's no guessing before the roll, but there is before your own dice are placed" {
  tab = open_game(solo)
  tab.click("Nan’s scale")
  expect tab.count(css(".rival button")) == 0 and not tab.is_visible("Clear guesses")
  tab.click("Roll the dice")
  tab.click("Nan’s die showing 8")
  expect guesses(tab) == "- - - - - -"
  tab.click("Nan’s scale")
  assign(tab, [3])
  expect guesses(tab) == "- - 8 - - -" and waits(tab) == ["9"]
}

test "a gadget of yours still gets the next die after you've looked at a rival's" {
  tab = open_game(solo)
  tab.click("Roll the dice")
  tab.click(css("#card-1"))
  tab.click("Theo’s TV")
  tab.click("Die showing 9")
  expect tab.texts(css("#card-1 .socket text")) == ["9"]
  expect tab.count(css("main [aria-pressed=true]")) == 0
}
