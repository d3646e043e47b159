import test_tabs { BrowserTab, css }
import ../helpers { assign, figures, guess, half_guessed, open_game, open_planned, solo, unguessed }
import ../rules/game { Setup }

with test_tabs

fn has_no_odds(tab: BrowserTab) -> Bool {
  figures(tab).join("") == "Place your three dice to see their odds."
}

test "the odds show while all three of your dice are placed, and follow every move" {
  tab = open_game(solo)
  tab.click("Roll the dice")
  assign(tab, [0, 3])
  expect has_no_odds(tab)
  tab.click(css("#die-1"))
  tab.click(css("#card-2"))
  expect figures(tab) == unguessed

  assign(tab, [1, 0, 3])
  expect figures(tab) == [
    "Gets through 35% Danger: Nan’s alarm clock",
    "Gets through 100%",
    "Gets through 51% Danger: Theo’s TV",
    "Expect 4.4 points, over 576 ways",
  ]
  tab.click(css("#card-0"))
  expect has_no_odds(tab)
}

test "guesses narrow the ways, and clearing them brings the first figures back" {
  tab = open_planned()
  for seven in [0, 1] {
    guess(tab, 5, seven)
    expect figures(tab) == [
      "Gets through 100%",
      "Gets through 4% Danger: Nan’s alarm clock and Theo’s thermostat",
      "Gets through 6% Danger: Nan’s scale",
      "Expect 1.2 points, over 144 ways",
    ]
  }

  for (gadget, die) in [(5, 3), (3, 2), (8, 2)] { guess(tab, gadget, die) }
  expect figures(tab) == half_guessed
  tab.click("Clear guesses")
  expect figures(tab) == unguessed
}

test "six guesses leave one way" {
  tab = open_planned()
  for i, die in [0, 2, 1, 2, 3, 0] { guess(tab, 3 + i, die) }
  expect figures(tab) == [
    "Gets through 100%",
    "Gets through 0% Danger: Theo’s thermostat",
    "Gets through 0% Danger: Nan’s baby monitor, Nan’s alarm clock and Nan’s scale",
    "Expect 1.0 points, over 1 way",
  ]
}

fn figures_in(number: Int, faces: [Int]) -> List<Text> {
  tab = open_game(Setup { ..solo, number })
  tab.click("Roll the dice")
  rolled = tab.texts(css(".rolled"))
  assign(tab, faces.map(face => rolled.find("{face}") else panic("that wasn't rolled")))
  shown = figures(tab)
  tab.close()
  shown
}

test "halves round up, and a message that can be lost isn't given 100%" {
  nearly = figures_in(56, [6, 5, 10])
  expect nearly[0].starts_with("Gets through 63% ") and nearly[1].starts_with("Gets through 8% ")
  expect nearly[2] == "Gets through 99% Danger: Theo’s thermostat"

  halves = figures_in(115, [3, 4, 2])
  expect halves == [
    "Gets through 88% Danger: Theo’s toaster and Theo’s scale",
    "Gets through 100%",
    "Gets through 13% Danger: Nan’s alarm clock, Nan’s baby monitor and Nan’s car",
    "Expect 3.3 points, over 576 ways",
  ]
}
