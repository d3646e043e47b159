import test_tabs { BrowserTab, css, wait }
import ../helpers {
  assign, figures, guess, half_guessed, open_game, open_on_a_phone, open_planned, solo, unguessed,
}
import ../rules/game { Game, Setup }

with test_tabs

fn has_no_odds(tab: BrowserTab) -> Bool {
  figures(tab).join("") == "Place your three dice to see their odds."
}

test "the odds show while all three of your dice are placed, and follow every move" {
  tab = open_game(solo)
  tab.click("Roll the dice")
  assign(tab, [0, 3])
  expect has_no_odds(tab)
  tab.click(css("#die-1"))
  tab.click(css("#card-2"))
  expect figures(tab) == unguessed

  assign(tab, [1, 0, 3])
  expect figures(tab) == [
    "Gets through 35% Danger: Nan’s alarm clock",
    "Gets through 100%",
    "Gets through 51% Danger: Theo’s TV",
    "Expect 4.4 points, over 576 ways",
  ]
  tab.click(css("#card-0"))
  expect has_no_odds(tab)
}

test "guesses narrow the ways, and clearing them brings the first figures back" {
  tab = open_planned()
  for seven in [0, 1] {
    guess(tab, 5, seven)
    expect figures(tab) == [
      "Gets through 100%",
      "Gets through 4% Danger: Nan’s alarm clock and Theo’s thermostat",
      "Gets through 6% Danger: Nan’s scale",
      "Expect 1.2 points, over 144 ways",
    ]
  }

  for (gadget, die) in [(5, 3), (3, 2), (8, 2)] { guess(tab, gadget, die) }
  expect figures(tab) == half_guessed
  tab.click("Clear guesses")
  expect figures(tab) == unguessed
}

test "six guesses leave one way" {
  tab = open_planned()
  for i, die in [0, 2, 1, 2, 3, 0] { guess(tab, 3 + i, die) }
  expect figures(tab) == [
    "Gets through 100%",
    "Gets through 0% Danger: Theo’s thermostat",
    "Gets through 0% Danger: Nan’s baby monitor, Nan’s alarm clock and Nan’s scale",
    "Expect 1.0 points, over 1 way",
  ]
}

fn figures_in(number: Int, faces: [Int]) -> List<Text> {
  tab = open_game(Setup { ..solo, number })
  tab.click("Roll the dice")
  rolled = tab.texts(css(".rolled"))
  assign(tab, faces.map(face => rolled.find("{face}") else panic("that wasn't rolled")))
  shown = figures(tab)
  tab.close()
  shown
}

test "halves round up, and a message that can be lost isn't given 100%" {
  nearly = figures_in(56, [6, 5, 10])
  expect nearly[0].starts_with("Gets through 63% ") and nearly[1].starts_with("Gets through 8% ")
  expect nearly[2] == "Gets through 99% Danger: Theo’s thermostat"

  halves = figures_in(115, [3, 4, 2])
  expect halves == [
    "Gets through 88% Danger: Theo’s toaster and Theo’s scale",
    "Gets through 100%",
    "Gets through 13% Danger: Nan’s alarm clock, Nan’s baby monitor and Nan’s car",
    "Expect 3.3 points, over 576 ways",
  ]
}

// These lead to `half_guessed`. Each die comes before its gadget, and the first guess for the scale
// is changed.
const moves: List<Text> = [
  "#die-0", "#card-0", "#die-3", "#card-1", "#die-1", "#card-2",
  "#rival-die-1-0", "#rival-card-5", "#rival-die-1-3", "#rival-card-5",
  "#rival-die-1-2", "#gadget-3", "#rival-die-2-2", "#rival-card-8",
]

fn is_on_screen(tab: BrowserTab, selector: Str) -> Bool {
  tab.bounding_boxes(css(selector)).all(box => {
    box.x >= 0.0 and box.x + box.width <= 360.0 and box.y >= 0.0 and box.y + box.height <= 640.0
  })
}

test "on a phone the rivals' numbers are by your dice, and the expected points stay in view" {
  set_time_limit(2m)
  tab = open_on_a_phone(Game(solo))
  tab.tap("Roll the dice")
  wait(1s)
  expect tab.texts(css(".rival-rolls span")) == ["Nan 7 7 8 12", "Theo 6 6 10 12"]
  expect is_on_screen(tab, ".rolled, .rival-rolls span")
  for i, target in moves {
    tab.tap(css(target))
    wait(1s)
    if i >= 5 {
      expect (target, is_on_screen(tab, ".expectation")) == (target, true)
    }

    expect not tab.overflows_horizontally(css("html, main"))
  }

  expect figures(tab) == half_guessed
  tab.tap("Rehearse")
  wait(1s)
  expect is_on_screen(tab, ".rehearsal header, .house")
  tab.tap("Skip to the end")
  expect not tab.overflows_horizontally(css("html, main"))
  tab.tap("Back to planning")
  expect figures(tab) == half_guessed and is_on_screen(tab, ".expectation")
}

// Moves the focus on, or back, until it reaches the target.
fn tab_to(tab: BrowserTab, target: Str, key: Str) {
  for _ in 0..40 {
    if tab.is_focused(target) { return }
    tab.press(key)
  }

  panic("the keys never got to {target}")
}

test "the keyboard alone can guess and rehearse, and the expected points never cover the focus" {
  set_time_limit(3m)
  tab = open_game(solo)
  tab.resize(360, 640)
  tab.press("enter")
  wait(1s)
  for i, target in moves {
    is_earlier = if target.contains("die") { i != 6 and i != 12 } else { target == "#gadget-3" }
    tab_to(tab, css(target), if is_earlier { "shift+tab" } else { "tab" })
    tab.press(if i % 3 == 0 { "space" } else { "enter" })
    expect not tab.bounding_box(css(target)).overlaps(tab.bounding_box(css(".expectation")))
  }

  expect figures(tab) == half_guessed
  tab_to(tab, "Rehearse", "shift+tab")
  tab.press("enter")
  tab_to(tab, "Back to planning", "shift+tab")
  tab.press("enter")
  tab_to(tab, "Clear guesses", "tab")
  tab.press("enter")
  expect figures(tab) == unguessed
}
