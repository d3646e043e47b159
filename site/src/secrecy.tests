// Whoever is planning is shown the very same page, whatever the others have chosen.
import json
import test_tabs { BrowserTab, css }
import ./helpers {
  assign, figures, guess, guesses, open_game, open_saved, solo, three_people, two_people, waits,
}
import ./rules/deal { Round, all_plans }
import ./rules/game { Game, game_at, save_key, with_other_secrets }
import ./sight { Sight, look }

with test_tabs

// A turn has three stages: the curtain, a die in hand while pointing at a rival, and a whole plan.
fn take_turn(tab: BrowserTab, rival: Int, at_each_stage: fn()) {
  at_each_stage()
  tab.click(css(".go"))
  tab.click(css("#die-1"))
  tab.hover(css("#gadget-{3 * rival}"))
  at_each_stage()
  tab.click(css("#card-0"))
  assign(tab, [1, 2, 3])
  at_each_stage()
}

// Robin and Nan lock in these dice, and Nan and Theo look at the page.
fn pass_it_round(round: Round, robins: [Int], nans: [Int], at_each_stage: fn(BrowserTab)) {
  tab = open_saved(game_at(three_people, round))
  tab.click("I’m Robin")
  assign(tab, robins)
  tab.click("Lock in and pass it on")
  take_turn(tab, 0, () => at_each_stage(tab))
  assign(tab, nans)
  tab.click("Lock in and pass it on")
  take_turn(tab, 1, () => at_each_stage(tab))
  expect tab.is_enabled("Everyone talk!")
  tab.close()
}

test "making a plan leaves no trace for the second person or the third" {
  set_time_limit(10m)
  var sights = List<Sight>(), stage = 0
  pass_it_round(:movie_night, [0, 1, 2], [0, 3, 1], tab => sights.push(look(tab)))
  pass_it_round(:movie_night, [3, 2, 0], [2, 1, 0], tab => {
    expect sights[stage].difference(tab) is none
    stage += 1
  })

  expect stage == 6
}

// This changes the plans in the browser's storage, as another tab would, so it can try them all.
fn expect_plans_to_make_no_difference(game: Game, rival: Int) {
  tab = open_saved(game)
  take_turn(tab, rival, () => {
    sight = look(tab)
    for shift in 0..24 {
      tab.store(:local, save_key, json.encode(with_other_secrets(game, shift)))
      expect sight.difference(tab) is none
    }
  })
}

test "someone who plays alone is shown nothing of any plan that a computer could have" {
  set_time_limit(10m)
  expect_plans_to_make_no_difference(game_at(solo, :lunch), 2)
}

test "the third person is shown nothing of any plan that the first two could have" {
  set_time_limit(10m)
  var game = game_at(three_people, :breakfast)
  game.seal(0, all_plans[0])
  game.seal(1, all_plans[0])
  expect_plans_to_make_no_difference(game, 0)
}

// Robin may guess and rehearse before locking in, and then Nan plans and rehearses.
fn after_robin_tries(robins: [Int], guessed: [(Int, Int)], at_each_stage: fn(BrowserTab)) {
  tab = open_game(two_people)
  tab.click("I’m Robin")
  assign(tab, robins)
  for (gadget, die) in guessed { guess(tab, gadget, die) }
  if not guessed.is_empty() {
    tab.click("Rehearse")
    tab.click("Back to planning")
  }

  tab.click("Lock in and pass it on")
  tab.hover(css("h1"))
  expect tab.is_visible("Nan’s turn")
  at_each_stage(tab)
  tab.click("I’m Nan")
  expect tab.texts(css(".rolled")) == ["7", "7", "8", "12"] and waits(tab).is_empty()
  expect guesses(tab) == "- - - - - -" and tab.count(css(".token .die, .through, .guess-tag")) == 0
  at_each_stage(tab)
  assign(tab, [0, 2, 3])
  expect figures(tab) == [
    "Gets through 24% Danger: Nan’s alarm clock",
    "Gets through 38% Danger: Nan’s baby monitor",
    "Gets through 92% Danger: Theo’s washer",
    "Expect 3.7 points, over 576 ways",
  ]
  at_each_stage(tab)
  tab.click("Rehearse")
  expect tab.texts(css(".token .die")) == ["3", "7", "7", "7", "8", "12", "6", "6", "10"]
  tab.close()
}

test "a plan, its guesses and its rehearsal leave no trace for the next person" {
  set_time_limit(10m)
  var sights = List<Sight>(), stage = 0
  after_robin_tries([0, 1, 2], [], tab => sights.push(look(tab)))
  after_robin_tries([3, 0, 1], [(3, 3), (5, 0), (7, 2)], tab => {
    expect sights[stage].difference(tab) is none
    stage += 1
  })

  expect stage == 3
}

// Over the 24 shifts, these guesses are right for some plans and wrong for the rest.
test "guesses, odds and rehearsals read the same whatever plans are locked in" {
  set_time_limit(5m)
  var game = Game(two_people), first: List<Text>? = none
  game.seal(0, all_plans[0])
  tab = open_saved(game)
  tab.click("I’m Nan")
  assign(tab, [0, 2, 3])
  for shift in 0..24 {
    tab.store(:local, save_key, json.encode(with_other_secrets(game, shift)))
    for (gadget, die) in [(0, 0), (1, 1), (2, 2), (6, 1)] { guess(tab, gadget, die) }
    planned = tab.screen()
    tab.click("Rehearse")
    tab.click("Skip to the end")
    shown: List<Text> = [planned, tab.screen()] + tab.texts(css(".lane"))
    if first is none { first = shown }
    expect (shift, first) == (shift, some(shown))
    tab.click("Back to planning")
  }
}
