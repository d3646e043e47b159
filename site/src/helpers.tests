import json
import test_tabs { BrowserTab, css, open_blank_tab, wait }
import ./rules/game { Game, Setup, save_key }

pub const solo = Setup { number: 7, players: [:person, :computer(:dozy), :computer(:sharp)] }
pub const two_people = Setup { number: 7, players: [:person, :person, :computer(:sharp)] }
pub const three_people = Setup { number: 7, players: [:person, :person, :person] }

pub fn open_game(setup: Setup) -> BrowserTab { open_saved(Game(setup)) }

pub fn open_saved(game: Game) -> BrowserTab { visit_with(open_blank_tab(), game) }

// The screen is 360 by 640.
pub fn open_on_a_phone(game: Game, has_touch: Bool = true) -> BrowserTab {
  tab = open_blank_tab()
  if has_touch { tab.add_touch_screen() }
  tab.resize(360, 640)
  visit_with(tab, game)
}

fn visit_with(tab: BrowserTab, game: Game) -> BrowserTab {
  tab.store(:local, save_key, json.encode(game))
  tab.visit("/")
  tab
}

// At breakfast in house 7, you have the laptop, the car and the toaster, and roll 3, 7, 7 and 9.
// This waits for the dice to stop tumbling.
pub fn open_rolled() -> BrowserTab {
  tab = open_game(solo)
  tab.click("Roll the dice")
  wait(1s)
  tab
}

// Puts these dice, by their positions in the tray, on the gadgets from top to bottom.
pub fn assign(tab: BrowserTab, dice: [Int]) {
  for place, die in dice {
    tab.click(css("#die-{die}"))
    tab.click(css("#card-{place}"))
  }
}

// The numbers that are on your gadgets, from the top down.
pub fn waits(tab: BrowserTab) -> List<Text> { tab.texts(css(".socket text")) }

// At breakfast in house 7, the laptop has 3, the car 9 and the toaster 7. Nan has rolled 7, 7, 8
// and 12, and Theo 6, 6, 10 and 12.
pub fn open_planned() -> BrowserTab {
  tab = open_game(solo)
  tab.click("Roll the dice")
  assign(tab, [0, 3, 1])
  tab
}

// Plays the first round of the solo game, in which the laptop waits 3, the toaster 7 and the car 9.
// It goes like this, where a dot is a count, a dash is a hold, # is talk and X is an overlap.
//
//     laptop        ...#
//     car           ...-...--.---.-.##X
//     toaster       ...-...--.XX
//     baby monitor  ...-...--.X
//     alarm clock   .......--.XX
//     scale         ...-...--.XX#
//     TV            ...-......---.#
//     thermostat    .......--.---.-...X##
//     washer        ...-...##
pub fn open_breakfast() -> BrowserTab {
  tab = open_planned()
  tab.click("Everyone talk!")
  tab
}

// Plays the same positions in the tray in every round of the solo game.
pub fn play_whole_game() -> BrowserTab {
  tab = open_game(solo)
  for round in 1..=5 {
    tab.click("Roll the dice")
    assign(tab, [0, 3, 1])
    tab.click("Everyone talk!")
    tab.click("Skip to the end")
    tab.click(if round < 5 { "Next round" } else { "See who won" })
  }

  tab
}

// Guesses that a rival's gadget has this die, by its position in that rival's roll.
pub fn guess(tab: BrowserTab, gadget: Int, die: Int) {
  tab.click(css("#rival-die-{gadget / 3}-{die}"))
  tab.click(css("#rival-card-{gadget}"))
}

// The number that's guessed for each of the rivals' gadgets, from the top down, or else a dash.
pub fn guesses(tab: BrowserTab) -> Text {
  tab.texts(css(".guess"))
    .map(text => {
      number = text.replace("guess", "").trim()
      Text(if number == "" { "-" } else { number })
    })
    .join(" ")
}

// `open_planned`, with 12 guessed for Nan's scale, 8 for her baby monitor and 10 for Theo's washer.
pub fn open_half_guessed() -> BrowserTab {
  tab = open_planned()
  for (gadget, die) in [(5, 3), (3, 2), (8, 2)] { guess(tab, gadget, die) }
  tab
}

// What each of your cards says of its odds, and then the expected points.
pub fn figures(tab: BrowserTab) -> List<Text> { tab.texts(css(".card-odds, .expectation")) }

// The figures for `open_planned`, with no guesses.
pub const unguessed: List<Text> = [
  "Gets through 100%",
  "Gets through 5% Danger: Nan’s alarm clock",
  "Gets through 33% Danger: Nan’s scale",
  "Expect 1.8 points, over 576 ways",
]

// The figures for `open_half_guessed`.
pub const half_guessed: List<Text> = [
  "Gets through 100%",
  "Gets through 33% Danger: Nan’s alarm clock",
  "Gets through 67% Danger: Nan’s baby monitor",
  "Expect 3.3 points, over 12 ways",
]
