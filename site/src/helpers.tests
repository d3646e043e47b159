import json
import test_tabs { BrowserTab, css, open_blank_tab }
import ./rules/game { Game, Setup }

pub const solo = Setup { number: 7, players: [:person, :computer(:dozy), :computer(:sharp)] }
pub const two_people = Setup { number: 7, players: [:person, :person, :computer(:sharp)] }

pub fn open_game(setup: Setup) -> BrowserTab {
  tab = open_blank_tab()
  tab.store(:local, "game", json.encode(Game(setup)))
  tab.visit("/")
  tab
}

// Puts these dice, by their positions in the tray, on the gadgets from top to bottom.
pub fn assign(tab: BrowserTab, dice: [Int]) {
  for place, die in dice {
    tab.click(css("#die-{die}"))
    tab.click(css("#card-{place}"))
  }
}
