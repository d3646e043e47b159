// A killed browser keeps its files, but its texts go back to how they were at some earlier moment.
import json
import test_tabs { BrowserTab, css, open_blank_tab, open_tab, wait }
import ./helpers { assign, open_saved, two_people }
import ./rules/game { game_at }

with test_tabs

type Texts = Map<Text, Text?>

fn texts_of(tab: BrowserTab) -> Texts {
  Map.of(tab.stored_keys(:local), key => (key, tab.stored(:local, key)))
}

// Kills the browser, and opens the page again with only these texts on the disk.
fn kill(tab: BrowserTab, on_disk: Texts) -> BrowserTab {
  tab.close()
  next = open_blank_tab()
  for key in next.stored_keys(:local) { next.store(:local, key, none) }
  for key, text in on_disk { next.store(:local, key, text) }
  next.visit("/")
  next
}

// The game that's saved, and what the page shows of it.
fn game_in(tab: BrowserTab) -> (Text?, List<Text>) {
  (tab.stored(:local, save_key), tab.texts(css("[aria-current=step], .total, .par, .go")))
}

type Move = lock_in | move_on | play_again | move_in

fn make(tab: BrowserTab, move: Move) {
  match move {
    :lock_in => {
      tab.click(css(".go"))
      assign(tab, [0, 3, 1])
      tab.click(css(".go"))
    }
    :move_on => {
      tab.click("Skip to the end")
      tab.click(css(".go"))
    }
    :play_again => tab.click("Play again in a new house")
    :move_in => {
      tab.click("New game")
      tab.type(css("dialog input"), "7")
      tab.click(css("dialog .primary"))
    }
  }
}

// After each move, the browser is killed once for every moment that its texts could go back to.
fn expect_to_outlast_kills(take first: BrowserTab, moves: [Move]) {
  var tab = first, moments: List<Texts> = [Map()]
  for made in 0..=moves.size {
    if made > 0 { make(tab, moves[made - 1]) }
    moments.push(texts_of(tab))
    wait(5s)
    newest = game_in(tab)
    for moment, on_disk in reverse moments {
      tab = kill(tab, on_disk)
      expect (made, moment, game_in(tab)) == (made, moment, newest)
    }

    tab.reload()
    expect game_in(tab) == newest
  }
}

test "from the first visit on, every move outlasts a killed browser" {
  set_time_limit(5m)
  expect_to_outlast_kills(open_tab("/"), [:move_in, :lock_in, :move_on, :lock_in, :move_in])
}

test "a saved game's last plans, its result and the next game outlast a killed browser" {
  set_time_limit(5m)
  tab = open_saved(game_at(two_people, :movie_night))
  expect_to_outlast_kills(tab, [:lock_in, :lock_in, :move_on, :play_again])
}
