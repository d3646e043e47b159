// A killed browser keeps its files, but its texts go back to how they were at some earlier moment.
import test_tabs { BrowserTab, css, open_blank_tab, open_tab, wait }
import ./helpers { assign, open_game, open_saved, solo, two_people }
import ./rules/game { game_at }

with test_tabs

type Texts = Map<Text, Text?>

fn texts_of(tab: BrowserTab) -> Texts {
  Map.of(tab.stored_keys(:local), key => (key, tab.stored(:local, key)))
}

// Kills the browser, and opens the page again with only these texts on the disk.
fn kill(tab: BrowserTab, on_disk: Texts) -> BrowserTab {
  tab.close()
  next = open_blank_tab()
  for key in next.stored_keys(:local) { next.store(:local, key, none) }
  for key, text in on_disk { next.store(:local, key, text) }
  next.visit("/")
  next
}

// The game that's saved, and what the page shows of it.
fn game_in(tab: BrowserTab) -> (Text?, List<Text>) {
  (tab.stored(:local, save_key), tab.texts(css("[aria-current=step], .total, .par, .go")))
}

type Move = lock_in | move_on | play_again | move_in

fn make(tab: BrowserTab, move: Move) {
  match move {
    :lock_in => {
      tab.click(css(".go"))
      assign(tab, [0, 3, 1])
      tab.click(css(".go"))
    }
    :move_on => {
      tab.click("Skip to the end")
      tab.click(css(".go"))
    }
    :play_again => tab.click("Play again in a new house")
    :move_in => {
      tab.click("New game")
      tab.type(css("dialog input"), "7")
      tab.click(css("dialog .primary"))
    }
  }
}

// After each move, the browser is killed once for every moment that its texts could go back to.
fn expect_to_outlast_kills(take first: BrowserTab, moves: [Move]) {
  var tab = first, moments: List<Texts> = [Map()]
  for made in 0..=moves.size {
    if made > 0 { make(tab, moves[made - 1]) }
    moments.push(texts_of(tab))
    newest = game_in(tab)
    wait(5s)
    for moment, on_disk in reverse moments {
      tab = kill(tab, on_disk)
      expect (made, moment, game_in(tab)) == (made, moment, newest)
    }

    tab.reload()
    expect game_in(tab) == newest
  }
}

test "from the first visit on, every move outlasts a killed browser" {
  set_time_limit(5m)
  expect_to_outlast_kills(open_tab("/"), [:move_in, :lock_in, :move_on, :lock_in, :move_in])
}

test "a saved game's last plans, its result and the next game outlast a killed browser" {
  set_time_limit(5m)
  tab = open_saved(game_at(two_people, :movie_night))
  expect_to_outlast_kills(tab, [:lock_in, :lock_in, :move_on, :play_again])
}

// What the page saved during lunch's playback, before it had a backup.
const old_lunch =
  `{"setup":{"number":7,"players":["person",{"computer":"dozy"},{"computer":"sharp"}]},`
    + `"earlier":[[{"dice":[0,3,1]},{"dice":[0,2,1]},{"dice":[2,3,0]}]],`
    + `"sealed":[{"dice":[0,3,1]},{"dice":[0,2,1]},{"dice":[2,3,0]}]}`

fn expect_lunch_as_it_was_played(tab: BrowserTab) {
  expect tab.texts(css("[aria-current=step]")) == ["Lunch"]
  tab.click("Skip to the end")
  expect tab.texts(css(".total")) == ["2", "3", "6"]
}

test "a game from before there were backups carries on, and doesn't come back once it's replaced" {
  set_time_limit(2m)
  tab = open_blank_tab()
  tab.store(:local, "game-2", old_lunch)
  tab.visit("/")
  expect_lunch_as_it_was_played(tab)
  tab.click("New game")
  tab.type(css("dialog input"), "48")
  tab.click("End it and move in")
  tab.reload()
  tab.click("New game")
  expect tab.has_text(css("dialog"), "You’re now in 48.")
}

test "the backup doesn't undo what was played in a tab that still has the older page" {
  set_time_limit(2m)
  first = open_game(solo)
  make(first, :lock_in)
  first.store(:local, save_key, old_lunch, is_heard: false)
  first.close()
  expect_lunch_as_it_was_played(open_tab("/"))
}

test "tabs that take turns to move all come back to the newest game, and still share it" {
  set_time_limit(2m)
  (first, second) = (open_game(solo), open_tab("/"))
  at_breakfast = texts_of(first)
  for (tab, move) in [(first, Move.lock_in), (second, Move.move_on), (first, Move.lock_in)] {
    make(tab, move)
  }

  wait(5s)
  first.close()
  (third, fourth) = (kill(second, at_breakfast), open_tab("/"))
  for tab in [third, fourth] { expect_lunch_as_it_was_played(tab) }
  fourth.click("Next round")
  expect third.texts(css("[aria-current=step]")) == ["Teatime"]
}

test "a damaged game and a damaged backup are each mended from the other" {
  set_time_limit(2m)
  tab = open_game(solo)
  for move in [Move.lock_in, Move.move_on, Move.lock_in] { make(tab, move) }
  tab.store_file(backup_key, each("damaged".bytes, [255]))
  tab.reload()
  expect_lunch_as_it_was_played(tab)
  wait(5s)
  var on_disk = texts_of(tab)
  on_disk[save_key] = "damaged"
  expect_lunch_as_it_was_played(kill(tab, on_disk))
}
