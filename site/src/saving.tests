// Saving the game, sharing it between tabs, and getting it back from its backup.
import test_tabs { BrowserTab, css, open_blank_tab, open_tab, wait }
import ./helpers { assign, open_breakfast, open_game, open_planned, open_saved, solo, two_people }
import ./rules/deal { all_plans }
import ./rules/game { Setup, finished, game_at }

with test_tabs

type Move = lock_in | move_on | play_again | move_in | end_it

// Takes every step of a move but the last, and returns what's left to click.
fn get_ready(tab: BrowserTab, move: Move) -> Text {
  match move {
    :lock_in => {
      tab.click(css(".go"))
      assign(tab, [0, 3, 1])
      css(".go")
    }
    :move_on => {
      tab.click("Skip to the end")
      css(".go")
    }
    :play_again => {
      wait(2s)
      "Play again in a new house"
    }
    :move_in | :end_it => {
      tab.click("New game")
      tab.type(css("dialog input"), "7")
      if move == :move_in { "Move in" } else { "End it and move in" }
    }
  }
}

fn make(tab: BrowserTab, move: Move) { tab.click(get_ready(tab, move)) }

test "two tabs share one game, and only the first plan counts" {
  set_time_limit(2m)
  first = open_game(solo)
  second = open_tab("/")
  for (tab, dice) in [(second, [0, 1, 2]), (first, [0, 3, 1])] {
    tab.click("Roll the dice")
    assign(tab, dice)
  }

  first.click("Everyone talk!")
  second.click("Skip to the end")
  expect second.texts(css(".total")) == ["1", "0", "3"]
}

// A tab that's frozen doesn't hear of what the others save.
fn move_on_unheard(tab: BrowserTab, game: Game) {
  tab.store(:local, save_key, json.encode(game), is_heard: false)
}

test "a tab that has fallen behind can't put breakfast's plan on lunch's dice" {
  tab = open_planned()
  at_lunch = game_at(solo, :lunch)
  move_on_unheard(tab, at_lunch)
  tab.click("Everyone talk!")
  expect tab.stored(:local, save_key) == json.encode(at_lunch)
  expect tab.texts(css("[aria-current=step]")) == ["Lunch"] and tab.is_visible("Roll the dice")
}

test "a tab that has fallen behind can't skip a round that it hasn't shown" {
  tab = open_breakfast()
  tab.click("Skip to the end")
  var at_lunch = game_at(solo, :lunch)
  at_lunch.seal(0, all_plans[0])
  move_on_unheard(tab, at_lunch)
  tab.click("Next round")
  expect tab.stored(:local, save_key) == json.encode(at_lunch)
  expect tab.texts(css("[aria-current=step]")) == ["Lunch"] and tab.is_disabled("Next round")
}

test "a tab that's still on the last game's result can't wipe out the next game" {
  set_time_limit(2m)
  tab = open_saved(finished(solo))
  next = game_at(Setup { ..solo, number: 9 }, :dinner)
  move_on_unheard(tab, next)
  wait(2s)
  tab.click("Play again in a new house")
  expect tab.stored(:local, save_key) == json.encode(next)
  expect tab.texts(css("[aria-current=step]")) == ["Dinner"]
}

// Opens a game in which this move can be made, and would change what's saved.
fn open_before(move: Move) -> BrowserTab {
  match move {
    :lock_in => open_game(solo)
    :move_on => open_breakfast()
    :play_again => open_saved(finished(solo))
    :move_in => open_game(Setup { ..solo, number: 8 })
    :end_it => open_saved(game_at(solo, :lunch))
  }
}

test "every move is saved, unless it would change a game that its tab hasn't shown" {
  set_time_limit(3m)
  for move in Move.all {
    for newer in [none, some(game_at(solo, :teatime)), some(Game(Setup { ..solo, number: 9 }))] {
      tab = open_before(move)
      button = get_ready(tab, move)
      if newer is some(game) { move_on_unheard(tab, game) }
      before = tab.stored(:local, save_key)
      tab.click(button)
      expect (move, tab.stored(:local, save_key) == before) == (move, newer is not none)
      tab.close()
    }
  }
}

test "a saved game that's damaged, or uses a die twice, gives way to a new one" {
  seating = `"setup":{"number":7,"players":["person","person","person"]},"earlier":[]`
  for (sealed, is_sound) in [("[0,1,2]", true), ("[0,0,2]", false), ("[0,1", false)] {
    tab = open_blank_tab(browser: sealed)
    tab.store(:local, save_key, "\{{seating},\"sealed\":[\{\"dice\":{sealed}},null,null]}")
    tab.visit("/")
    expect tab.is_visible(if is_sound { "I’m Nan" } else { "Roll the dice" })
    tab.click(css(".go"))
    assign(tab, [0, 1, 2])
    tab.click(css(".go"))
    expect tab.is_visible(if is_sound { "I’m Theo" } else { "Skip to the end" })
  }
}

test "a saved game that lacks a computer's plan gives way, and nobody is asked to make it" {
  seating = `"setup":{"number":7,"players":["person",{"computer":"dozy"},"person"]},"earlier":[]`
  for (nans, button) in [(`{"dice":[0,1,2]}`, "I’m Theo"), ("null", "Roll the dice")] {
    tab = open_blank_tab(browser: nans)
    tab.store(:local, save_key, "\{{seating},\"sealed\":[\{\"dice\":[0,1,2]},{nans},null]}")
    tab.visit("/")
    expect tab.texts(css(".go")) == [button]
  }
}

// These plans scored 5, 3 and 1 at breakfast, in what was house 7 when they were saved.
test "a game that was saved under an earlier name gives way, and isn't scored again" {
  seating = `"setup":{"number":7,"players":["person",{"computer":"dozy"},{"computer":"sharp"}]}`
  breakfast = `[{"dice":[1,0,3]},{"dice":[3,2,0]},{"dice":[0,3,2]}]`
  at_lunch = `"sealed":[null,{"dice":[1,3,0]},{"dice":[2,3,0]}]`
  for progress in [
    "\"earlier\":[],\"sealed\":{breakfast}",
    "\"earlier\":[{breakfast}],{at_lunch}",
  ] {
    tab = open_blank_tab(browser: progress)
    tab.store(:local, "game", "\{{seating},{progress}}")
    tab.visit("/")
    expect tab.texts(css("[aria-current=step]")) == ["Breakfast"]
    expect tab.texts(css(".total")) == ["0", "0", "0"] and tab.is_visible("Roll the dice")
  }
}

test "the game goes on when the browser can't save it" {
  tab = open_game(solo)
  tab.set_storage_full(true)
  tab.click("Roll the dice")
  assign(tab, [1, 0, 3])
  tab.click("Everyone talk!")
  expect tab.is_visible("Skip to the end")
}

test "a new game can be started when the browser can't save it, or can't read the last one" {
  set_time_limit(2m)
  for is_full in [true, false] {
    tab = open_game(solo)
    if is_full { tab.set_storage_full(true) } else { tab.store(:local, save_key, "damaged") }
    for (number, dice) in [("1", "1 4 10 11"), ("2", "2 2 7 9")] {
      tab.click("New game")
      tab.type(css("dialog input"), number)
      tab.click("Move in")
      tab.click("Roll the dice")
      expect tab.texts(css(".rolled")).join(" ") == dice
    }

    tab.set_storage_full(false)
    tab.close()
  }
}

// A killed browser keeps its files, but its texts go back to how they were at some earlier moment.
type Texts = Map<Text, Text?>

fn texts_of(tab: BrowserTab) -> Texts {
  Map.of(tab.stored_keys(:local), key => (key, tab.stored(:local, key)))
}

// Kills the browser, and opens the page again with only these texts on the disk.
fn kill(tab: BrowserTab, on_disk: Texts) -> BrowserTab {
  tab.close()
  next = open_blank_tab()
  for key in next.stored_keys(:local) { next.store(:local, key, none) }
  for key, text in on_disk { next.store(:local, key, text) }
  next.visit("/")
  next
}

// The game that's saved, and what the page shows of it.
fn game_in(tab: BrowserTab) -> (Text?, List<Text>) {
  (tab.stored(:local, save_key), tab.texts(css("[aria-current=step], .total, .par, .go")))
}

// After each move, the browser is killed once for every moment that its texts could go back to.
fn expect_to_outlast_kills(take first: BrowserTab, moves: [Move]) {
  var tab = first, moments: List<Texts> = [Map()]
  for made in 0..=moves.size {
    if made > 0 { make(tab, moves[made - 1]) }
    moments.push(texts_of(tab))
    newest = game_in(tab)
    wait(5s)
    for moment, on_disk in reverse moments {
      tab = kill(tab, on_disk)
      expect (made, moment, game_in(tab)) == (made, moment, newest)
    }

    tab.reload()
    expect game_in(tab) == newest
  }
}

test "from the first visit on, every move outlasts a killed browser" {
  set_time_limit(5m)
  expect_to_outlast_kills(open_tab("/"), [:move_in, :lock_in, :move_on, :lock_in, :end_it])
}

test "a saved game's last plans, its result and the next game outlast a killed browser" {
  set_time_limit(5m)
  tab = open_saved(game_at(two_people, :movie_night))
  expect_to_outlast_kills(tab, [:lock_in, :lock_in, :move_on, :play_again])
}

// What the page saved during lunch's playback, before it had a backup.
const old_lunch =
  `{"setup":{"number":7,"players":["person",{"computer":"dozy"},{"computer":"sharp"}]},`
    + `"earlier":[[{"dice":[0,3,1]},{"dice":[0,2,1]},{"dice":[2,3,0]}]],`
    + `"sealed":[{"dice":[0,3,1]},{"dice":[0,2,1]},{"dice":[2,3,0]}]}`

fn expect_lunch_as_it_was_played(tab: BrowserTab) {
  expect tab.texts(css("[aria-current=step]")) == ["Lunch"]
  tab.click("Skip to the end")
  expect tab.texts(css(".total")) == ["2", "3", "6"]
}

test "a game from before there were backups carries on, and doesn't come back once it's replaced" {
  set_time_limit(2m)
  tab = open_blank_tab()
  tab.store(:local, "game-2", old_lunch)
  tab.visit("/")
  expect_lunch_as_it_was_played(tab)
  tab.click("New game")
  tab.type(css("dialog input"), "48")
  tab.click("End it and move in")
  tab.reload()
  tab.click("New game")
  expect tab.has_text(css("dialog"), "You’re now in 48.")
}

test "a backup from an earlier page is read, and the next is written in the same form" {
  set_time_limit(2m)
  tab = open_game(solo)
  tab.store(:local, "game-2-saves", "2")
  tab.store_file("game-2-backup", "\{\"game\":{old_lunch},\"saves\":3}".bytes)
  tab.reload()
  expect_lunch_as_it_was_played(tab)
  tab.click("Next round")
  wait(5s)
  at_teatime = tab.stored(:local, "game-2") else panic("the game wasn't saved")
  expect tab.stored(:local, "game-2-saves") == "4"
  expect tab.stored_file("game-2-backup")?.text() == "\{\"game\":{at_teatime},\"saves\":4}"
}

test "the backup doesn't undo what was played in a tab that still has the older page" {
  set_time_limit(2m)
  first = open_game(solo)
  make(first, :lock_in)
  first.store(:local, save_key, old_lunch, is_heard: false)
  first.close()
  expect_lunch_as_it_was_played(open_tab("/"))
}

test "tabs that take turns to move all come back to the newest game, and still share it" {
  set_time_limit(2m)
  (first, second) = (open_game(solo), open_tab("/"))
  at_breakfast = texts_of(first)
  for (tab, move) in [(first, Move.lock_in), (second, Move.move_on), (first, Move.lock_in)] {
    make(tab, move)
  }

  wait(5s)
  first.close()
  (third, fourth) = (kill(second, at_breakfast), open_tab("/"))
  for tab in [third, fourth] { expect_lunch_as_it_was_played(tab) }
  fourth.click("Next round")
  expect third.texts(css("[aria-current=step]")) == ["Teatime"]
}

test "a damaged game and a damaged backup are each mended from the other" {
  set_time_limit(2m)
  tab = open_game(solo)
  for move in [Move.lock_in, Move.move_on, Move.lock_in] { make(tab, move) }
  tab.store_file(backup_key, each("damaged".bytes, [255]))
  tab.reload()
  expect_lunch_as_it_was_played(tab)
  wait(5s)
  var on_disk = texts_of(tab)
  on_disk[save_key] = "damaged"
  expect_lunch_as_it_was_played(kill(tab, on_disk))
}
