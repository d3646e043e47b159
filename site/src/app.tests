import json
import test_tabs { BrowserTab, css, open_blank_tab, open_tab, wait }
import ./helpers { assign, open_breakfast, open_game, open_on_a_phone, open_saved, solo, waits }
import ./rules/deal { all_plans }
import ./rules/game { Game, Setup, finished, game_at, save_key }

with test_tabs

test "the rules open and close without disturbing a half-made plan" {
  tab = open_game(solo)
  tab.click("Roll the dice")
  assign(tab, [3])
  tab.click("How to play")
  expect tab.is_visible("Ties collide")
  tab.click("Got it")
  expect not tab.is_visible("Ties collide") and waits(tab) == ["9"]
}

test "the rules explain how to try a plan, and warn that rivals aren't random" {
  tab = open_game(solo)
  tab.click("How to play")
  expect tab.texts(css("dialog b")) == ["Guesses.", "Odds.", "Rehearsals."]
  expect tab.has_text(css("dialog"), "real rivals don’t choose at random")
  expect tab.has_text(css("dialog"), "When people share the device, rehearsals are silent")
}

test "the rules say what par is" {
  tab = open_game(solo)
  tab.click("How to play")
  expect tab.has_text(css("dialog"), "par, which is its expected points with no guesses")
}

test "two tabs share one game, and only the first plan counts" {
  set_time_limit(2m)
  first = open_game(solo)
  second = open_tab("/")
  for (tab, dice) in [(second, [0, 1, 2]), (first, [0, 3, 1])] {
    tab.click("Roll the dice")
    assign(tab, dice)
  }

  first.click("Everyone talk!")
  second.click("Skip to the end")
  expect second.texts(css(".total")) == ["1", "0", "3"]
}

// A tab that's frozen doesn't hear of what the others save.
fn move_on_unheard(tab: BrowserTab, game: Game) {
  tab.store(:local, save_key, json.encode(game), is_heard: false)
}

test "a tab that has fallen behind can't put breakfast's plan on lunch's dice" {
  tab = open_game(solo)
  tab.click("Roll the dice")
  assign(tab, [0, 3, 1])
  at_lunch = game_at(solo, :lunch)
  move_on_unheard(tab, at_lunch)
  tab.click("Everyone talk!")
  expect tab.stored(:local, save_key) == json.encode(at_lunch)
  expect tab.texts(css("[aria-current=step]")) == ["Lunch"] and tab.is_visible("Roll the dice")
}

test "a tab that has fallen behind can't skip a round that it hasn't shown" {
  tab = open_breakfast()
  tab.click("Skip to the end")
  var at_lunch = game_at(solo, :lunch)
  at_lunch.seal(0, all_plans[0])
  move_on_unheard(tab, at_lunch)
  tab.click("Next round")
  expect tab.stored(:local, save_key) == json.encode(at_lunch)
  expect tab.texts(css("[aria-current=step]")) == ["Lunch"] and tab.is_disabled("Next round")
}

test "a tab that's still on the last game's result can't wipe out the next game" {
  set_time_limit(2m)
  tab = open_saved(finished(solo))
  next = game_at(Setup { ..solo, number: 9 }, :dinner)
  move_on_unheard(tab, next)
  wait(2s)
  tab.click("Play again in a new house")
  expect tab.stored(:local, save_key) == json.encode(next)
  expect tab.texts(css("[aria-current=step]")) == ["Dinner"]
}

type Move = lock_in | move_on | play_again | move_in | end_it

// Opens a game in which this move is one click away, and returns what to click.
fn about_to(move: Move) -> (BrowserTab, Text) {
  match move {
    :lock_in => {
      tab = open_game(solo)
      tab.click("Roll the dice")
      assign(tab, [0, 3, 1])
      (tab, "Everyone talk!")
    }
    :move_on => {
      tab = open_breakfast()
      tab.click("Skip to the end")
      (tab, "Next round")
    }
    :play_again => {
      tab = open_saved(finished(solo))
      wait(2s)
      (tab, "Play again in a new house")
    }
    :move_in => {
      tab = open_game(solo)
      tab.click("New game")
      (tab, "Move in")
    }
    :end_it => {
      tab = open_saved(game_at(solo, :lunch))
      tab.click("New game")
      (tab, "End it and move in")
    }
  }
}

test "every move is saved, unless it would change a game that its tab hasn't shown" {
  set_time_limit(3m)
  for move in Move.all {
    for newer in [none, some(game_at(solo, :teatime)), some(Game(Setup { ..solo, number: 9 }))] {
      (tab, button) = about_to(move)
      if newer is some(game) { move_on_unheard(tab, game) }
      before = tab.stored(:local, save_key)
      tab.click(button)
      expect (move, tab.stored(:local, save_key) == before) == (move, newer is not none)
      tab.close()
    }
  }
}

test "a saved game that's damaged, or uses a die twice, gives way to a new one" {
  setup = `"setup":{"number":7,"players":["person","person","person"]},"earlier":[]`
  for (sealed, is_sound) in [("[0,1,2]", true), ("[0,0,2]", false), ("[0,1", false)] {
    tab = open_blank_tab(browser: sealed)
    tab.store(:local, save_key, "\{{setup},\"sealed\":[\{\"dice\":{sealed}},null,null]}")
    tab.visit("/")
    expect tab.is_visible(if is_sound { "I’m Nan" } else { "Roll the dice" })
    tab.click(css(".go"))
    assign(tab, [0, 1, 2])
    tab.click(css(".go"))
    expect tab.is_visible(if is_sound { "I’m Theo" } else { "Skip to the end" })
  }
}

test "a saved game that lacks a computer's plan gives way, and nobody is asked to make it" {
  setup = `"setup":{"number":7,"players":["person",{"computer":"dozy"},"person"]},"earlier":[]`
  for (nans, button) in [(`{"dice":[0,1,2]}`, "I’m Theo"), ("null", "Roll the dice")] {
    tab = open_blank_tab(browser: nans)
    tab.store(:local, save_key, "\{{setup},\"sealed\":[\{\"dice\":[0,1,2]},{nans},null]}")
    tab.visit("/")
    expect tab.texts(css(".go")) == [button]
  }
}

// These plans scored 5, 3 and 1 at breakfast, in what was house 7 when they were saved.
test "a game that was saved under an earlier name gives way, and isn't scored again" {
  setup = `"setup":{"number":7,"players":["person",{"computer":"dozy"},{"computer":"sharp"}]}`
  breakfast = `[{"dice":[1,0,3]},{"dice":[3,2,0]},{"dice":[0,3,2]}]`
  at_lunch = `"sealed":[null,{"dice":[1,3,0]},{"dice":[2,3,0]}]`
  for progress in [
    "\"earlier\":[],\"sealed\":{breakfast}",
    "\"earlier\":[{breakfast}],{at_lunch}",
  ] {
    tab = open_blank_tab(browser: progress)
    tab.store(:local, "game", "\{{setup},{progress}}")
    tab.visit("/")
    expect tab.texts(css("[aria-current=step]")) == ["Breakfast"]
    expect tab.texts(css(".total")) == ["0", "0", "0"] and tab.is_visible("Roll the dice")
  }
}

test "the game goes on when the browser can't save it" {
  tab = open_game(solo)
  tab.set_storage_full(true)
  tab.click("Roll the dice")
  assign(tab, [1, 0, 3])
  tab.click("Everyone talk!")
  expect tab.is_visible("Skip to the end")
}

test "a new game can be started when the browser can't save it, or can't read the last one" {
  set_time_limit(2m)
  for is_full in [true, false] {
    tab = open_game(solo)
    if is_full { tab.set_storage_full(true) } else { tab.store(:local, save_key, "damaged") }
    for (number, dice) in [("1", "1 4 10 11"), ("2", "2 2 7 9")] {
      tab.click("New game")
      tab.type(css("dialog input"), number)
      tab.click("Move in")
      tab.click("Roll the dice")
      expect tab.texts(css(".rolled")).join(" ") == dice
    }

    tab.set_storage_full(false)
    tab.close()
  }
}

test "planning and playback fit a phone, and playback starts with the house in view" {
  tab = open_game(solo)
  tab.resize(360, 600)
  tab.click("Roll the dice")
  assign(tab, [1, 0, 3])
  expect not tab.overflows_horizontally(css("main"))
  tab.click("Everyone talk!")
  wait(1s)
  expect tab.bounding_box(css(".house")).y >= 0.0
  tab.click("Skip to the end")
  expect not tab.overflows_horizontally(css("main"))
}

test "the header takes two rows on a phone" {
  set_time_limit(2m)
  for (game, has_touch) in [
    (Game(solo), false),
    (game_at(solo, :movie_night), true),
    (finished(solo), true),
  ] {
    // A touch screen has larger buttons.
    tab = open_on_a_phone(game, has_touch: has_touch)
    title = tab.bounding_box(css("h1"))
    tools = tab.bounding_box(css(".tools"))
    rounds = tab.bounding_box(css(".rounds"))
    expect title.x + title.width <= tools.x and tools.y < title.y + title.height
    expect tools.y + tools.height <= rounds.y

    // None of them wraps, or is cut off at the side.
    expect title.height <= 24.0 and tools.height <= 36.0 and rounds.height <= 32.0
    for box in tab.bounding_boxes(css("h1, .tools button, .rounds li")) {
      expect 0.0 <= box.x and box.x + box.width <= 360.0
    }

    tab.close()
  }
}

test "nothing breaks under random clicking" {
  set_time_limit(2m)
  open_game(solo).run_random_steps(60)
  open_breakfast().run_random_steps(60)
}
