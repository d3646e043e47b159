import test_tabs { css, open_tab, wait }
import ./helpers { assign, open_breakfast, open_game, open_on_a_phone, solo, waits }
import ./rules/game { Game, finished, game_at }

with test_tabs

test "README.md's first round goes as it says" {
  tab = open_tab("/")
  tab.click("New game")
  tab.type(css("dialog input"), "7")
  tab.click("Move in")
  tab.click("Roll the dice")
  expect tab.texts(css(".rolled")) == ["3", "7", "7", "9"]
  for (die, gadget) in [(0, "Your laptop"), (3, "Your car"), (1, "Your toaster")] {
    tab.click(css("#die-{die}"))
    tab.click(gadget)
  }

  expect tab.is_visible("Expect 1.8 points, over 576 ways")
  tab.click("Everyone talk!")
  wait(11s)
  expect tab.texts(css(".total")) == ["1", "0", "3"]
  expect tab.has_text(css(".what-if"), "You could have scored 6,") and tab.is_enabled("Next round")
}

test "the rules open and close without disturbing a half-made plan" {
  tab = open_game(solo)
  tab.click("Roll the dice")
  assign(tab, [3])
  tab.click("How to play")
  expect tab.is_visible("Ties collide")
  tab.click("Got it")
  expect not tab.is_visible("Ties collide") and waits(tab) == ["9"]
}

test "the rules explain how to try a plan, and warn that rivals aren't random" {
  tab = open_game(solo)
  tab.click("How to play")
  expect tab.texts(css("dialog b")) == ["Guesses.", "Odds.", "Rehearsals."]
  expect tab.has_text(css("dialog"), "real rivals don’t choose at random")
  expect tab.has_text(css("dialog"), "When people share the device, rehearsals are silent")
}

test "the rules say what par is" {
  tab = open_game(solo)
  tab.click("How to play")
  expect tab.has_text(css("dialog"), "par, which is its expected points with no guesses")
}

test "planning and playback fit a phone, and playback starts with the house in view" {
  tab = open_game(solo)
  tab.resize(360, 600)
  tab.click("Roll the dice")
  assign(tab, [1, 0, 3])
  expect not tab.overflows_horizontally(css("main"))
  tab.click("Everyone talk!")
  wait(1s)
  expect tab.bounding_box(css(".house")).y >= 0.0
  tab.click("Skip to the end")
  expect not tab.overflows_horizontally(css("main"))
}

test "the header takes two rows on a phone" {
  set_time_limit(2m)
  for (game, has_touch) in [
    (Game(solo), false),
    (game_at(solo, :movie_night), true),
    (finished(solo), true),
  ] {
    // A touch screen has larger buttons.
    tab = open_on_a_phone(game, has_touch: has_touch)
    title = tab.bounding_box(css("h1"))
    tools = tab.bounding_box(css(".tools"))
    rounds = tab.bounding_box(css(".rounds"))
    expect title.x + title.width <= tools.x and tools.y < title.y + title.height
    expect tools.y + tools.height <= rounds.y

    // None of them wraps, or is cut off at the side.
    expect title.height <= 24.0 and tools.height <= 36.0 and rounds.height <= 32.0
    for box in tab.bounding_boxes(css("h1, .tools button, .rounds li")) {
      expect 0.0 <= box.x and box.x + box.width <= 360.0
    }

    tab.close()
  }
}

test "nothing breaks under random clicking" {
  set_time_limit(2m)
  open_game(solo).run_random_steps(60)
  open_breakfast().run_random_steps(60)
}
