// The pars on the scoreboard.
import test_tabs { BrowserTab, css, open_blank_tab, wait }
import ../helpers {
  assign, figures, half_guessed, open_breakfast, open_game, open_half_guessed, open_saved, solo,
  three_people,
}
import ../rules/deal { Round }
import ../rules/game { Setup, with_lowest_dice }

with test_tabs

const at_breakfast: List<Text> = ["Par 1.8", "Par 1.8", "Par 4.6"]

fn pars(tab: BrowserTab) -> List<Text> { tab.texts(css(".par")) }

fn totals(tab: BrowserTab) -> Text { tab.texts(css(".total")).join(" ") }

test "the pars stay through playback, a what-if and a reload, and go with the round" {
  set_time_limit(2m)
  tab = open_breakfast()
  expect pars(tab) == at_breakfast
  always(
    () => pars(tab) == at_breakfast,
    () => {
      wait(3s)
      tab.type("Time slot", "11")
      for button in ["Skip to the end", "Replay", "Watch it", "Skip to the end"] {
        tab.click(button)
      }

      tab.click("Back to what happened")
    },
  )

  expect totals(tab) == "1 0 3"
  tab.reload()
  expect pars(tab) == at_breakfast
  tab.click("Skip to the end")
  tab.click("Next round")
  expect pars(tab) == []
}

test "guesses make no difference to a par, and a rehearsal has none" {
  tab = open_half_guessed()
  expect figures(tab) == half_guessed and pars(tab) == []
  tab.click("Rehearse")
  expect totals(tab) == "0 0 0" and pars(tab) == []
  tab.click("Back to planning")
  tab.click("Everyone talk!")
  expect pars(tab) == at_breakfast
}

test "another plan changes its owner's par, and nobody else's" {
  tab = open_game(solo)
  tab.click("Roll the dice")
  assign(tab, [1, 0, 3])
  tab.click("Everyone talk!")
  tab.click("Skip to the end")
  expect totals(tab) == "4 6 3" and pars(tab) == ["Par 4.4", "Par 1.8", "Par 4.6"]
}

test "each round has its own pars, and the final result has the game's" {
  set_time_limit(2m)
  tab = open_game(solo)
  for round in Round.all {
    tab.click("Roll the dice")
    assign(tab, [0, 3, 1])
    tab.click("Everyone talk!")
    if round == :lunch { expect pars(tab) == ["Par 1.5", "Par 1.7", "Par 3.9"] }
    if round == :movie_night { expect pars(tab) == ["Par 4.3", "Par 4.9", "Par 3.2"] }
    tab.click("Skip to the end")
    tab.click(if round == :movie_night { "See who won" } else { "Next round" })
  }

  expect totals(tab) == "8 14 16"
  expect pars(tab) == ["Game par 12.3", "Game par 16.5", "Game par 21.4"]
  wait(2s)
  tab.click("Play again in a new house")
  expect pars(tab) == []
}

test "a game that was finished and saved before there were pars has them" {
  tab = open_blank_tab()
  saved = `{"setup":{"number":7,"players":["person",{"computer":"dozy"},{"computer":"sharp"}]},`
    + `"earlier":[[{"dice":[0,3,1]},{"dice":[0,2,1]},{"dice":[2,3,0]}],`
    + `[{"dice":[0,3,1]},{"dice":[0,2,1]},{"dice":[2,3,0]}],`
    + `[{"dice":[0,3,1]},{"dice":[2,0,3]},{"dice":[1,0,3]}],`
    + `[{"dice":[0,3,1]},{"dice":[2,0,1]},{"dice":[2,0,1]}],`
    + `[{"dice":[0,3,1]},{"dice":[0,1,2]},{"dice":[2,3,0]}]],"sealed":[null,null,null]}`
  tab.store(:local, "game-2", saved)
  tab.visit("/")
  expect totals(tab) == "8 14 16"
  expect pars(tab) == ["Game par 12.3", "Game par 16.5", "Game par 21.4"]
  expect tab.stored(:local, "game-2") == saved
}

test "three people see no par until the last of them has locked in" {
  set_time_limit(2m)
  tab = open_game(Setup { ..three_people, number: 48 })
  for name in ["Robin", "Nan", "Theo"] {
    expect pars(tab) == []
    tab.click("I’m {name}")
    assign(tab, [0, 1, 2])
    expect pars(tab) == []
    tab.click(if name == "Theo" { "Everyone talk!" } else { "Lock in and pass it on" })
  }

  expect pars(tab) == ["Par 2.1", "Par 2.4", "Par 2.6"]
  tab.click("Skip to the end")
  tab.click("Next round")
  expect pars(tab) == []
}

test "a par of 2.25 shows as 2.3, and a whole one keeps its decimal" {
  expect pars(open_saved(with_lowest_dice(48, playing: :dinner)))
    == ["Par 2.3", "Par 4.0", "Par 2.0"]
}

test "a game's par isn't the sum of the five rounded ones" {
  tab = open_saved(with_lowest_dice(48))
  expect totals(tab) == "20 16 16"
  expect pars(tab) == ["Game par 16.6", "Game par 11.4", "Game par 13.8"]
}

// Each name, gain, score and par is whole, inside its player's box and clear of the others.
fn expect_readable(tab: BrowserTab) {
  expect pars(tab).size == 3
  for width in [360, 601, 961, 1280] {
    tab.resize(width, 640)
    wait(1s)
    for part in ["html", "main"] { expect not tab.overflows_horizontally(css(part)) }
    for seat in 0..3 {
      player = ".scoreboard .seat-{seat}"
      box = tab.bounding_box(css(player))
      expect 0.0 <= box.x and box.x + box.width <= F64(width)
      expect tab.bounding_box(css("{player} .par")).height
        < tab.bounding_box(css("{player} .total")).height

      parts = tab.bounding_boxes(css("{player} > *"))
      for i, part in parts {
        expect box.x <= part.x and part.x + part.width <= box.x + box.width
        expect box.y <= part.y and part.y + part.height <= box.y + box.height
        for other in parts[..i] {
          across = min(part.x + part.width, other.x + other.width) - max(part.x, other.x)
          down = min(part.y + part.height, other.y + other.height) - max(part.y, other.y)
          expect across <= 0.0 or down <= 0.0
        }
      }
    }
  }
}

test "the scoreboard can be read at any width, while a round plays and at the final result" {
  set_time_limit(2m)
  playing = open_breakfast()
  playing.type("Time slot", "11")
  expect playing.texts(css(".gain")) == ["+1", "+2"]
  expect_readable(playing)
  playing.close()
  expect_readable(open_saved(with_lowest_dice(48)))
}

test "the longest name fits with a gain and a score of two digits" {
  set_time_limit(2m)
  tab = open_saved(with_lowest_dice(12, playing: :movie_night))
  tab.click("Skip to the end")
  expect tab.texts(css(".seat-0 .gain")) == ["+12"]
  expect_readable(tab)
}
