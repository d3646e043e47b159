import json
import test_tabs { BrowserTab, css, wait }
import ../helpers { open_saved, play_whole_game, solo }
import ../rules/deal { all_plans }
import ../rules/game { Game, finished, game_at, save_key, with_lowest_dice }
import ../rules/house

with test_tabs

// These figures were worked out apart from this program, from the dice that each gadget was given.
test "a whole game ends with the right winner, scores and awards" {
  set_time_limit(2m)
  tab = play_whole_game()
  expect tab.texts(css(".verdict")) == ["Theo wins!"]
  expect tab.texts(css(".total")) == ["8", "14", "16"]
  expect tab.texts(css("td.seat-0")) == ["1", "1", "0", "0", "6"]
  expect tab.texts(css("td.seat-1")) == ["0", "3", "3", "2", "6"]
  expect tab.texts(css("td.seat-2")) == ["3", "3", "5", "5", "0"]
  expect tab.has_text(
    css("tbody tr:first-child"),
    "The toaster, the baby monitor and the alarm clock ruined the diet plan",
  )
  expect tab.texts(css(".status-badge text")) == ["+2", "+6", "+4", "+10", "+1", "+6", "+9"]
  expect tab.texts(css(".awards li")) == [
    "Star of the house Nan’s scale delivered 10 points.",
    "Biggest menace Your toaster ruined 19 points.",
    "Most patient Nan’s scale held back for 65 slots.",
  ]

  tab.reload()
  expect tab.is_visible("Theo wins!")
  wait(2s)
  tab.click("Play again in a new house")
  expect tab.texts(css(".total")) == ["0", "0", "0"] and tab.is_visible("Roll the dice")
}

test "two digits fit inside their badge" {
  set_time_limit(2m)
  tab = play_whole_game()
  nans_scale = tab.texts(css(".status-badge text")).find("+10") else panic("there's no +10")
  for width in [360, 1280] {
    tab.resize(width, 640)
    text = tab.bounding_boxes(css(".status-badge text"))[nans_scale]
    badge = tab.bounding_boxes(css(".status-badge .delivered"))[nans_scale]
    radius = badge.width / 2.0

    // The badge is round, so it's the text's corners that have to be inside.
    for x in [text.x, text.x + text.width] {
      for y in [text.y, text.y + text.height] {
        (across, down) = (x - badge.x - radius, y - badge.y - radius)
        expect across * across + down * down <= radius * radius
      }
    }
  }
}

test "a tie for the most points is a shared win" {
  tab = open_saved(with_lowest_dice(26))
  expect tab.texts(css(".total")) == ["6", "15", "15"]
  expect tab.texts(css(".verdict")) == ["Nan and Theo share the win!"]
}

test "three can share the win, and the same three play again" {
  tab = open_saved(with_lowest_dice(161))
  expect tab.texts(css(".total")) == ["10", "10", "10"]
  expect tab.texts(css(".verdict")) == ["Robin, Nan and Theo share the win!"]
  wait(3s)
  tab.click("Play again in a new house")
  expect tab.texts(css(".briefing h2, .briefing p"))
    == ["Robin’s turn", "Pass the device to Robin. Everyone else, look away."]
  tab.click("New game")
  expect [0, 1, 2].all(seat => tab.value(css(".sitters .seat-{seat} select")) == "person")
}

test "a tied award is shared, under one title" {
  tab = open_saved(with_lowest_dice(1))
  expect tab.texts(css(".total")) == ["18", "21", "8"]
  expect tab.texts(css(".awards li")) == [
    "Star of the house Robin’s alarm clock and Nan’s laptop delivered 11 points each.",
    "Biggest menace Theo’s toaster ruined 24 points.",
    "Most patient Robin’s washer held back for 61 slots.",
  ]
}

test "five holders can all be read on a phone" {
  tab = open_saved(with_lowest_dice(155))
  tab.resize(360, 640)
  star = ".awards li:first-child"
  expect tab.texts(css(".total")) == ["13", "12", "9"]
  expect tab.texts(css(star)) == [
    "Star of the house Robin’s thermostat, Robin’s baby monitor, Nan’s freezer, Nan’s speaker and "
      + "Theo’s laptop delivered 5 points each.",
  ]
  expect [0, 1, 2].map(seat => tab.count(css("{star} .emblem.seat-{seat}"))) == [2, 2, 1]

  // The page clips what sticks out at its sides, so the boxes are measured too.
  for part in ["html", "main", ".awards"] { expect not tab.overflows_horizontally(css(part)) }
  row = tab.bounding_box(css(star))
  for box in tab.bounding_boxes(css("{star} span")) {
    expect 0.0 <= box.x and box.x + box.width <= 360.0
    expect row.y <= box.y and box.y + box.height <= row.y + row.height
  }
}

test "the menace is the one that does the harm, and not the one that's cut off" {
  for (number, totals, menace) in [
    (25, "8 15 16", "Robin’s toaster and Robin’s console ruined 18 points each."),
    (48, "20 16 16", "Nan’s vacuum and Nan’s baby monitor ruined 13 points each."),
  ] {
    tab = open_saved(with_lowest_dice(number))
    expect tab.texts(css(".total")).join(" ") == totals
    expect tab.texts(css(".awards li"))[1] == "Biggest menace {menace}"
    tab.close()
  }
}

test "two more clicks where See who won was leave the result, and a later one starts a new game" {
  set_time_limit(2m)
  tab = play_whole_game()
  for pause in [500ms, 1s] {
    wait(pause)
    click_again(tab)
    expect tab.texts(css(".total")) == ["8", "14", "16"]
    expect tab.has_text(css(".caption"), "house 7 ")
  }

  wait(1500ms)
  click_again(tab)
  expect tab.texts(css(".total")) == ["0", "0", "0"] and tab.is_visible("Roll the dice")
}

// Clicks wherever the pointer was left.
fn click_again(tab: BrowserTab) {
  tab.pointer_down()
  tab.pointer_up()
}

type Arrival = own_click | reload | other_tab | other_result

// Gives a tab in which a final result has only just appeared.
fn arrive(arrival: Arrival) -> BrowserTab {
  var last_round = game_at(solo, :movie_night)
  last_round.seal(0, all_plans[0])
  tab = open_saved(if arrival is :own_click | :other_tab { last_round } else { finished(solo) })
  wait(30s)
  match arrival {
    :own_click => tab.click("See who won")
    :reload => tab.reload()
    :other_tab | :other_result => tab.store(:local, save_key, json.encode(with_lowest_dice(7)))
  }

  tab
}

test "however a result appears, only New game can replace it for its first two seconds" {
  set_time_limit(2m)
  tab = arrive(each(Arrival.own_click, :reload, :other_tab, :other_result))
  for _ in 0..19 {
    expect tab.count(css("main button:enabled")) == 0 and tab.is_enabled("New game")
    wait(100ms)
  }

  expect tab.is_disabled("Play again in a new house")
  wait(100ms)
  tab.click("Play again in a new house")
  expect tab.texts(css(".total")) == ["0", "0", "0"]
}

// Every cell is inside the table's panel and holds all its words, and nothing scrolls sideways.
fn expect_table_to_fit(tab: BrowserTab, width: Int) {
  tab.resize(width, 1180)
  panel = tab.bounding_box(css(".wide-area"))
  cells = tab.bounding_boxes(css("tbody td"))
  outside = cells.count(cell => cell.x < panel.x or cell.x + cell.width > panel.x + panel.width)
  expect (width, cells.size, outside) == (width, 25, 0) and panel.x + panel.width <= F64(width)
  expect (width, tab.overflows_horizontally(css("html, .wide-area, .wide-area *")))
    == (width, false)
}

test "on a tablet, the final table shows a long name and all three scores" {
  set_time_limit(2m)
  tab = open_saved(with_lowest_dice(7, players: solo.players))
  for width in [820, 360, 768, 900, 1024, 1280] {
    expect_table_to_fit(tab, width)
    expect tab.texts(css("td[class*='seat-']")).join(" ") == "1 0 6 0 1 7 0 5 3 5 7 10 4 6 0"
    expect tab.has_text(
      css("tbody tr:first-child"),
      "The toaster, the baby monitor, the alarm clock and the scale ruined the map update",
    )
  }
}

fn longest_name(game: Game) -> Int {
  history = standings.history(house.generate(game.setup.number), game)
  history.map(aired => story.headline(aired).size).max() else 0
}

test "the final table fits at any width, even with the longest name from 200 houses" {
  set_time_limit(3m)
  games = List.filled_by(200, i => with_lowest_dice(i + 1))
  tab = open_saved(games.max_by(game => longest_name(game)) else panic("there are games"))
  for width in 360..=1280 by 10 { expect_table_to_fit(tab, width) }
}
