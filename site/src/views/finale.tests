import test_tabs { css }
import ../helpers { open_saved, play_whole_game, three_people }
import ../rules/deal { Plan, Round }
import ../rules/game { Game, Setup }

with test_tabs

// These figures were worked out apart from this program, from the dice that each gadget was given.
test "a whole game ends with the right winner, scores and awards" {
  set_time_limit(2m)
  tab = play_whole_game()
  expect tab.texts(css(".verdict")) == ["Theo wins!"]
  expect tab.texts(css(".total")) == ["8", "14", "16"]
  expect tab.texts(css("td.seat-0")) == ["1", "1", "0", "0", "6"]
  expect tab.texts(css("td.seat-1")) == ["0", "3", "3", "2", "6"]
  expect tab.texts(css("td.seat-2")) == ["3", "3", "5", "5", "0"]
  expect tab.has_text(
    css("tbody tr:first-child"),
    "The toaster, the baby monitor and the alarm clock ruined the diet plan",
  )
  expect tab.texts(css(".status-badge text")) == ["+2", "+6", "+4", "+10", "+1", "+6", "+9"]
  expect tab.texts(css(".awards li")) == [
    "Star of the house Nan’s scale delivered 10 points.",
    "Biggest menace Nan’s alarm clock talked over 21 points.",
    "Most patient Nan’s scale held back for 65 slots.",
  ]

  tab.reload()
  expect tab.is_visible("Theo wins!")
  tab.click("Play again in a new house")
  expect tab.texts(css(".total")) == ["0", "0", "0"] and tab.is_visible("Roll the dice")
}

test "a tie for the most points is a shared win" {
  var game = Game(Setup { ..three_people, number: 26 })
  for _ in Round.all {
    for seat in 0..3 { game.seal(seat, Plan { dice: [0, 1, 2] }) }
    game.advance()
  }

  tab = open_saved(game)
  expect tab.texts(css(".total")) == ["6", "15", "15"]
  expect tab.texts(css(".verdict")) == ["Nan and Theo share the win!"]
}
