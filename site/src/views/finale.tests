import test_tabs { css }
import ../helpers { play_whole_game }

with test_tabs

// These figures were worked out apart from this program, from the dice that each gadget was given.
test "a whole game ends with the right winner, scores and awards" {
  set_time_limit(2m)
  tab = play_whole_game()
  expect tab.texts(css(".verdict")) == ["Nan wins!"]
  expect tab.texts(css(".total")) == ["14", "16", "12"]
  expect tab.texts(css("td.seat-0")) == ["5", "2", "7", "0", "0"]
  expect tab.texts(css("td.seat-1")) == ["3", "0", "0", "5", "8"]
  expect tab.texts(css("td.seat-2")) == ["1", "2", "3", "2", "4"]
  expect tab.has_text(css("tbody tr:first-child"), "The car and the toaster ruined the dust census")
  expect tab.texts(css(".status-badge text")) == ["+7", "+7", "+7", "+9", "+5", "+5", "+2"]
  expect tab.texts(css(".awards li")) == [
    "Star of the house Nan’s TV delivered 9 points.",
    "Biggest menace Your car talked over 34 points.",
    "Most patient Your phone held back for 56 slots.",
  ]

  tab.reload()
  expect tab.is_visible("Nan wins!")
  tab.click("Play again in a new house")
  expect tab.texts(css(".total")) == ["0", "0", "0"] and tab.is_visible("Roll the dice")
}
