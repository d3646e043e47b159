import test_tabs { css }
import ../helpers { open_breakfast }

with test_tabs

test "scores rise as messages finish, and carry into the next round" {
  tab = open_breakfast()
  expect tab.texts(css(".scoreboard dt")) == ["You", "Nan", "Theo"]
  expect tab.texts(css(".total")) == ["0", "0", "0"]
  tab.type("Time slot", "11")
  expect tab.texts(css(".total")) == ["1", "0", "2"]
  tab.click("Skip to the end")
  expect tab.texts(css(".total")) == ["1", "0", "3"]
  expect tab.texts(css("[aria-current=step]")) == ["Breakfast"]

  // Watching it again doesn't score it again.
  tab.click("Replay")
  tab.click("Skip to the end")
  tab.click("Next round")
  expect tab.texts(css(".total")) == ["1", "0", "3"] and tab.count(css(".gain")) == 0
  expect tab.texts(css("[aria-current=step]")) == ["Lunch"]
  tab.reload()
  expect tab.texts(css(".total")) == ["1", "0", "3"]
}
