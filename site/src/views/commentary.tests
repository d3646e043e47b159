import test_tabs { css }
import ../helpers { open_breakfast, open_saved }
import ../rules/game { with_lowest_dice }

with test_tabs

test "the commentary keeps up with playback, and doesn't run ahead of it" {
  tab = open_breakfast()
  tab.type("Time slot", "4")
  expect tab.count(css(".commentary button")) == 0
  tab.type("Time slot", "11")
  expect tab.texts(css(".commentary .title")) == [
    "The laptop sent the sick note",
    "The washer sent the lost sock notice",
    "The toaster, the baby monitor and the alarm clock ruined the diet plan",
  ]
  expect tab.texts(css(".commentary b")) == ["+1", "+2", "8 lost"]
}

test "at the end, the worst crash is the headline, and a click goes back to any of them" {
  tab = open_breakfast()
  tab.click("Skip to the end")
  expect tab.texts(css("h2[role=status]"))
    == ["The toaster, the baby monitor and the alarm clock ruined the diet plan."]
  expect tab.texts(css(".commentary small")) == [
    "Your toaster, Nan’s baby monitor, Nan’s alarm clock and Nan’s scale reached zero together, "
      + "in slot 11.",
    "Theo’s thermostat couldn’t hear your car through the brick, and cut in at slot 19.",
  ]
  tab.click(css(".commentary button", showing: "thermostat"))
  expect tab.value("Time slot") == "19"
}

test "the TV that cuts in ruins its own movie, with the same explanation and cost" {
  tab = open_saved(with_lowest_dice(10, playing: :movie_night))
  tab.click("Skip to the end")
  expect tab.texts(css(".commentary .title"))[0] == "The TV ruined its own movie"
  expect tab.texts(css(".commentary small"))[0]
    == "Theo’s TV couldn’t hear Robin’s toaster through the brick, and cut in at slot 3."
  expect tab.texts(css(".commentary b"))[0] == "12 lost"
}

test "a lost movie names the round before a costlier crash, which keeps its title" {
  tab = open_saved(with_lowest_dice(8, playing: :movie_night))
  tab.click("Skip to the end")
  expect tab.texts(css("h2[role=status]")) == ["The TV ruined its own movie."]
  expect tab.texts(css(".commentary .title"))[2..]
    == ["The TV ruined its own movie", "The vacuum ruined the map update"]
  expect tab.texts(css(".commentary b"))[2..] == ["8 lost", "10 lost"]
}

test "the TV ruins its own movie even with another, and over a message that was already lost" {
  tab = open_saved(with_lowest_dice(48, playing: :movie_night))
  tab.click("Skip to the end")
  expect tab.texts(css(".commentary .title"))[..2]
    == ["The vacuum ruined the bagel firmware", "The TV ruined its own movie"]
  expect tab.texts(css(".commentary small"))[1]
    == "Nan’s baby monitor and Theo’s TV couldn’t hear Robin’s toaster through the brick, and cut "
      + "in at slot 9. They also reached zero together."
  expect tab.texts(css(".commentary b"))[1] == "12 lost"
}

test "movie night has the same name in the replay and in the final table" {
  set_time_limit(2m)
  for (number, totals, name) in [
    (1, "18 21 8", "The alarm clock and the toaster ruined the movie"),
    (25, "8 15 16", "The console ruined the squirrel footage"),
    (10, "16 14 17", "The TV ruined its own movie"),
    (8, "23 7 17", "The TV ruined its own movie"),
    (48, "20 16 16", "The TV ruined its own movie"),
  ] {
    tab = open_saved(with_lowest_dice(number, playing: :movie_night))
    tab.click("Skip to the end")
    expect tab.texts(css("h2[role=status]")) == ["{name}."]
    tab.click("See who won")
    expect tab.has_text(css("tbody tr:last-child"), name)
    expect tab.texts(css(".total")).join(" ") == totals
    tab.close()
  }
}

test "a round with no crash says so, and everyone scores all their messages" {
  tab = open_saved(with_lowest_dice(673, playing: :breakfast))
  expect tab.texts(css("h2[role=status], .commentary li"))
    == ["On the air…", "The dice are out, and everyone’s counting down."]
  tab.click("Skip to the end")
  expect tab.texts(css("h2[role=status], .commentary li"))
    == ["Every message got through.", "Not one crash. Enjoy it while it lasts."]
  expect tab.texts(css(".total")) == ["6", "6", "6"]
  expect tab.texts(css(".caption"))
    == ["All quiet. Drag along the timeline to see any moment again."]
}

test "a gadget that cuts in on what's already lost joins the pile-up" {
  tab = open_saved(with_lowest_dice(7, playing: :breakfast))
  tab.click("Skip to the end")
  expect tab.texts(css(".total")) == ["3", "3", "3"]
  expect tab.texts(css(".commentary .title")) == [
    "The car ruined the gas bill",
    "The alarm clock joined the pile-up",
    "The baby monitor joined the pile-up",
  ]
  expect tab.texts(css(".commentary b")) == ["6 lost", "2 lost", "1 lost"]
  expect tab.texts(css(".commentary small"))[2]
    == "Nan’s baby monitor couldn’t hear Nan’s alarm clock through the brick, and cut in at slot 12."
}
