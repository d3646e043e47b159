import json
import test_tabs { BrowserTab, becomes_true, css, wait }
import ./helpers { assign, open_breakfast, open_game, open_planned, open_saved, two_people }
import ./rules/deal { all_plans }
import ./rules/game { Game, Player, Setup, save_key }
import ./views/replay { lane }

data FakeSpeaker {}

FakeSpeaker is Speaker {
  fn play(self, _talkers: List<Gadget>) {}
}

with test_tabs

// The notes that sound during these steps. Those that sound together are joined by a plus.
fn heard(steps: fn()) -> Text {
  before = Speaker.play.calls.size
  steps()
  Speaker.play.calls[before..]
    .map(call => call.args.talkers.map(talker => "{talker}").join("+"))
    .filter(chord => chord != "")
    .join(" ")
}

fn watch_until(tab: BrowserTab, slot: Int) {
  expect becomes_true(30s, () => tab.value("Time slot") == "{slot}")
}

fn watch_to_the_end(tab: BrowserTab) { expect becomes_true(30s, () => tab.is_visible("Replay")) }

test "someone who plays alone hears their rehearsal, from the laptop's note in slot 4"
    with Speaker = FakeSpeaker {} {
  tab = open_planned()
  expect heard(() => tab.click("Sound")) == "4"
  tab.click("Rehearse")
  expect heard(() => watch_until(tab, 3)) == ""
  expect heard(() => watch_until(tab, 4)) == "0"
}

// These are the talkers in helpers.tests' picture of the round, column by column.
const breakfast_tune = "0 8 8 2+3+4+5 2+4+5 5 6 1 1 1+7 7 7"

test "a round has a note for each talker in each slot, but only while sound is on"
    with Speaker = FakeSpeaker {} {
  set_time_limit(2m)
  tab = open_breakfast()
  expect heard(() => watch_to_the_end(tab)) == ""
  tab.click("Sound")
  tab.click("Replay")
  expect heard(() => watch_to_the_end(tab)) == breakfast_tune
}

// Rehearses to the end and replays it, with sound turned off and on again along the way.
fn rehearse_twice(tab: BrowserTab) {
  tab.click("Rehearse")
  watch_until(tab, 5)
  for _ in 0..2 { tab.click("Sound") }
  watch_to_the_end(tab)
  tab.click("Replay")
  watch_to_the_end(tab)
  tab.click("Back to planning")
}

test "Robin's and Nan's rehearsals are silent, and then their round has its notes"
    with Speaker = FakeSpeaker {} {
  set_time_limit(3m)
  tab = open_game(two_people)
  tab.click("Sound")
  tab.click("I’m Robin")
  for dice in [[1, 0, 3], [3, 1, 0], [0, 3, 1]] {
    assign(tab, dice)
    expect heard(() => rehearse_twice(tab)) == ""
  }

  tab.click("Lock in and pass it on")
  tab.click("I’m Nan")
  assign(tab, [0, 2, 1])
  expect heard(() => rehearse_twice(tab)) == ""
  expect tab.attribute("Sound", "aria-pressed") == "true"
  tab.click("Everyone talk!")
  expect heard(() => watch_to_the_end(tab)) == breakfast_tune
}

// The notes that go with the timeline as it's drawn.
fn drawn_tune(tab: BrowserTab) -> Text {
  lanes = List.filled_by(9, gadget => lane(tab, gadget))
  var chords = List<Text>()
  for slot in 0..(lanes.map(marks => marks.size).max() else 0) {
    var talkers = List<Text>()
    for gadget, marks in lanes {
      if slot < marks.size and marks[slot] is '#' | 'X' { talkers.push("{gadget}") }
    }

    if not talkers.is_empty() { chords.push(talkers.join("+")) }
  }

  chords.join(" ")
}

test "whoever shares the device, nothing is heard of any turn until all three plans are in"
    with Speaker = FakeSpeaker {} {
  set_time_limit(3m)
  (person, computer) = (Player.person, Player.computer(:dozy))
  players = each(
    [person, person, computer],
    [person, computer, person],
    [computer, person, person],
    [person, person, person],
  )
  tab = open_game(Setup { number: 7, players })
  tab.click("Sound")
  for seat, player in players {
    if player != person { continue }
    turn = heard(() => {
      tab.click(css(".go"))
      assign(tab, all_plans[7 * seat].dice)
      rehearse_twice(tab)
      tab.click(css(".go"))
    })

    expect (seat, turn) == (seat, "")
  }

  expect heard(() => watch_to_the_end(tab)) == drawn_tune(tab)
}

test "a lone person's rehearsal has all its notes, in any seat" with Speaker = FakeSpeaker {} {
  set_time_limit(2m)
  var players = [Player.computer(:dozy); 3]
  players[each(0..3)] = :person
  tab = open_game(Setup { number: 7, players })
  tab.click("Sound")
  tab.click("Roll the dice")
  assign(tab, [0, 3, 1])
  tab.click("Rehearse")
  expect heard(() => watch_to_the_end(tab)) == drawn_tune(tab)
}

test "when another tab ends a shared rehearsal, the round and its what-if have their notes"
    with Speaker = FakeSpeaker {} {
  set_time_limit(2m)
  var game = Game(two_people)
  game.seal(0, all_plans[0])
  tab = open_saved(game)
  tab.click("Sound")
  tab.click("I’m Nan")
  assign(tab, [0, 2, 1])
  tab.click("Rehearse")
  game.seal(1, all_plans[0])
  tab.store(:local, save_key, json.encode(game))
  expect heard(() => watch_to_the_end(tab)) == drawn_tune(tab)
  tab.click(css(".what-if.seat-0 button"))
  expect heard(() => watch_to_the_end(tab)) == drawn_tune(tab)
}

// Without the fake, this runs the real speaker's code.
test "sound starts off, plays through a round, and is remembered" {
  tab = open_breakfast()
  expect tab.attribute("Sound", "aria-pressed") == "false"
  tab.click("Sound")
  wait(15s)
  expect tab.is_visible("Replay")
  tab.reload()
  expect tab.attribute("Sound", "aria-pressed") == "true"
}

test "the Sound button has its note in a shared turn, except while it's being rehearsed"
    with Speaker = FakeSpeaker {} {
  tab = open_game(two_people)
  tab.click("I’m Robin")
  assign(tab, [0, 3, 1])
  for (button, note) in [("Rehearse", ""), ("Back to planning", "4"), ("Rehearse", "")] {
    tab.click(button)
    expect heard(() => turn_sound_on_and_off(tab)) == note
  }

  tab.click("New game")
  tab.type(css("dialog input"), "7")
  tab.click("Move in")
  expect heard(() => turn_sound_on_and_off(tab)) == "4"
}

fn turn_sound_on_and_off(tab: BrowserTab) {
  for _ in 0..2 { tab.click("Sound") }
}
