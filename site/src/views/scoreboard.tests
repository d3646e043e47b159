import json
import random
import test_tabs { BrowserTab, css, wait }
import ../helpers { open_breakfast, open_game, three_people }
import ../rules/air { Sender, acted_out }
import ../rules/deal { Deal, Plans, Round, all_plans }
import ../rules/game { Game, Setup, save_key }
import ../rules/house

with test_tabs

test "scores rise as messages finish, and carry into the next round" {
  tab = open_breakfast()
  expect tab.texts(css(".scoreboard dt")) == ["You", "Nan", "Theo"]
  expect tab.texts(css(".total")) == ["0", "0", "0"]
  tab.type("Time slot", "11")
  expect tab.texts(css(".total")) == ["1", "0", "2"]
  tab.click("Skip to the end")
  expect tab.texts(css(".total")) == ["1", "0", "3"]
  expect tab.texts(css("[aria-current=step]")) == ["Breakfast"]

  // Watching it again doesn't score it again.
  tab.click("Replay")
  tab.click("Skip to the end")
  tab.click("Next round")
  expect tab.texts(css(".total")) == ["1", "0", "3"] and tab.count(css(".gain")) == 0
  expect tab.texts(css("[aria-current=step]")) == ["Lunch"]
  tab.reload()
  expect tab.texts(css(".total")) == ["1", "0", "3"]
}

// What each gadget scores, by acting the round out.
fn acted_points(dealt: Deal, plans: Plans) -> List<Int> {
  senders = List.filled_by(9, i => {
    Sender { wait: dealt.rolls[i / 3][plans[i / 3].dice[i % 3]], length: dealt.messages[i].length }
  })

  slots = acted_out(dealt.house.floor, senders)
  List.filled_by(9, i => {
    is_spoiled = slots.any(talkers => talkers.has(i) and talkers.size > 1)
    if is_spoiled { 0 } else { slots.count(talkers => talkers.has(i)) }
  })
}

// What the what-if should begin with, by acting out every plan that this seat could have made.
fn acted_what_if(dealt: Deal, plans: Plans, seat: Int) -> Text {
  scores = all_plans.map(plan => {
    var changed = copy plans
    changed[seat] = plan
    acted_points(dealt, changed)[3 * seat..3 * seat + 3].sum()
  })

  name = ["Robin", "Nan", "Theo"][seat]
  best = scores.max() else panic("there are no plans")
  if best > acted_points(dealt, plans)[3 * seat..3 * seat + 3].sum() {
    "{name} could have scored {best},"
  } else {
    "{name} couldn’t have scored more"
  }
}

fn numbers(tab: BrowserTab, selector: Str) -> List<Int> {
  tab.texts(css(selector)).map(text => if text == "lost" { 0 } else { text.to_int() else -1 })
}

// One tab goes from house to house, so a score that's kept from an earlier game would show.
test "every score of a whole game is what acting it out gives, in several houses" {
  set_time_limit(2m)
  var rng = random.new(8)
  tab = open_game(three_people)
  for number in [1, 4242, 9999] {
    var game = Game(Setup { ..three_people, number }), rows = List<List<Int>>()
    for round in Round.all {
      plans = [all_plans[rng.below(24)], all_plans[rng.below(24)], all_plans[rng.below(24)]]
      for seat, plan in plans { game.seal(seat, plan) }
      tab.store(:local, save_key, json.encode(game))
      expect numbers(tab, ".total") == [0, 1, 2].map(seat => rows.sum(row => row[seat]))

      dealt = Deal(house.generate(number), round)
      points = acted_points(dealt, plans)
      rows.push(points.chunks(3).map(three => three.sum()))
      tab.click("Skip to the end")
      expect numbers(tab, ".results li") == points
      expect numbers(tab, ".total") == [0, 1, 2].map(seat => rows.sum(row => row[seat]))
      for seat in 0..3 {
        expect tab.texts(css(".what-if p"))[seat].starts_with(acted_what_if(dealt, plans, seat))
      }

      wait(1s)
      tab.click(if round == :movie_night { "See who won" } else { "Next round" })
      expect numbers(tab, ".total") == [0, 1, 2].map(seat => rows.sum(row => row[seat]))
      game.advance()
    }

    for seat in 0..3 {
      expect numbers(tab, "td.seat-{seat}") == rows.map(row => row[seat])
    }
  }
}
