// A plan's par is its owner's average score over every way that the rivals could have planned.
import ./deal { Deal, Plan }
import ./draft { Draft }
import ./game { Game }
import ./house { House }
import ./odds
import ./seats { Seat }
import ./standings
import ./ways

// Every par is out of this many ways, so pars can be added up exactly.
const way_count = 576

// The owner's score, added up over the ways. It's given no guess, and nobody else's plan.
fn points(dealt: Deal, seat: Seat, plan: Plan) -> Int {
  spec played = ways.all(unguessed(seat, plan)).map(plans => dealt.play(plans))
  claim result == played.sum(bursts => deal.score(bursts, seat))

  odds.total_score(odds.play_every_way(dealt, unguessed(seat, plan)), seat)
}

fn unguessed(seat: Seat, plan: Plan) -> Draft {
  claim result.seat == seat and result.plan() == plan and not result.has_guesses()

  var draft = Draft(seat)
  for place, die in plan.dice { draft.put(die, place) }
  draft
}

// Each seat's par in tenths of a point, for the round that's being played or for a finished game.
// There are none while anyone is planning, since a par would give its plan away.
pub fn shown(home: House, game: Game) -> List<Int>? {
  require home.number == game.setup.number
  claim (result is none) == (game.turn() is not none)
  claim if result is some(pars) { pars.size == seats.seat_count }
  claim if game.round() is some(round) and game.revealed() is some(plans) {
    result is some(pars) and every seat: Seat {
      odds.is_nearest(pars[seat], 10 * points(Deal(home, round), seat, plans[seat]), 576)
    }
  }

  // A game's par is the five exact pars, added up and rounded once.
  claim if game.round() is none {
    result is some(pars) and every seat: Seat {
      spec played = standings.history(home, game)
      spec exact = played.sum(aired => points(aired.dealt, seat, aired.plans[seat]))
      odds.is_nearest(pars[seat], 10 * exact, 576)
    }
  }

  sums = if game.round() is some(round) {
    plans = try game.revealed()
    dealt = Deal(home, round)
    seats.all_seats.map(seat => points(dealt, seat, plans[seat]))
  } else {
    rounds = standings.history(home, game)
    seats.all_seats.map(seat => rounds.sum(aired => points(aired.dealt, seat, aired.plans[seat])))
  }

  sums.map(sum => odds.rounded(10 * sum, way_count))
}

// A par is exact, and it's just what "Expect" says for that plan with no guesses.
//
// Nothing calls this. It's only here so that its claim is proved.
fn is_what_was_expected(home: House, game: Game, draft: Draft) -> Bool {
  require home.number == game.setup.number
  claim result

  round = game.round() else return true
  plan = (game.revealed() else return true)[draft.seat]
  if draft.plan() != plan or draft.has_guesses() { return true }

  dealt = Deal(home, round)
  expected = odds.work_out(dealt, draft) else return false
  exact = points(dealt, draft.seat, plan)
  pars = shown(home, game) else return false
  fresh = unguessed(draft.seat, plan)
  proof ways.are_same_unguessed(draft, fresh)
  prove expected.ways == 576
  expected.ways == 576
    and expected.points == exact
    and pars[draft.seat] == expected.expected_tenths()
}
