// A plan's par is its owner's average score over every way that the rivals could have planned.
import ./deal { Deal, Plan }
import ./draft { Draft }
import ./game { Game }
import ./house { House }
import ./odds
import ./seats { Seat }
import ./standings
import ./ways

// Every par is out of this many ways, so pars can be added up exactly.
const way_count = 576

// The owner's score, added up over the ways. It's given no guess, and nobody else's plan.
fn points(dealt: Deal, seat: Seat, plan: Plan) -> Int {
  ways.all(unguessed(seat, plan)).sum(plans => deal.score(dealt.play(plans), seat))
}

fn unguessed(seat: Seat, plan: Plan) -> Draft {
  var draft = Draft(seat)
  for place, die in plan.dice { draft.put(die, place) }
  draft
}

// Each seat's par in tenths of a point, for the round that's being played or for a finished game.
// There are none while anyone is planning, since a par would give its plan away.
pub fn shown(home: House, game: Game) -> List<Int>? {
  require home.number == game.setup.number

  sums = if game.round() is some(round) {
    plans = try game.revealed()
    dealt = Deal(home, round)
    seats.all_seats.map(seat => points(dealt, seat, plans[seat]))
  } else {
    rounds = standings.history(home, game)
    seats.all_seats.map(seat => rounds.sum(aired => points(aired.dealt, seat, aired.plans[seat])))
  }

  sums.map(sum => odds.rounded(10 * sum, way_count))
}
