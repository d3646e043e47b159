// Adds up the rounds that have been played.
import ./broadcast { Broadcast }
import ./deal { Deal, Round }
import ./game { Game }
import ./house { House }
import ./ranking
import ./seats { Gadget, Seat }

pub fn history(home: House, game: Game) -> List<Broadcast> {
  require home.number == game.setup.number

  // Each finished round is there once, in order, with its own dice and the plans that were made.
  claim result.size == game.earlier.size
  claim every i, aired in result {
    aired.dealt == Deal(home, Round.all[i]) and aired.plans == game.earlier[i]
  }

  List.filled_by(game.earlier.size, i => Broadcast(Deal(home, Round.all[i]), game.earlier[i]))
}

pub fn totals(rounds: [Broadcast]) -> List<Int> {
  claim result.size == seats.seat_count
  claim every seat: Seat { result[seat] == rounds.sum(aired => aired.score(seat)) }

  seats.all_seats.map(seat => rounds.sum(aired => aired.score(seat)))
}

// Players who tie for the most points share the win.
pub fn winners(scores: [Int]) -> List<Seat> {
  require scores.size == seats.seat_count
  claim every seat: Seat {
    result.has(seat) == scores.all(other => other <= scores[seat])
  }

  claim every i in 1..result.size { result[i - 1] < result[i] }

  seats.all_seats.filter(seat => ranking.is_highest(scores[seat], scores))
}

pub table Award | title: Str {
  star          | "Star of the house"
  menace        | "Biggest menace"
  martyr        | "Most patient"
}

// What a gadget has done toward an award: points scored, points of other messages that it ruined,
// or slots spent holding back.
pub fn tally(rounds: [Broadcast], award: Award, gadget: Gadget) -> Int {
  rounds.sum(aired => match award {
    :star => aired.points(gadget)
    :menace => aired.points_ruined_by(gadget)
    :martyr => aired.bursts[gadget].start - aired.wait(gadget)
  })
}

// Gadgets that tie for the highest tally share an award, in the order of the timeline's lanes. It
// has no holders if no gadget has done anything to deserve it.
pub fn holders(rounds: [Broadcast], award: Award) -> List<Gadget> {
  claim every gadget: Gadget {
    spec mine = tally(rounds, award, gadget)
    result.has(gadget) == (mine > 0 and every other: Gadget { tally(rounds, award, other) <= mine })
  }

  claim every i in 1..result.size { result[i - 1] < result[i] }

  // Nobody is passed over for a gadget that did no better, wherever their owners sit.
  claim every holder in result {
    every other: Gadget {
      result.has(other) == (tally(rounds, award, other) == tally(rounds, award, holder))
    }
  }

  ranking.top_gadgets(seats.all_gadgets.map(gadget => tally(rounds, award, gadget)))
}

// Moving on adds to each total just what the round was seen to score, and rescores no earlier one.
//
// Nothing calls this. It's only here so that its claim is proved.
fn moving_on_keeps_scores(home: House, take game: Game, seat: Seat) -> Bool {
  require home.number == game.setup.number
  claim result

  round = game.round() else return true
  watched = Broadcast(Deal(home, round), game.revealed() else return true)
  before = history(home, game)
  game.advance()
  after = history(home, game)
  after == before + [watched] and totals(after)[seat] == totals(before)[seat] + watched.score(seat)
}

expect winners([14, 16, 12]) == [1] and winners([9, 3, 9]) == [0, 2]
expect Award.all.all(award => holders([], award).is_empty())
