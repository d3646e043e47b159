// Adds up the rounds that have been played.
import ./broadcast { Broadcast }
import ./deal { Deal, Round }
import ./game { Game }
import ./house { House }
import ./seats { Gadget, Seat }

pub fn history(home: House, game: Game) -> List<Broadcast> {
  List.filled_by(game.earlier.size, i => Broadcast(Deal(home, Round.all[i]), game.earlier[i]))
}

pub fn totals(rounds: [Broadcast]) -> List<Int> {
  seats.all_seats.map(seat => rounds.sum(aired => aired.score(seat)))
}

// Players who tie for the most points share the win.
pub fn winners(scores: [Int]) -> List<Seat> {
  require scores.size == seats.seat_count
  claim every seat: Seat {
    result.has(seat) == scores.all(other => other <= scores[seat])
  }

  var best = List<Seat>()
  for seat, score in scores {
    if scores.all(other => other <= score) { best.push(seat) }
  }

  best
}

pub table Award | title: Str {
  star          | "Star of the house"
  menace        | "Biggest menace"
  martyr        | "Most patient"
}

// What a gadget has done toward an award: points scored, points of other messages that it talked
// over, or slots spent holding back.
pub fn tally(rounds: [Broadcast], award: Award, gadget: Gadget) -> Int {
  rounds.sum(aired => match award {
    :star => aired.points(gadget)
    :menace => points_talked_over(aired, gadget)
    :martyr => aired.bursts[gadget].start - aired.wait(gadget)
  })
}

fn points_talked_over(aired: Broadcast, gadget: Gadget) -> Int {
  seats.all_gadgets
    .filter(other => other != gadget and aired.bursts[other].overlaps(aired.bursts[gadget]))
    .sum(other => Int(aired.bursts[other].length))
}

// This is none if no gadget has done anything to deserve it.
pub fn holder(rounds: [Broadcast], award: Award) -> Gadget? {
  best = try seats.all_gadgets.min_by(gadget => -tally(rounds, award, gadget))
  if tally(rounds, award, best) > 0 { best } else { none }
}

expect winners([14, 16, 12]) == [1] and winners([9, 3, 9]) == [0, 2]
expect holder([], :menace) is none
