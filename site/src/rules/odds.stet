// How a plan would fare, counted exactly over every way that the round could go.
import ./air { Burst }
import ./deal { Deal }
import ./draft { Draft }
import ./seats { Gadget, gadget_count, gadgets_each }
import ./ways

// The number of ways in which a message scores, and the gadgets that most often share a slot with
// it.
pub data Chance { through: Int, dangers: List<Gadget> }

// There's a chance for each of the person's cards, and `points` is their score added up over the
// ways.
pub data Odds { ways: Int, chances: List<Chance>, points: Int }

// There are no odds until the person's own three dice are placed.
pub fn work_out(dealt: Deal, draft: Draft) -> Odds? {
  if draft.plan() is none { return none }
  rounds = ways.all(draft).map(plans => dealt.play(plans))
  Odds {
    ways: rounds.size,
    chances: List.filled_by(
      gadgets_each,
      place => chance(rounds, seats.gadget_at(draft.seat, place)),
    ),
    points: rounds.sum(bursts => deal.score(bursts, draft.seat)),
  }
}

fn chance(rounds: [List<Burst>], gadget: Gadget) -> Chance {
  clashes = seats.all_gadgets.map(other => {
    rounds.count(bursts => other != gadget and bursts[other].overlaps(bursts[gadget]))
  })

  Chance {
    through: rounds.count(bursts => air.points(bursts, gadget) > 0),
    dangers: seats.all_gadgets.filter(other => {
      clashes[other] > 0 and clashes.all(count => count <= clashes[other])
    }),
  }
}

// The nearest whole number to a fraction, with halves rounded up.
fn rounded(top: Int, bottom: Int) -> Int {
  require top >= 0 and bottom > 0
  claim 2 * result * bottom - bottom <= 2 * top < 2 * result * bottom + bottom

  (2 * top + bottom) / (2 * bottom)
}

// Only a message that can't get through is given 0%, and only one that can't be lost is given 100%.
pub fn percent(through: Int, out_of: Int) -> Int {
  require 0 <= through <= out_of and out_of > 0
  claim (result == 0) == (through == 0) and (result == 100) == (through == out_of)

  nearest = rounded(100 * through, out_of)
  if 0 < through < out_of { nearest.clamp(1, 99) } else { nearest }
}

// The average score, in tenths of a point.
pub fn Odds.expected_tenths(self) -> Int { rounded(10 * @points, @ways) }
