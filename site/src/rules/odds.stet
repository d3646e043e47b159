// How a plan would fare, counted exactly over every way that the round could go.
import ./air { Burst }
import ./deal { Deal, Plans }
import ./draft { Draft }
import ./ranking
import ./seats { Gadget, Place, Seat, gadget_count, gadgets_each }
import ./ways

// The number of ways in which a message scores, and the gadgets that most often share a slot with
// it.
pub data Chance { through: Int, dangers: List<Gadget> }

// There's a chance for each of the person's cards, and `points` is their score added up over the
// ways.
pub data Odds { ways: Int, chances: List<Chance>, points: Int }

// There are no odds until the person's own three dice are placed.
pub fn work_out(dealt: Deal, draft: Draft) -> Odds? {
  spec played = ways.all(draft).map(plans => dealt.play(plans))
  claim (result is none) == (draft.plan() is none)
  claim if result is some(found) {
    found.ways == played.size
      and found.points == played.sum(bursts => deal.score(bursts, draft.seat))
      and found.chances.size == gadgets_each
      and every place: Place {
        is_chance_of(found.chances[place], played, 3 * draft.seat + place)
      }
  }

  // If the guesses are right, a sure message is never lost, and a hopeless one never scores.
  claim if result is some(found) {
    every real: Plans {
      every place: Place {
        spec has_scored = air.points(dealt.play(real), 3 * draft.seat + place) > 0
        if ways.agrees(draft, real) {
          found.chances[place].through != if has_scored { 0 } else { found.ways }
        }
      }
    }
  }

  if draft.plan() is none { return none }
  rounds = play_every_way(dealt, draft)
  Odds {
    ways: rounds.size,
    chances: List.filled_by(
      gadgets_each,
      place => chance(rounds, seats.gadget_at(draft.seat, place)),
    ),
    points: total_score(rounds, draft.seat),
  }
}

// How the round goes in each of the ways that agree with a draft.
pub fn play_every_way(dealt: Deal, draft: Draft) -> List<List<Burst>> {
  ways.all(draft).map(plans => dealt.play(plans))
}

pub fn total_score(rounds: [List<Burst>], seat: Seat) -> Int {
  rounds.sum(bursts => deal.score(bursts, seat))
}

spec fn shares_slot(bursts: [Burst], gadget: Gadget, other: Gadget) -> Bool {
  spec first_shared = max(bursts[gadget].start, bursts[other].start)
  other != gadget and bursts[gadget].covers(first_shared) and bursts[other].covers(first_shared)
}

spec fn times_shared(rounds: [List<Burst>], gadget: Gadget, other: Gadget) -> Int {
  rounds.count(bursts => shares_slot(bursts, gadget, other))
}

spec fn is_chance_of(found: Chance, rounds: [List<Burst>], gadget: Gadget) -> Bool {
  spec has_worst = every other: Gadget {
    spec times = times_shared(rounds, gadget, other)
    found.dangers.has(other)
      == (times > 0 and every third: Gadget { times_shared(rounds, gadget, third) <= times })
  }

  found.through == rounds.count(bursts => air.points(bursts, gadget) > 0)
    and has_worst
    and found.dangers.is_empty() == (found.through == rounds.size)
    and every i in 1..found.dangers.size { found.dangers[i - 1] < found.dangers[i] }
}

fn chance(rounds: [List<Burst>], gadget: Gadget) -> Chance {
  proved require every bursts in rounds { bursts.size == gadget_count }
  claim is_chance_of(result, rounds, gadget)

  clashes = seats.all_gadgets.map(other => {
    rounds.count(bursts => other != gadget and bursts[other].overlaps(bursts[gadget]))
  })

  prove every other: Gadget { clashes[other] == times_shared(rounds, gadget, other) }
  through = rounds.count(bursts => air.points(bursts, gadget) > 0)
  prove (through == rounds.size) == every other: Gadget { clashes[other] == 0 } by {
    sure_if_never_shared(rounds, gadget)
  }

  Chance { through, dangers: ranking.top_gadgets(clashes) }
}

proof fn sure_if_never_shared(rounds: [List<Burst>], gadget: Gadget) {
  require every bursts in rounds { bursts.size == gadget_count }
  claim (rounds.count(bursts => air.points(bursts, gadget) > 0) == rounds.size)
    == every other: Gadget { times_shared(rounds, gadget, other) == 0 }

  prove every bursts in rounds {
    (air.points(bursts, gadget) > 0)
      == every other: Gadget { not shares_slot(bursts, gadget, other) }
  }
}

// Whether this is the nearest whole number to a fraction, with halves rounded up.
pub spec fn is_nearest(whole: Int, top: Int, bottom: Int) -> Bool {
  2 * whole * bottom - bottom <= 2 * top < 2 * whole * bottom + bottom
}

pub fn rounded(top: Int, bottom: Int) -> Int {
  require top >= 0 and bottom > 0
  claim is_nearest(result, top, bottom)

  (2 * top + bottom) / (2 * bottom)
}

// Only a message that can't get through is given 0%, and only one that can't be lost is given 100%.
pub fn percent(through: Int, out_of: Int) -> Int {
  require 0 <= through <= out_of and out_of > 0
  claim (result == 0) == (through == 0) and (result == 100) == (through == out_of)
  claim 0 <= result <= 100

  // Apart from that, it's the nearest whole number.
  claim if out_of <= 200 * through < 199 * out_of { is_nearest(result, 100 * through, out_of) }
  claim if 0 < 200 * through < out_of { result == 1 }
  claim if 199 * out_of <= 200 * through < 200 * out_of { result == 99 }

  nearest = rounded(100 * through, out_of)
  if 0 < through < out_of { nearest.clamp(1, 99) } else { nearest }
}

// The average score, in tenths of a point.
pub fn Odds.expected_tenths(self) -> Int {
  claim is_nearest(result, 10 * @points, @ways)

  rounded(10 * @points, @ways)
}
