// How the computer plans. It's given the deal, which everyone can see, and nobody's plan.
import json { Json }
import random { Rng }
import ./deal { Deal, Plan, Plans, all_plans }
import ./seats { Seat, seat_count }

// A rival makes some guesses at what the others will do, and a dozy one makes very few.
pub table Skill | guesses: Int {
  dozy          | 1
  sharp         | 24
}

pub Skill is Json

// Returns the plan that does best against the guesses.
pub fn choose(dealt: Deal, seat: Seat, skill: Skill, seed: Int) -> Plan {
  claim never panics
  claim terminates

  var rng = random.stream(seed, seat)
  guesses = List.filled_by(skill.guesses, _ => guess(edit rng))
  all_plans.max_by(plan => guesses.sum(guessed => lead(dealt, guessed, seat, plan)))
    else panic("there are no plans")
}

fn guess(edit rng: Rng) -> Plans { [any_plan(edit rng), any_plan(edit rng), any_plan(edit rng)] }

fn any_plan(edit rng: Rng) -> Plan { all_plans[rng.below(all_plans.size)] }

// Measures a seat against the average of the others, so spoiling a long message can be worth a
// short one.
fn lead(dealt: Deal, take plans: Plans, seat: Seat, plan: Plan) -> Int {
  // A seat scores 18 at most, so adding these up can't overflow.
  claim -36 <= result <= 36

  plans[seat] = plan
  bursts = dealt.play(plans)
  var total = 0
  for other in 0..seat_count {
    points = deal.score(bursts, other)
    total += if other == seat { (seat_count - 1) * points } else { -points }
  }

  total
}
