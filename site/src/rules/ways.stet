// The ways that a round could go, for all that the person who's planning knows. Nothing here is
// given a real plan.
import ./air { Wait }
import ./broadcast { Broadcast }
import ./deal { Deal, Plan, Plans, all_plans }
import ./draft { Draft }
import ./hand { Hand }
import ./seats { Gadget }

// Whether every die that's been placed, as the person's own or as a guess, is where these plans
// have it.
pub spec fn agrees(draft: Draft, plans: Plans) -> Bool {
  every gadget: Gadget {
    draft.die_on(gadget) is none or draft.die_on(gadget) == plans[gadget / 3].dice[gadget % 3]
  }
}

// The person's own hand is treated like the others. Once it's full, it leaves just one plan.
pub fn all(draft: Draft) -> List<Plans> {
  claim every plans: Plans { result.has(plans) == agrees(draft, plans) }

  choices = draft.hands.map(hand => completions(hand))
  var found = List<Plans>()
  for first in choices[0] {
    for second in choices[1] {
      for third in choices[2] { found.push([first, second, third]) }
    }
  }

  found
}

// The way that's rehearsed, once the person's own three dice are placed.
pub fn rehearsal(dealt: Deal, draft: Draft) -> Broadcast? {
  if draft.plan() is none { return none }
  plans = [
    lowest_completion(draft.hands[0], dealt.rolls[0]),
    lowest_completion(draft.hands[1], dealt.rolls[1]),
    lowest_completion(draft.hands[2], dealt.rolls[2]),
  ]
  Broadcast(dealt, plans)
}

// Each gadget without a die takes the lowest that's free, from the top card down.
fn lowest_completion(hand: Hand, roll: [Wait; deal.dice_each]) -> Plan {
  completions(hand).min_by(plan => (roll[plan.dice[0]], roll[plan.dice[1]], roll[plan.dice[2]]))
    else panic("a die is on two gadgets")
}

fn completions(hand: Hand) -> List<Plan> { all_plans.filter(plan => fits(hand, plan)) }

fn fits(hand: Hand, plan: Plan) -> Bool {
  [0, 1, 2].all(place => hand.placed[place] is none or hand.placed[place] == plan.dice[place])
}
