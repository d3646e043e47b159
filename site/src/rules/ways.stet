// The ways that a round could go, for all that the person who's planning knows. Nothing here is
// given a real plan.
import ./deal { Plan, Plans, all_plans }
import ./draft { Draft }
import ./hand { Hand }
import ./seats { Gadget }

// Whether every die that's been placed, as the person's own or as a guess, is where these plans
// have it.
pub spec fn agrees(draft: Draft, plans: Plans) -> Bool {
  every gadget: Gadget {
    draft.die_on(gadget) is none or draft.die_on(gadget) == plans[gadget / 3].dice[gadget % 3]
  }
}

// The person's own hand is treated like the others. Once it's full, it leaves just one plan.
pub fn all(draft: Draft) -> List<Plans> {
  claim every plans: Plans { result.has(plans) == agrees(draft, plans) }

  choices = draft.hands.map(hand => completions(hand))
  var found = List<Plans>()
  for first in choices[0] {
    for second in choices[1] {
      for third in choices[2] { found.push([first, second, third]) }
    }
  }

  found
}

fn completions(hand: Hand) -> List<Plan> {
  all_plans.filter(plan => fits(hand, plan))
}

fn fits(hand: Hand, plan: Plan) -> Bool {
  [0, 1, 2].all(place => hand.placed[place] is none or hand.placed[place] == plan.dice[place])
}
