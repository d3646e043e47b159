// The ways that a round could go, for all that the person who's planning knows. Nothing here is
// given a real plan.
import ./air { Wait }
import ./broadcast { Broadcast }
import ./deal { Deal, Die, Plan, Plans, all_plans }
import ./draft { Draft }
import ./hand { Hand }
import ./seats { Gadget, Place, Seat }

// Whether every die that's been placed, as the person's own or as a guess, is where these plans
// have it.
pub spec fn agrees(draft: Draft, plans: Plans) -> Bool {
  every gadget: Gadget {
    draft.die_on(gadget) is none or draft.die_on(gadget) == plans[gadget / 3].dice[gadget % 3]
  }
}

// The person's own hand is treated like the others. Once it's full, it leaves just one plan.
pub fn all(draft: Draft) -> List<Plans> {
  claim every plans: Plans { result.has(plans) == agrees(draft, plans) }

  // No way counts for more than another.
  claim has_no_repeats(result)

  combined(completions(draft.hands[0]), completions(draft.hands[1]), completions(draft.hands[2]))
}

// With no guesses a plan has the same 576 ways, however its dice came to be placed.
pub proof fn are_same_unguessed(one: Draft, other: Draft) {
  require one.seat == other.seat and one.plan() is not none and one.plan() == other.plan()
  require not one.has_guesses() and not other.has_guesses()
  claim all(one) == all(other) and all(one).size == 576
}

spec fn has_no_repeats<T: Equal>(items: [T]) -> Bool {
  every later in 0..items.size {
    every earlier in 0..later { items[earlier] != items[later] }
  }
}

fn combined(firsts: [Plan], seconds: [Plan], thirds: [Plan]) -> List<Plans> {
  proved require has_no_repeats(firsts) and has_no_repeats(seconds) and has_no_repeats(thirds)
  claim has_no_repeats(result)
  claim result.size == firsts.size * seconds.size * thirds.size
  claim every plans: Plans {
    result.has(plans) == (firsts.has(plans[0]) and seconds.has(plans[1]) and thirds.has(plans[2]))
  }

  var found = List<Plans>()
  for i, first in firsts {
    invariant every plans: Plans {
      found.has(plans)
        == (firsts[..i].has(plans[0]) and seconds.has(plans[1]) and thirds.has(plans[2]))
    }

    spec before_first = found
    for j, second in seconds {
      invariant found.size == before_first.size + j * thirds.size
      invariant every plans: Plans {
        found.has(plans)
          == (before_first.has(plans)
            or (plans[0] == first and seconds[..j].has(plans[1]) and thirds.has(plans[2])))
      }

      spec before_second = found
      for k, third in thirds {
        invariant every plans: Plans {
          found.has(plans)
            == (before_second.has(plans)
              or (plans[0] == first and plans[1] == second and thirds[..k].has(plans[2])))
        }

        found.push([first, second, third])
      }
    }
  }

  found
}

// The way that's rehearsed, once the person's own three dice are placed.
pub fn rehearsal(dealt: Deal, draft: Draft) -> Broadcast? {
  claim (result is none) == (draft.plan() is none)
  claim if result is some(aired) { aired.dealt == dealt and agrees(draft, aired.plans) }
  claim if result is some(aired) {
    every seat: Seat {
      takes_lowest(draft.hands[seat], dealt.rolls[seat], aired.plans[seat])
    }
  }

  if draft.plan() is none { return none }
  plans = [
    lowest_completion(draft.hands[0], dealt.rolls[0]),
    lowest_completion(draft.hands[1], dealt.rolls[1]),
    lowest_completion(draft.hands[2], dealt.rolls[2]),
  ]
  Broadcast(dealt, plans)
}

// If every die is placed on the number that it really has, the real round is the rehearsed one. It
// doesn't matter which of two equal dice was used.
pub proof fn right_guesses_come_true(dealt: Deal, draft: Draft, real: Plans) {
  require every gadget: Gadget {
    draft.die_on(gadget) is some(die) and dealt.rolls[gadget / 3][die] == dealt.face(real, gadget)
  }

  claim rehearsal(dealt, draft) is some(aired) and aired.bursts == dealt.play(real)

  aired = rehearsal(dealt, draft) else return
  deal.plays_out_one_way(dealt, real, aired.bursts, dealt.play(real))
}

// Each gadget without a die takes the lowest that's free, from the top card down.
spec fn takes_lowest(hand: Hand, roll: [Wait; deal.dice_each], plan: Plan) -> Bool {
  every place: Place {
    every die: Die {
      spec is_free = not hand.placed.has(some(die))
        and every above in 0..place { plan.dice[above] != die }
      if hand.placed[place] is none and is_free { roll[plan.dice[place]] <= roll[die] }
    }
  }
}

fn lowest_completion(hand: Hand, roll: [Wait; deal.dice_each]) -> Plan {
  claim fits(hand, result) and takes_lowest(hand, roll, result)

  top = hand.placed[0] else lowest_free(roll, hand.placed)
  middle = hand.placed[1] else lowest_free(roll, [top, none, hand.placed[2]])
  bottom = hand.placed[2] else lowest_free(roll, [top, middle, none])
  Plan { dice: [top, middle, bottom] }
}

fn lowest_free(roll: [Wait; deal.dice_each], taken: [Die?; 3]) -> Die {
  claim not taken.has(some(result))
  claim every die: Die { taken.has(some(die)) or roll[result] <= roll[die] }

  dice: List<Die> = [0, 1, 2, 3]
  dice.filter(die => not taken.has(some(die))).min_by(die => roll[die])
    else panic("no die is spare")
}

fn completions(hand: Hand) -> List<Plan> {
  claim every plan: Plan { result.has(plan) == fits(hand, plan) }
  claim has_no_repeats(result)
  claim if hand.plan() is some(only) { result == [only] }
  claim if hand.placed.all(die => die is none) { result == all_plans }

  prove every plan: Plan { all_plans.has(plan) } by { deal.is_listed(plan) }
  var found = List<Plan>()
  for at, plan in all_plans {
    invariant if hand.plan() is some(only) { found.is_empty() or found == [only] }
    invariant if hand.placed.all(die => die is none) { found == all_plans[..at] }
    invariant every other: Plan {
      found.has(other) == (all_plans[..at].has(other) and fits(hand, other))
    }

    if fits(hand, plan) { found.push(plan) }
  }

  found
}

fn fits(hand: Hand, plan: Plan) -> Bool {
  [0, 1, 2].all(place => hand.placed[place] is none or hand.placed[place] == plan.dice[place])
}
