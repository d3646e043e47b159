// What a player could have done, had they known the others' plans.
import ./broadcast { Broadcast }
import ./deal { Plan, all_plans }
import ./seats { Seat }

// Returns the round as it would have gone with this seat's best plan, if that scores more.
pub fn better(aired: Broadcast, seat: Seat) -> Broadcast? {
  // Only this seat's plan is different.
  claim if result is some(other) {
    other.dealt == aired.dealt
      and other.score(seat) > aired.score(seat)
      and every rival: Seat { rival == seat or other.plans[rival] == aired.plans[rival] }
  }

  // No plan at all would have scored more than the page says.
  claim every plan: Plan {
    replayed(aired, seat, plan).score(seat) <= (result else aired).score(seat)
  }

  best = try all_plans.map(plan => replayed(aired, seat, plan)).min_by(other => -other.score(seat))
  prove every plan: Plan { all_plans.has(plan) } by { deal.is_listed(plan) }
  if best.score(seat) > aired.score(seat) { best } else { none }
}

fn replayed(aired: Broadcast, seat: Seat, plan: Plan) -> Broadcast {
  claim terminates
  claim never panics
  claim result.dealt == aired.dealt
  claim every other: Seat {
    result.plans[other] == if other == seat { plan } else { aired.plans[other] }
  }

  var plans = copy aired.plans
  plans[seat] = plan
  Broadcast(aired.dealt, plans)
}
