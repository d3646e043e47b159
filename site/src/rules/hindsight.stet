// What a player could have done, had they known the others' plans.
import ./broadcast { Broadcast }
import ./deal { Plan, all_plans }
import ./seats { Seat }

// Returns the round as it would have gone with this seat's best plan, if that scores more.
pub fn better(aired: Broadcast, seat: Seat) -> Broadcast? {
  best = try all_plans.map(plan => replayed(aired, seat, plan)).min_by(other => -other.score(seat))
  if best.score(seat) > aired.score(seat) { best } else { none }
}

fn replayed(aired: Broadcast, seat: Seat, plan: Plan) -> Broadcast {
  var plans = copy aired.plans
  plans[seat] = plan
  Broadcast(aired.dealt, plans)
}
