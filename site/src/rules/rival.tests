import ./house

test "a sharp rival beats a dozy one, which beats playing at random" {
  set_time_limit(2m)
  var rng = random.new(5), totals = [0, 0, 0]
  for number in 1..=300 {
    dealt = Deal(house.generate(number), :dinner)
    plans = [choose(dealt, 0, :sharp, number), choose(dealt, 1, :dozy, number), any_plan(edit rng)]
    bursts = dealt.play(plans)
    for seat in 0..3 { totals[seat] += deal.score(bursts, seat) }
  }

  expect totals[0] > totals[1] > totals[2]
}

test "a sharp rival gets everything through when the others' dice leave nothing to guess" {
  dealt = Deal {
    ..Deal(house.generate(1), :teatime),
    rolls: [[1, 5, 9, 12], [12, 12, 12, 12], [12, 12, 12, 12]],
  }

  first = all_plans[0]
  expect deal.score(dealt.play([first, first, first]), 0) == 5
  expect deal.score(dealt.play([choose(dealt, 0, :sharp, 1), first, first]), 0) == 9
}
