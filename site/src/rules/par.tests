import random
import ./deal { Die, Round, all_plans }
import ./game { Setup, game_at, lowest_dice, with_lowest_dice }
import ./odds { by_acting_out }

fn three_people_in(number: Int) -> Setup { Setup { number, players: [:person, :person, :person] } }

test "breakfast in house 7 has 1044, 1040 and 2668 points over its ways" {
  home = house.generate(7)
  var game = Game(Setup { number: 7, players: [:person, :computer(:dozy), :computer(:sharp)] })
  expect shown(home, game) is none
  game.seal(0, Plan { dice: [0, 3, 1] })
  plans = game.revealed() else panic("everyone has planned")
  expect seats.all_seats.map(seat => points(Deal(home, :breakfast), seat, plans[seat]))
    == [1044, 1040, 2668]
  expect shown(home, game) == [18, 18, 46]
}

test "the pars wait for the last plan, and one of exactly 2.25 rounds up" {
  home = house.generate(48)
  var game = game_at(three_people_in(48), :dinner)
  for seat in 0..3 {
    expect shown(home, game) is none
    game.seal(seat, lowest_dice)
  }

  expect 4 * points(Deal(home, :dinner), 0, lowest_dice) == 9 * 576
  expect shown(home, game) == [23, 40, 20]
}

// Robin's five rounded pars would add up to 16.8.
test "a game's par is rounded once" {
  home = house.generate(48)
  expect Round.all.sum(round => points(Deal(home, round), 0, lowest_dice)) == 9572
  expect shown(home, with_lowest_dice(48)) == [166, 114, 138]
}

test "every par of a whole game is what acting out all the ways gives" {
  set_time_limit(2m)
  var rng = random.new(20)
  for number in [1, 4242, 9999] {
    home = house.generate(number)
    var game = Game(three_people_in(number)), sums = [0, 0, 0]
    for round in Round.all {
      var tenths = List<Int>()
      for seat in 0..3 {
        plan = all_plans[rng.below(24)]
        game.seal(seat, plan)
        var dice: [Die?; 9] = [none; 9]
        for place, die in plan.dice { dice[3 * seat + place] = die }
        acted = by_acting_out(Deal(home, round), seat, dice)
        expect acted.ways == 576
        tenths.push((10 * acted.points + 288) / 576)
        sums[seat] += acted.points
      }

      expect shown(home, game) == tenths
      game.advance()
    }

    expect shown(home, game) == sums.map(sum => (10 * sum + 288) / 576)
  }
}
