import random
import ./air { Sender, acted_out }
import ./deal { Die, Round }
import ./draft { drafted }
import ./house

fn at_breakfast(number: Int, seat: Int, dice: [Die?]) -> Odds {
  work_out(Deal(house.generate(number), :breakfast), drafted(seat, dice))
    else panic("the plan isn't whole")
}

// The position of the first of these dice that shows each number.
fn showing(number: Int, faces: [Int]) -> List<Die?> {
  roll = Deal(house.generate(number), :breakfast).rolls[0]
  faces.map(face => roll.find(face))
}

test "there are no odds until your three dice are placed, whatever is guessed" {
  dealt = Deal(house.generate(7), :breakfast)
  expect work_out(dealt, drafted(0, [0, 3, none, 0, 1, 2, 0, 1, 2])) is none
}

test "the ways are counted exactly, at breakfast in houses 7, 56 and 115" {
  expect at_breakfast(7, 0, [0, 3, 1]).chances == [
    Chance { through: 576, dangers: [] },
    Chance { through: 28, dangers: [4] },
    Chance { through: 192, dangers: [5] },
  ]
  expect at_breakfast(56, 0, showing(56, [6, 5, 10])).chances.map(it => it.through)
    == [360, 44, 574]

  found = at_breakfast(115, 0, showing(115, [3, 4, 2]))
  expect found.chances.map(it => it.through) == [504, 576, 72]
  expect 4 * found.points == 13 * found.ways and found.expected_tenths() == 33
}

test "a guess leaves 6 of a rival's 24 plans, two leave 2, and equal dice are alike" {
  var dice: List<Die?> = [0, 3, 1], counts = List<Int>()
  for die in [0, 2, 1, 2, 3, 0] {
    dice.push(die)
    counts.push(at_breakfast(7, 0, dice).ways)
  }

  expect counts == [144, 48, 24, 6, 2, 1]
  expect at_breakfast(7, 0, [0, 3, 1, none, none, 0])
    == at_breakfast(7, 0, [0, 3, 2, none, none, 1])
}

test "halves round up, and only what's exact is 0% or 100%" {
  expect [0, 1, 2, 3, 72, 360, 504, 573, 574, 575, 576].map(through => percent(through, 576))
    == [0, 1, 1, 1, 13, 63, 88, 99, 99, 99, 100]
  expect [(0, 1), (1, 20), (1, 21), (13, 4), (239, 24), (12, 1)].map(((points, ways)) => {
    Odds { ways, chances: [], points }.expected_tenths()
  }) == [0, 1, 0, 33, 100, 120]
}

// Every way to give three gadgets different dice, keeping those that they have.
fn filled_in(dice: [Die?]) -> List<List<Int>> {
  List.filled_by(64, n => List.filled_by(3, i => n / 4.pow(i) % 4)).filter(three => {
    Set.of(three).size == 3 and [0, 1, 2].all(i => (dice[i] else three[i]) == three[i])
  })
}

// Works the odds out from the rules in README.md, by acting out each way a slot at a time.
pub fn by_acting_out(dealt: Deal, seat: Int, dice: [Die?]) -> Odds {
  var count = 0, points = 0, through = [0, 0, 0], shared = [[0; 9]; 3]
  for robins in filled_in(dice[..3]) {
    for nans in filled_in(dice[3..6]) {
      for theos in filled_in(dice[6..]) {
        chosen = robins + nans + theos
        slots = acted_out(dealt.house.floor, List.filled_by(9, i => {
          Sender { wait: dealt.rolls[i / 3][chosen[i]], length: dealt.messages[i].length }
        }))

        count += 1
        for card in 0..3 {
          mine = 3 * seat + card
          used = slots.filter(talkers => talkers.has(mine))
          if used.all(talkers => talkers.size == 1) {
            through[card] += 1
            points += used.size
          }

          for other in 0..9 {
            if other != mine and used.any(talkers => talkers.has(other)) {
              shared[card][other] += 1
            }
          }
        }
      }
    }
  }

  chances = List.filled_by(3, card => {
    worst = seats.all_gadgets.filter(other => shared[card].max() == shared[card][other])
    Chance { through: through[card], dangers: if through[card] == count { [] } else { worst } }
  })

  Odds { ways: count, chances, points }
}

test "the odds are what acting out every way gives, in any seat and with any guesses" {
  set_time_limit(2m)
  var rng = random.new(17)
  for trial in 0..210 {
    dealt = Deal(house.generate(1 + rng.below(9999)), Round.all[trial % 5])
    (seat, guessed) = (trial % 3, F64(trial % 7) / 6.0)
    var dice = List<Die?>()
    for owner in 0..3 {
      for die in deal.all_plans[rng.below(24)].dice {
        dice.push(if owner == seat or rng.chance(guessed) { die } else { none })
      }
    }

    expect (trial, work_out(dealt, drafted(seat, dice)))
      == (trial, some(by_acting_out(dealt, seat, dice)))
  }
}
