import ./house { HouseNumber }

expect all_plans.size == 24 and Set.of(all_plans).size == 24

test "each player has one message of each length" (number: HouseNumber, round: Round) {
  for three in Deal(house.generate(number), round).messages.chunks(3) {
    expect three.map(message => message.length).sorted() == round.lengths
  }
}

test "the TV sends the movie on movie night" (number: HouseNumber) {
  deal = Deal(house.generate(number), :movie_night)
  expect deal.messages[deal.house.find(:tv)] == Message { length: 6, topic: "the movie" }
}

test "every face comes up about as often as the others" {
  var rng = random.new(1), counts = List.filled(13, 0)
  for _ in 0..3000 {
    for face in roll(edit rng) { counts[face] += 1 }
  }

  expect counts[0] == 0 and counts[1..].all(count => 880 < count < 1120)
}

expect Deal(house.generate(7), :breakfast).rolls != Deal(house.generate(7), :lunch).rolls

test "a gadget waits for the die that its owner gave it" {
  deal = Deal {
    ..Deal(house.generate(7), :lunch),
    rolls: [[1, 2, 3, 4], [5, 6, 7, 8], [9, 10, 11, 12]],
  }

  plans = [Plan { dice: [3, 0, 1] }, Plan { dice: [0, 2, 3] }, Plan { dice: [2, 1, 0] }]
  expect List.filled_by(9, gadget => deal.wait(plans, gadget)) == [4, 1, 2, 5, 7, 8, 11, 10, 9]
  expect deal.play(plans)[1] == Burst { start: 1, length: deal.messages[1].length }
}

test "a player scores the lengths of their own delivered messages" {
  bursts = [(1, 2), (3, 3), (6, 4), (9, 1), (10, 2), (12, 5), (20, 1), (20, 2), (30, 6)].map(
    ((start, length)) => Burst { start, length }
  )
  expect [0, 1, 2].map(seat => score(bursts, seat)) == [5, 7, 6]
}
