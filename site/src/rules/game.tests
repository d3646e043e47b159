import random
import ./deal { all_plans }

// A game that has got as far as this round, in which nobody has had their turn yet.
pub fn game_at(setup: Setup, round: Round) -> Game {
  var game = Game(setup)
  while game.round() != round {
    while game.turn() is some(seat) { game.seal(seat, all_plans[5 * game.earlier.size + seat]) }
    game.advance()
  }

  game
}

pub fn finished(setup: Setup) -> Game {
  var game = game_at(setup, :movie_night)
  while game.turn() is some(seat) { game.seal(seat, all_plans[seat]) }
  game.advance()
  game
}

// A player's three lowest dice, rising from the top card.
pub const lowest_dice = Plan { dice: [0, 1, 2] }

// The people play their lowest dice in every round. The game is left at the result, or else with
// the plans for the round that's `playing` just revealed.
pub fn with_lowest_dice(
  number: HouseNumber,
  playing: Round? = none,
  players: [Player; 3] = [:person, :person, :person],
) -> Game {
  var game = Game(Setup { number, players })
  for round in Round.all {
    while game.turn() is some(seat) { game.seal(seat, lowest_dice) }
    if playing == round { break }
    game.advance()
  }

  game
}

// The same game, but for the plans that are still secret. Over 24 shifts, each takes every value.
pub fn with_other_secrets(take game: Game, shift: Int) -> Game {
  for seat in 0..3 {
    if game.sealed[seat] is not none { game.sealed[seat] = all_plans[(shift + 7 * seat) % 24] }
  }

  game
}

const sharp_then_dozy = Setup { number: 7, players: [:person, :computer(:sharp), :computer(:dozy)] }
const computer_in_the_middle = Setup { number: 7, players: [:person, :computer(:dozy), :person] }

test "the computers play the same dice whatever the person does" {
  start = Game(sharp_then_dozy)
  for plan in all_plans {
    var game = copy start
    game.seal(0, plan)
    plans = game.revealed() else panic("everyone has planned")
    expect plans[0] == plan and plans[1] == start.sealed[1] and plans[2] == start.sealed[2]
  }
}

test "nothing is revealed until the last person has planned" {
  var game = Game(computer_in_the_middle)
  game.seal(0, all_plans[3])
  expect game.revealed() is none and game.turn() == 2
  game.seal(2, all_plans[5])
  expect game.revealed() is not none and game.turn() is none
}

test "a plan that's out of turn, or a second one, is ignored" {
  var game = Game(computer_in_the_middle)
  game.seal(2, all_plans[1])
  game.advance()
  expect game == Game(computer_in_the_middle)
  game.seal(0, all_plans[3])
  game.seal(0, all_plans[4])
  expect game.sealed[0] == all_plans[3]
}

test "a game ends after five rounds, and reads back from JSON at every stage" {
  var game = Game(sharp_then_dozy)
  for round in Round.all {
    expect game.round() == round and game.turn() == 0
    expect json.try_decode<Game>(json.encode(game)) == game
    game.seal(0, all_plans[Int(round)])
    game.advance()
  }

  expect game.round() is none and game.turn() is none and game.revealed() is none
  expect game.earlier.map(plans => plans[0]) == all_plans[..5]
  expect json.try_decode<Game>(json.encode(game)) == game
}

// If this fails, games that people have saved would come back with other scores. Give `save_key` a
// new name, and only then write the new checksum here.
test "games that are saved under one name always score the same" {
  set_time_limit(5m)
  var rng = random.new(1), checksum = 0
  for number in 1..=house.highest_number {
    home = house.generate(number)
    for round in Round.all {
      plans = [all_plans[rng.below(24)], all_plans[rng.below(24)], all_plans[rng.below(24)]]
      bursts = Deal(home, round).play(plans)
      for seat in 0..3 {
        checksum = (checksum * 31 + deal.score(bursts, seat)) % 1_000_000_007
      }
    }

    // Most changes show in the first few houses.
    if number == 400 { expect (checksum, save_key) == (621499679, "game-2") }
  }

  expect (checksum, save_key) == (316844380, "game-2")
}
