// A game of five rounds. This file keeps each plan secret until all three are in.
import json { Json }
import ./deal { Deal, Plan, Plans, Round }
import ./house { HouseNumber }
import ./rival { Skill }
import ./seats { Seat, seat_count }

pub type Player = person | computer(Skill)

pub data Setup { number: HouseNumber, players: [Player; seat_count] }

// The house and the dice follow from the setup, so only the plans have to be kept.
pub type Game {
  pub readonly setup: Setup,
  // The plans of the rounds before this one.
  pub readonly earlier: List<Plans>,
  // This round's plans. They're given out by `revealed`, and are in the JSON that's saved.
  sealed: [Plan?; seat_count],
}
  claim @earlier.size <= Round.all.size
  // Until the game is over, every computer's plan is in.
  claim @earlier.size == Round.all.size
    or every seat, player in @setup.players { player == :person or @sealed[seat] is not none }

pub Game is Json

// The name that the browser keeps a game under. A game's scores are worked out afresh from its
// plans, so any change to the houses, the dice or the rules needs a new name here.
pub const save_key = "game-2"

// A computer's plan depends on the setup and the round, and on nothing that a person has chosen.
fn opening_plans(setup: Setup, round: Round) -> [Plan?; seat_count] {
  // No person is planned for, and no computer is left to wait until it has seen a person's plan.
  claim every seat, player in setup.players { (result[seat] is none) == (player == :person) }

  dealt = Deal(house.generate(setup.number), round)
  var plans: [Plan?; seat_count] = [none; seat_count]
  for seat, player in setup.players {
    if player is :computer(skill) {
      plans[seat] = rival.choose(dealt, seat, skill, setup.number * Round.all.size + Int(round))
    }
  }

  plans
}

pub fn Game.new(setup: Setup) -> Game {
  claim result.setup == setup and result.earlier.is_empty()
  claim result.sealed == opening_plans(setup, :breakfast)
  claim not result.is_under_way()

  Game { setup, earlier: [], sealed: opening_plans(setup, :breakfast) }
}

// This is none once the game is over.
pub fn Game.round(self) -> Round? {
  claim (result is none) == (@earlier.size == 5)
  claim if result is some(round) { Int(round) == @earlier.size }

  Round.all.get(@earlier.size)
}

// The first seat that still has to plan.
pub fn Game.turn(self) -> Seat? {
  claim if result is some(seat) {
    @round() is not none
      and @sealed[seat] is none
      and every before in 0..seat { @sealed[before] is not none }
  }

  // Nobody is ever asked to choose a computer's dice.
  claim if result is some(seat) { @setup.players[seat] == :person }

  // A game can't get stuck. Until it's over, either it's someone's turn or the round can be played.
  claim if @round() is not none { (result is none) == (@revealed() is not none) }

  if @round() is none { return none }
  @sealed.find_where(plan => plan is none)
}

pub fn Game.is_last_to_plan(self, seat: Seat) -> Bool {
  @sealed.find_last_where(plan => plan is none) == seat
}

// A game is under way from a person's first plan until the final result. The computers' plans are
// in from the start, so they don't count.
pub fn Game.is_under_way(self) -> Bool {
  spec has_person_planned = any seat: Seat {
    @setup.players[seat] == :person and @sealed[seat] is not none
  }

  claim result == (@earlier.size < 5 and (@earlier.size > 0 or has_person_planned))

  if @round() is none { return false }
  not @earlier.is_empty()
    or seats.all_seats.any(seat => @setup.players[seat] == :person and @sealed[seat] is not none)
}

// Takes a seat's plan, if it's that seat's turn. A plan can't be changed once it's in.
pub fn Game.seal(edit self, seat: Seat, plan: Plan) {
  claim @setup == old @setup and @earlier == old @earlier
  claim if old @turn() == seat { @sealed[seat] == plan } else { identical(self, old self) }

  // Nobody's plan changes in answer to this one.
  claim every other, before in old @sealed {
    if other != seat or before is not none { @sealed[other] == before }
  }

  if @turn() == seat { @sealed[seat] = plan }
}

pub fn Game.revealed(self) -> Plans? {
  claim (result is none) == @sealed.any(plan => plan is none)
  claim if result is some(plans) {
    every seat, plan in plans { @sealed[seat] == plan }
  }

  [try @sealed[0], try @sealed[1], try @sealed[2]]
}

// Until all three plans are in, what a game tells the page depends on who has planned, and not on
// what they chose.
pub proof fn plans_stay_secret(one: Game, other: Game, seat: Seat) {
  require one.setup == other.setup and one.earlier == other.earlier
  require every each_seat: Seat {
    (one.sealed[each_seat] is none) == (other.sealed[each_seat] is none)
  }

  require one.turn() is not none

  claim one.round() == other.round() and one.turn() == other.turn()
  claim one.is_last_to_plan(seat) == other.is_last_to_plan(seat)
  claim one.is_under_way() == other.is_under_way()
  claim one.revealed() is none and other.revealed() is none
}

// Moves on from a round whose plans have been revealed. The computers plan for the next one here,
// before any person can.
pub fn Game.advance(edit self) {
  claim @setup == old @setup
  claim if old @round() is not none and old @revealed() is some(plans) {
    @earlier == old @earlier + [plans]
      and (if @round() is some(round) { @sealed == opening_plans(@setup, round) })
  } else {
    identical(self, old self)
  }

  if @round() is none { return }
  @earlier.push(@revealed() else return)
  @sealed = if @round() is some(round) { opening_plans(@setup, round) } else { [none; seat_count] }
}

// From the moment that a plan is locked in, no move but the last leaves a game without its warning.
//
// Nothing calls this. It's only here so that its claim is proved.
fn stays_under_way(take game: Game, seat: Seat, plan: Plan) -> Bool {
  claim result

  if game.turn() != seat and not game.is_under_way() { return true }
  game.seal(seat, plan)
  if not game.is_under_way() { return false }
  game.advance()
  game.is_under_way() == (game.round() is not none)
}
