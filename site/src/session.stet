// The game that's being played, which the browser keeps from one visit to the next.
import storage
import ./rules/deal { Deal, Plan }
import ./rules/game { Game, Setup, save_key }
import ./rules/house { HouseNumber }
import ./rules/par
import ./rules/seats { Seat }
import ./rules/standings

var first_game =
  Game(Setup { number: random_number(), players: [:person, :computer(:dozy), :computer(:sharp)] })

// This tells a game from a fresh start of the very same one.
pub var games_started = 0

// How often this tab has taken on a game that another saved.
pub var catch_ups = 0

live saved = storage.slot(save_key, @first_game, on.outside_change: @catch_ups += 1)

// The views aren't given the game itself, since they could read the secret plans out of it: as
// JSON, or by locking in a plan for everyone else in a copy.
live current = @saved.value

pub live setup = @current.setup
pub live home = house.generate(@setup.number)
pub live round = @current.round()
pub live turn = @current.turn()
pub live is_last_turn = @turn is some(seat) and @current.is_last_to_plan(seat)
pub live is_under_way = @current.is_under_way()
pub live revealed = @current.revealed()
pub live dealt = @round.map(round => Deal(@home, round))
pub live history = standings.history(@home, @current)
pub live totals = standings.totals(@history)
pub live pars = par.shown(@home, @current)

pub fn random_number() -> HouseNumber { 1 + Random.below(house.highest_number) }

// Without this, reloading before the first move would roll the dice again.
task keep_first_game {
  if @current == @first_game and not @saved.is_unreadable { @saved.set(@first_game) }
}

// Every move goes through here. If another tab has just moved the game on, this one catches up
// instead, so that nobody changes a game that they haven't been shown.
fn change(make_move: pure fn(edit Game)) {
  seen = @current
  @saved.change(it => if it == seen { make_move(edit it) })
}

pub fn start(chosen: Setup) {
  change(game => game = Game(chosen))
  @games_started += 1
}

pub fn seal(seat: Seat, plan: Plan) { change(game => game.seal(seat, plan)) }

pub fn advance() { change(game => game.advance()) }
