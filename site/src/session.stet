// The views' window on the game that's being played: what they may know of it, and the moves that
// they can make.
import ./rules/deal { Deal, Plan, Plans, Round }
import ./rules/game { Game, Setup }
import ./rules/house { HouseNumber }
import ./rules/par
import ./rules/seats { Seat }
import ./rules/standings
import ./rules/words
import ./saving

var first_game =
  Game(Setup { number: random_number(), players: [:person, :computer(:dozy), :computer(:sharp)] })

live saved = saving.saved_game(@first_game)

// The views aren't given the game itself, since they could read the secret plans out of it: as
// JSON, or by locking in a plan for everyone else in a copy.
live current = @saved.game

pub live is_loading = @saved.is_loading
pub live setup = @current.setup
pub live is_shared = words.people(@setup) > 1
pub live home = house.generate(@setup.number)
pub live round = @current.round()
pub live turn = @current.turn()
pub live is_last_turn = @turn is some(seat) and @current.is_last_to_plan(seat)
pub live is_under_way = @current.is_under_way()
pub live revealed = @current.revealed()
pub live dealt = @round.map(round => Deal(@home, round))
pub live history = standings.history(@home, @current)
pub live totals = standings.totals(@history)
pub live pars = par.shown(@home, @current)

// This tells a game from a fresh start of the very same one.
var games_started = 0

// A stage is one person's turn, or one round's playback, in one game.
pub type Stage { games_started: Int, setup: Setup, round: Round?, turn: Seat?, revealed: Plans? }

pub live stage = Stage {
  games_started: @games_started,
  setup: @setup,
  round: @round,
  turn: @turn,
  revealed: @revealed,
}

// This rises whenever the tab takes on a game that another saved, even one at the same stage.
pub live catch_ups = @saved.catch_ups

pub fn random_number() -> HouseNumber { 1 + Random.below(house.highest_number) }

pub fn start(chosen: Setup) {
  @saved.change(game => game = Game(chosen))
  @games_started += 1
}

pub fn seal(seat: Seat, plan: Plan) { @saved.change(game => game.seal(seat, plan)) }

pub fn advance() { @saved.change(game => game.advance()) }
