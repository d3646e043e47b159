// The game that's being played, which the browser keeps from one visit to the next.
import browser
import json { Json }
import storage
import ./rules/deal { Deal, Plan }
import ./rules/game { Game, Setup, save_key }
import ./rules/house { HouseNumber }
import ./rules/par
import ./rules/seats { Seat }
import ./rules/standings

var first_game =
  Game(Setup { number: random_number(), players: [:person, :computer(:dozy), :computer(:sharp)] })

// This tells a game from a fresh start of the very same one.
pub var games_started = 0

// How often this tab has taken on a game that another saved.
pub var catch_ups = 0

live saved = storage.slot(save_key, @first_game, on.outside_change: @catch_ups += 1)

// How many times the game has been saved, which tells the newer of it and its backup. It has its
// own key, so that a game from a page that didn't count still opens.
live saves = storage.slot("{save_key}-saves", 0, shows_notice: false)

// A killed browser can take a slot back by a minute, but a file is on the disk at once. A slot in
// `:unsent` has a backup too, but doesn't say when that's been read, so a page can't wait for it.
data Backup { game: Game, saves: Int }

Backup is Json { is_saved = true }

const backup_key = "{save_key}-backup"

// Until the backup has been looked at, the game may be an old one, and mustn't be shown or played.
pub var is_loading = true

// The views aren't given the game itself, since they could read the secret plans out of it: as
// JSON, or by locking in a plan for everyone else in a copy.
live current = @saved.value

pub live setup = @current.setup
pub live home = house.generate(@setup.number)
pub live round = @current.round()
pub live turn = @current.turn()
pub live is_last_turn = @turn is some(seat) and @current.is_last_to_plan(seat)
pub live is_under_way = @current.is_under_way()
pub live revealed = @current.revealed()
pub live dealt = @round.map(round => Deal(@home, round))
pub live history = standings.history(@home, @current)
pub live totals = standings.totals(@history)
pub live pars = par.shown(@home, @current)

pub fn random_number() -> HouseNumber { 1 + Random.below(house.highest_number) }

fn read_backup(file: File) -> Backup? { json.try_decode<Backup>(try await Files.read_text(file)) }

// Whichever of the game and its backup is newer replaces the other.
task keep_backup {
  restart on @saved.found, @saves.value

  stored = await Storage.get_file(backup_key)
  backup = if stored is :found(file) { await read_backup(file) } else { none }

  // A tab that was frozen during that wait hasn't heard what the others saved.
  @saved.read_again()
  @saves.read_again()
  if backup is some(newer) and (@saved.found is none or newer.saves > @saves.value) {
    @saved.set(newer.game)
    @saves.set(newer.saves)
  } else if @saved.found is none and not @saved.is_unreadable {
    // Without this, reloading before the first move would roll the dice again.
    @saved.set(@first_game)
  }

  @is_loading = false

  // A backup that the browser refused to give may be the newer one, so it's left alone.
  if stored is not :failed(_) and @saved.found is some(game) {
    text = json.encode(Backup { game, saves: @saves.value })
    _ = await Storage.set_file(backup_key, File([text], backup_key))
  }
}

// Every move goes through here. If another tab has just moved the game on, this one catches up
// instead, so that nobody changes a game that they haven't been shown.
fn change(make_move: pure fn(edit Game)) {
  seen = @current
  @saved.change(it => if it == seen { make_move(edit it) })
  @saves.change(count => count += 1)
}

pub fn start(chosen: Setup) {
  change(game => game = Game(chosen))
  @games_started += 1
}

pub fn seal(seat: Seat, plan: Plan) { change(game => game.seal(seat, plan)) }

pub fn advance() { change(game => game.advance()) }
