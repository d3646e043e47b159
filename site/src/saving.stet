// Keeps the game in the browser, shares it between tabs, and backs it up. This gives out the whole
// game, secret plans and all, so package.stet lets only session.stet use it.
import browser
import json { Json }
import storage
import ./rules/game { Game, save_key }

// A killed browser can take a slot back by a minute, but a file is on the disk at once. A slot in
// `:unsent` has a backup too, but doesn't say when that's been read, so a page can't wait for it.
data Backup { game: Game, revision: Int }

Backup is Json {
  is_saved = true
  revision as "saves"
}

const backup_key = "{save_key}-backup"

// `first_game` is for a browser that has no game saved, or none that can be read.
pub helper saved_game(first_game: Game) {
  // Until the backup has been looked at, the game may be an old one, and mustn't be shown or
  // played.
  pub var is_loading = true

  // How often this tab has taken on a game that another saved.
  pub var catch_ups = 0

  live slot = storage.slot(save_key, first_game, on.outside_change: @catch_ups += 1)

  // This rises with every move that's tried, even one that's refused, and only serves to tell the
  // newer of the game and its backup. It has its own key, so that a game saved without one opens.
  live revision = storage.slot("{save_key}-saves", 0, shows_notice: false)

  pub live game = @slot.value

  // Every move goes through here. If another tab has just moved the game on, this one catches up
  // instead, so that nobody changes a game that they haven't been shown.
  pub fn change(make_move: pure fn(edit Game)) {
    seen = @game
    @slot.change(it => if it == seen { make_move(edit it) })
    @revision.change(number => number += 1)
  }

  // As the page opens and after every change, the newer of the game and its backup replaces the
  // other.
  task load_and_back_up {
    restart on @slot.found, @revision.value

    stored = await Storage.get_file(backup_key)
    backup = if stored is :found(file) { await read_backup(file) } else { none }
    load_newest(backup)
    @is_loading = false

    // A backup that the browser refused to give may be the newer one, so it's left alone.
    if stored is not :failed(_) and @slot.found is some(newest) {
      await write_backup(Backup { game: newest, revision: @revision.value })
    }
  }

  fn load_newest(backup: Backup?) {
    // A tab that was frozen while the backup was read hasn't heard what the others saved.
    @slot.read_again()
    @revision.read_again()
    if backup is some(newer) and (@slot.found is none or newer.revision > @revision.value) {
      restore(newer)
    } else if @slot.found is none and not @slot.is_unreadable {
      save_first_game()
    }
  }

  fn restore(backup: Backup) {
    @slot.set(backup.game)
    @revision.set(backup.revision)
  }

  // Without this, reloading before the first move would roll the dice again.
  fn save_first_game() { @slot.set(first_game) }
}

fn read_backup(file: File) -> Backup? { json.try_decode<Backup>(try await Files.read_text(file)) }

// If the browser refuses, the game goes on without a backup.
fn write_backup(backup: Backup) {
  _ = await Storage.set_file(backup_key, File([json.encode(backup)], backup_key))
}
