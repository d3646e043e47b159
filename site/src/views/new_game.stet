import icons { Icon }
import widgets/dialog
import ../rules/game { Player, Setup }
import ../rules/house { HouseNumber }
import ../rules/seats { seat_count }
import ../rules/words
import ../session

// A select can only be tied to cases that hold nothing, so this is Player laid out flat.
table Sitter | label: Str       | player: Player {
  person     | "A person"       | :person
  dozy       | "Dozy computer"  | :computer(:dozy)
  sharp      | "Sharp computer" | :computer(:sharp)
}

fn sitter_for(player: Player) -> Sitter {
  Sitter.all.first_where(sitter => sitter.player == player) else panic("a player has no sitter")
}

pub view NewGameDialog(on.close) {
  var number: HouseNumber? = session.random_number()
  var sitters = session.setup.players.map(player => sitter_for(player))

  live has_person = @sitters.has(:person)

  fn start() {
    chosen = @number else return
    if not @has_person { return }
    players = [@sitters[0].player, @sitters[1].player, @sitters[2].player]
    session.start(Setup { number: chosen, players })
    on.close()
  }

  <dialog.Dialog aria-label="New game" on.close={on.close()}>
    <form on.submit={start()}>
      <h2>"New game"</h2>
      if session.is_under_way and session.round is some(round) {
        <p class="alert warning" role="alert">
          "This ends your game in house {session.setup.number}, which is at {round.title}."
        </p>
      }
      <div class="sitters">
        for seat in 0..seat_count {
          <label class="seat-{seat}">
            <b>{words.characters[seat]}</b>
            <select value={edit @sitters[seat]}>
              for sitter in Sitter.all { <option value={sitter.name}>{sitter.label}</option> }
            </select>
          </label>
        }
      </div>
      if @has_person {
        <small>"With two or three people, you take turns on this device."</small>
      } else {
        <small class="danger" role="alert">"At least one player has to be a person."</small>
      }
      <label>
        "House number"
        <input inputmode="numeric" value={edit @number}/>
        <small>
          "From 1 to 9999. A number always gives the same rooms and dice. You’re now in {session.setup.number}."
        </small>
      </label>
      <footer>
        <button type="button" on.click={on.close()}>"Cancel"</button>
        <button class="primary" disabled={@number is none or not @has_person}>
          <Icon name={icons.house}/>
          if session.is_under_way { "End it and move in" } else { "Move in" }
        </button>
      </footer>
    </form>
  </dialog.Dialog>
}
