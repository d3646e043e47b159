// What the other players are holding. Their dice are on the table, but their plans aren't.
import icons { Icon }
import ../rules/deal { Deal }
import ../rules/seats { Gadget, Seat, gadgets_each, seat_count }
import ../rules/words
import ../session
import ./die { DieFace }
import ./gadget_card { GadgetFacts }

pub view Rivals(dealt: Deal, viewer: Seat, has_rolled: Bool, edit inspected: Gadget?) {
  <div class="wide-area rivals">
    for seat in 0..seat_count {
      if seat == viewer { continue }
      name = words.player(session.setup, seat)
      <section class="panel rival seat-{seat}" aria-label={name}>
        <header>
          <hgroup>
            <h2>{name}</h2>
            <p><Icon name={icons.eye_off}/>"Plays three of these, in secret"</p>
          </hgroup>
          <div class="roll" class.tumbling={has_rolled}>
            for i, face in dealt.rolls[seat] key i {
              <DieFace face={if has_rolled { face } else { none }} width="44" height="44"/>
            }
          </div>
        </header>
        <ul>
          for place in 0..gadgets_each {
            gadget = seats.gadget_at(seat, place)
            <li
              on.pointerenter={@inspected = gadget}
              on.pointerleave={if not event.touch { @inspected = none }}
            >
              <GadgetFacts dealt={dealt} gadget={gadget}/>
            </li>
          }
        </ul>
      </section>
    }
  </div>
}
