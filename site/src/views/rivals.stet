// What the other players are holding. Their dice are on the table, but their plans aren't, so a
// person can only guess at those.
import icons { Icon }
import ../rules/deal { Deal }
import ../rules/draft { Draft }
import ../rules/hand { Choice }
import ../rules/seats { Gadget, Seat, gadgets_each, seat_count }
import ../rules/words
import ../session
import ./die { DieFace }
import ./gadget_card { GadgetFacts }

pub view Rivals(
  dealt: Deal,
  has_rolled: Bool,
  is_just_rolled: Bool,
  edit draft: Draft,
  edit inspected: Gadget?,
) {
  <div class="rivals">
    for seat in 0..seat_count {
      if seat == @draft.seat { continue }
      name = words.player(session.setup, seat)
      hand = @draft.hands[seat]
      <section class="panel rival seat-{seat}" aria-label={name}>
        <header>
          <hgroup>
            <h2>{name}</h2>
            <p><Icon name={icons.eye_off}/>"Plays three of these, in secret"</p>
          </hgroup>
          <div class="roll" class.tumbling={is_just_rolled}>
            for die, face in dealt.rolls[seat] key die {
              if has_rolled {
                <button
                  class="plain"
                  class.placed={hand.place_of(die) is not none}
                  id="rival-die-{seat}-{die}"
                  aria-label="{name}’s die showing {face}"
                  aria-pressed={hand.chosen == :die(die)}
                  on.click={@draft.tap_die(seat, die)}
                >
                  <DieFace face={face}/>
                </button>
              } else {
                <DieFace face={none} width="44" height="44"/>
              }
            }
          </div>
        </header>
        <p class="hint" role="status">
          if has_rolled { {hint(dealt, seat, hand.chosen)} }
        </p>
        <ul>
          for place in 0..gadgets_each {
            gadget = seats.gadget_at(seat, place)
            <li
              on.pointerenter={@inspected = gadget}
              on.pointerleave={if not event.touch { @inspected = none }}
            >
              if has_rolled {
                <button
                  class="plain rival-card"
                  id="rival-card-{gadget}"
                  aria-pressed={hand.chosen == :gadget(place)}
                  on.focus={@inspected = gadget}
                  on.click={@draft.tap_gadget(gadget)}
                >
                  <GadgetFacts dealt={dealt} gadget={gadget}/>
                  <Guess
                    face={hand.placed[place].map(die => Int(dealt.rolls[seat][die]))}
                    is_inviting={hand.chosen is :die(_)}
                  />
                </button>
              } else {
                <div class="rival-card"><GadgetFacts dealt={dealt} gadget={gadget}/></div>
              }
            </li>
          }
        </ul>
      </section>
    }
  </div>
}

view Guess(face: Int?, is_inviting: Bool) {
  <span class="guess" class.made={face is not none} class.inviting={is_inviting}>
    <span>"guess"</span>
    if face is not none { <DieFace face={face}/> }
  </span>
}

fn hint(dealt: Deal, seat: Seat, chosen: Choice) -> Text {
  match chosen {
    :die(die) => "Which of {words.whose(session.setup, seat)} might wait {dealt.rolls[seat][die]}?"
    :gadget(place) => "Guess a die for {words.the(dealt.house, seats.gadget_at(seat, place))}."
    :nothing => "To guess, tap a die and then a gadget."
  }
}
