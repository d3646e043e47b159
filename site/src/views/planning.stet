// One person's turn: they roll their dice, and put them on their gadgets.
import ../rules/deal { Deal, Round }
import ../rules/hand { Hand }
import ../rules/seats { Gadget, Seat, gadget_count }
import ../rules/words
import ../session
import ./bench { Bench }
import ./briefing { Briefing }
import ./die { DieFace }
import ./house_map { HouseMap, Token }
import ./rivals { Rivals }
import ./scoreboard { Scoreboard }
import ./signals { Earshot }

pub view Planning(dealt: Deal, round: Round, seat: Seat) {
  var has_rolled = false
  var hand = Hand()
  var inspected: Gadget? = none

  fn name(gadget: Gadget) -> Text {
    words.capitalized(words.owned(session.setup, dealt.house, gadget))
  }

  fn tap(gadget: Gadget) {
    @inspected = gadget
    if @has_rolled and seats.owner(gadget) == seat { @hand.tap_gadget(seats.place_of(gadget)) }
  }

  <Scoreboard/>
  <section class="map-area">
    <HouseMap house={dealt.house}>
      view signals() {
        if @inspected is some(listener) { <Earshot house={dealt.house} listener={listener}/> }
      }
      for gadget in 0..gadget_count {
        <Token
          house={dealt.house}
          gadget={gadget}
          id="gadget-{gadget}"
          role="button"
          tabindex="0"
          aria-label={name(gadget)}
          on.pointerenter={@inspected = gadget}
          on.pointerleave={if not event.touch { @inspected = none }}
          on.focus={@inspected = gadget}
          on.click={tap(gadget)}
          on.keydown.enter={if not event.repeat { tap(gadget) }}
          on.keydown.space.prevent={if not event.repeat { tap(gadget) }}
        >
          if seats.owner(gadget) == seat and @hand.placed[seats.place_of(gadget)] is some(die) {
            <DieFace face={dealt.rolls[seat][die]} x="8" y="-42" width="38" height="38"/>
          }
        </Token>
      }
    </HouseMap>
    <p class="caption">
      if @inspected is some(gadget) {
        "{name(gadget)} {words.hearing(dealt.house, gadget)}."
      } else {
        "Brick walls block the signal. Point at a gadget to see who it can’t hear."
      }
    </p>
  </section>
  <section class="side-area panel seat-{seat}" on.keydown.escape={@hand.let_go()}>
    if @has_rolled {
      <Bench dealt={dealt} seat={seat} hand={edit @hand} inspected={edit @inspected}/>
    } else {
      <Briefing round={round} seat={seat} on.roll={@has_rolled = true}/>
    }
  </section>
  <Rivals dealt={dealt} viewer={seat} has_rolled={@has_rolled} inspected={edit @inspected}/>
}
