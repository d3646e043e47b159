// One person's turn: they roll their dice, and put them on their gadgets.
import icons { Icon }
import ../rules/deal { Deal, Die, Round, dice_each }
import ../rules/hand { Hand }
import ../rules/seats { Gadget, Seat, gadget_count, gadgets_each }
import ../rules/words
import ../session
import ./briefing { Briefing }
import ./die { DieFace }
import ./gadget_card { GadgetFacts }
import ./house_map { HouseMap, Token }
import ./rivals { Rivals }
import ./scoreboard { Scoreboard }
import ./signals { Earshot }

pub view Planning(dealt: Deal, round: Round, seat: Seat) {
  var has_rolled = false
  var hand = Hand()
  var inspected: Gadget? = none

  fn tap(gadget: Gadget) {
    @inspected = gadget
    if @has_rolled and seats.owner(gadget) == seat { @hand.tap_gadget(seats.place_of(gadget)) }
  }

  <Scoreboard/>
  <section class="map-area">
    <HouseMap house={dealt.house}>
      view signals() {
        if @inspected is some(listener) { <Earshot house={dealt.house} listener={listener}/> }
      }
      for gadget in 0..gadget_count {
        <Token
          house={dealt.house}
          gadget={gadget}
          id="gadget-{gadget}"
          role="button"
          tabindex="0"
          aria-label={words.capitalized(words.owned(session.setup, dealt.house, gadget))}
          on.pointerenter={@inspected = gadget}
          on.pointerleave={if not event.touch { @inspected = none }}
          on.focus={@inspected = gadget}
          on.click={tap(gadget)}
          on.keydown.enter={tap(gadget)}
          on.keydown.space.prevent={tap(gadget)}
        >
          if seats.owner(gadget) == seat and @hand.placed[seats.place_of(gadget)] is some(die) {
            <DieFace face={dealt.rolls[seat][die]} x="8" y="-42" width="38" height="38"/>
          }
        </Token>
      }
    </HouseMap>
    <p class="caption">
      if @inspected is some(gadget) {
        "{words.capitalized(words.owned(session.setup, dealt.house, gadget))} {words.hearing(dealt.house, gadget)}."
      } else {
        "Brick walls block the signal. Point at a gadget to see who it can’t hear."
      }
    </p>
  </section>
  <section class="side-area panel seat-{seat}" on.keydown.escape={@hand.let_go()}>
    if @has_rolled {
      <Bench dealt={dealt} seat={seat} hand={edit @hand} inspected={edit @inspected}/>
    } else {
      <Briefing round={round} seat={seat} on.roll={@has_rolled = true}/>
    }
  </section>
  <Rivals dealt={dealt} viewer={seat} has_rolled={@has_rolled} inspected={edit @inspected}/>
}

view Bench(dealt: Deal, seat: Seat, edit hand: Hand, edit inspected: Gadget?) {
  live roll = dealt.rolls[seat]

  <div class="tray">
    <div class="dice" role="group" aria-label="Your dice">
      for die in 0..dice_each {
        <button
          class="plain rolled"
          class.placed={@hand.place_of(die) is not none}
          id="die-{die}"
          style.animation-delay="{die * 70}ms"
          aria-label="Die showing {@roll[die]}"
          aria-pressed={@hand.chosen == :die(die)}
          autofocus={die == 0}
          on.click={@hand.tap_die(die)}
        >
          <DieFace face={@roll[die]}/>
        </button>
      }
    </div>
    <p class="prompt" role="status">{prompt(dealt, seat, @hand)}</p>
  </div>
  for place in 0..gadgets_each {
    gadget = seats.gadget_at(seat, place)
    <button
      class="plain gadget-card"
      id="card-{place}"
      aria-pressed={@hand.chosen == :gadget(place)}
      on.pointerenter={@inspected = gadget}
      on.pointerleave={if not event.touch { @inspected = none }}
      on.focus={@inspected = gadget}
      on.click={@hand.tap_gadget(place)}
    >
      <GadgetFacts dealt={dealt} gadget={gadget}/>
      <span class="socket" class.inviting={@hand.chosen is :die(_)}>
        if @hand.placed[place] is some(die) {
          <span class="sr-only">"waits "</span>
          <DieFace key={die} face={@roll[die]}/>
        } else {
          "wait"
        }
      </span>
    </button>
  }
  <button
    class="go"
    disabled={@hand.plan() is none}
    on.click={if @hand.plan() is some(plan) { session.seal(seat, plan) }}
  >
    <Icon name={icons.wifi}/>
    if session.current.is_last_to_plan(seat) { "Everyone talk!" } else { "Lock in and pass it on" }
  </button>
}

fn prompt(dealt: Deal, seat: Seat, hand: Hand) -> Text {
  match hand.chosen {
    :die(die) => "Which gadget should wait {dealt.rolls[seat][die]}?"
    :gadget(place) => "Pick a die for {words.the(dealt.house, seats.gadget_at(seat, place))}."
    :nothing if hand.plan() is none => "Give each gadget a die as its wait. Low numbers go first."
    :nothing => "All set. The spare die sits this one out."
  }
}
