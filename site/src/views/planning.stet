// One person's turn: they roll their dice, put them on their gadgets, and may try the plan out.
import icons { Icon }
import ../rules/broadcast
import ../rules/deal { Deal, Round }
import ../rules/draft { Draft }
import ../rules/odds
import ../rules/seats { Gadget, Seat, gadget_count }
import ../rules/ways
import ../rules/words
import ../session
import ../sound
import ./bench { Bench }
import ./briefing { Briefing }
import ./die { DieFace }
import ./forecast { Expectation }
import ./house_map { HouseMap, Token }
import ./rehearsal { Rehearsal }
import ./rivals { Rivals }
import ./scoreboard { Scoreboard }
import ./signals { Earshot }

pub view Planning(dealt: Deal, round: Round, seat: Seat) {
  var has_rolled = false
  var draft = Draft(seat)
  var inspected: Gadget? = none
  var has_rehearsed = false

  live forecast = odds.work_out(dealt, @draft)

  // Coming back from a rehearsal mustn't look like another roll.
  live is_just_rolled = @has_rolled and not @has_rehearsed

  fn name(gadget: Gadget) -> Text {
    words.capitalized(words.owned(session.setup, dealt.house, gadget))
  }

  fn tap(gadget: Gadget) {
    @inspected = gadget
    if @has_rolled { @draft.tap_gadget(gadget) }
  }

  fn rehearse() {
    rehearsal.begin(ways.rehearsal(dealt, @draft) else return)
    (@has_rehearsed, @inspected) = (true, none)
  }

  // Another tab's game may have come round to this very turn, and then the screen stays.
  task forget_guesses {
    restart on session.catch_ups

    @draft.clear_guesses()
  }

  if rehearsal.showing is some(aired) {
    <Rehearsal aired={aired}/>
    return
  }

  <Scoreboard/>
  <section class="map-area">
    <HouseMap house={dealt.house}>
      view signals() {
        if @inspected is some(listener) { <Earshot house={dealt.house} listener={listener}/> }
      }
      for gadget in 0..gadget_count {
        <Token
          house={dealt.house}
          gadget={gadget}
          id="gadget-{gadget}"
          role="button"
          tabindex="0"
          aria-label={name(gadget)}
          on.pointerenter={@inspected = gadget}
          on.pointerleave={if not event.touch { @inspected = none }}
          on.focus={@inspected = gadget}
          on.click={tap(gadget)}
          on.keydown.enter={if not event.repeat { tap(gadget) }}
          on.keydown.space.prevent={if not event.repeat { tap(gadget) }}
        >
          if @draft.die_on(gadget) is some(die) {
            owner = seats.owner(gadget)
            <DieFace face={dealt.rolls[owner][die]} x="8" y="-42" width="38" height="38"/>
            if owner != seat {
              <g class="guess-tag" aria-hidden="true">
                <rect x="3" y="-55" width="48" height="18" rx="9"/>
                <text x="27" y="-42">"guess"</text>
              </g>
            }
          }
        </Token>
      }
    </HouseMap>
    <p class="caption">
      if @inspected is some(gadget) {
        "{name(gadget)} {words.hearing(dealt.house, gadget)}."
      } else {
        "Brick walls block the signal. Point at a gadget to see who it can’t hear."
      }
    </p>
  </section>
  <section class="side-area panel seat-{seat}" on.keydown.escape={@draft.let_go()}>
    if @has_rolled {
      <Bench
        dealt={dealt}
        seat={seat}
        forecast={@forecast}
        is_just_rolled={@is_just_rolled}
        draft={edit @draft}
        inspected={edit @inspected}
      />
    } else {
      <Briefing round={round} seat={seat} on.roll={@has_rolled = true}/>
    }
  </section>
  <div class="wide-area trying" on.keydown.escape={@draft.let_go()}>
    if @has_rolled {
      <Expectation forecast={@forecast}/>
      <div class="try-buttons">
        <button
          class="small"
          disabled={@draft.plan() is none}
          autofocus={@has_rehearsed}
          on.click={rehearse()}
        >
          <Icon name={icons.drama}/>"Rehearse"
        </button>
        <button class="small" disabled={not @draft.has_guesses()} on.click={@draft.clear_guesses()}>
          <Icon name={icons.eraser}/>"Clear guesses"
        </button>
      </div>
    }
    <Rivals
      dealt={dealt}
      has_rolled={@has_rolled}
      is_just_rolled={@is_just_rolled}
      draft={edit @draft}
      inspected={edit @inspected}
    />
  </div>
}
