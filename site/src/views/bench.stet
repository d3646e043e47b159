// A person's dice and gadgets. A die can be dragged to a gadget, or each can be tapped in turn.
import icons { Icon }
import page
import extra/sortable/dragging
import ../rules/deal { Deal, Die, dice_each }
import ../rules/draft { Draft }
import ../rules/hand { Hand }
import ../rules/odds { Odds }
import ../rules/seats { Gadget, Place, Seat, gadgets_each, seat_count }
import ../rules/words
import ../session
import ./die { DieFace }
import ./forecast { CardOdds }
import ./gadget_card { GadgetFacts }

pub view Bench(
  dealt: Deal,
  seat: Seat,
  forecast: Odds?,
  is_just_rolled: Bool,
  edit draft: Draft,
  edit inspected: Gadget?,
) {
  // Whether the latest press became a drag. If that ends on the card where it began, the browser
  // sends a click too, which mustn't take the die back.
  var was_dragged = false

  live hand = @draft.hands[seat]
  live roll = dealt.rolls[seat]
  live drag = dragging.drag<Die>(
    on.lift: lift(value),
    on.follow: aim(),
    on.drop: drop(),
    on.cancel: @draft.let_go(),
  )

  // The card under the die doesn't hear of this press.
  fn grab(die: Die, press: EventHandle) {
    @was_dragged = false
    @drag.begin(die, press, on_handle: true)
  }

  fn lift(die: Die) {
    @was_dragged = true
    @draft.let_go()
    @draft.tap_die(seat, die)
  }

  fn aim() {
    @inspected = place_under(@drag.pointer, seat).map(place => seats.gadget_at(seat, place))
  }

  fn drop() {
    if @hand.chosen is :die(die) and place_under(@drag.pointer, seat) is some(place) {
      @draft.put(die, place)
    }

    @draft.let_go()
  }

  <div class="tray">
    <div class="dice" class.tumbling={is_just_rolled} role="group" aria-label="Your dice">
      for die in 0..dice_each {
        <button
          class="plain rolled"
          class.placed={@hand.place_of(die) is not none}
          id="die-{die}"
          style.animation-delay="{die * 70}ms"
          aria-label="Die showing {@roll[die]}"
          aria-pressed={@hand.chosen == :die(die)}
          autofocus={is_just_rolled and die == 0}
          on.pointerdown={grab(die, event.handle)}
          on.click={@draft.tap_die(seat, die)}
        >
          <DieFace face={@roll[die]}/>
          <span class="ties">
            for rival in dealt.also_rolled(seat, die) { <i class="seat-{rival}"></i> }
          </span>
        </button>
      }
    </div>
    <p class="prompt" role="status">{prompt(dealt, seat, @hand)}</p>
    <p class="rival-rolls">
      for rival in 0..seat_count {
        if rival == seat { continue }
        numbers = dealt.rolls[rival].map(face => "{face}").join(" ")
        <span class="seat-{rival}">"{words.player(session.setup, rival)} "<b>{numbers}</b></span>
      }
    </p>
    <DotKey dealt={dealt} seat={seat}/>
  </div>
  for place in 0..gadgets_each {
    gadget = seats.gadget_at(seat, place)
    <button
      class="plain gadget-card"
      id="card-{place}"
      aria-pressed={@hand.chosen == :gadget(place)}
      on.pointerenter={@inspected = gadget}
      on.pointerleave={if not event.touch { @inspected = none }}
      on.focus={@inspected = gadget}
      on.pointerdown={@was_dragged = false}
      on.click={
        is_key = event.click_count == 0
        if is_key or not @was_dragged { @draft.tap_gadget(gadget) }
      }
    >
      <GadgetFacts dealt={dealt} gadget={gadget}/>
      <span class="socket" class.inviting={@hand.chosen is :die(_)}>
        if @hand.placed[place] is some(die) {
          <span class="sr-only">"waits "</span>
          <DieFace key={die} face={@roll[die]} on.pointerdown={grab(die, event.handle)}/>
        } else {
          "wait"
        }
      </span>
      <CardOdds house={dealt.house} forecast={forecast} place={place}/>
    </button>
  }
  <button
    class="go"
    disabled={@draft.plan() is none}
    on.click={if @draft.plan() is some(plan) { session.seal(seat, plan) }}
  >
    <Icon name={icons.wifi}/>
    if session.is_last_turn { "Everyone talk!" } else { "Lock in and pass it on" }
  </button>
  if @drag.is_lifted and @hand.chosen is :die(die) {
    <div
      class="carried"
      aria-hidden="true"
      style.left="{@drag.pointer.x}px"
      style.top="{@drag.pointer.y}px"
    >
      <DieFace face={@roll[die]}/>
    </div>
  }
}

// Says what the dots on the dice mean, if there are any.
view DotKey(dealt: Deal, seat: Seat) {
  live rivals = seats.all_seats.filter(rival => {
    rival != seat and dealt.rolls[rival].any(face => dealt.rolls[seat].has(face))
  })

  if not @rivals.is_empty() {
    <p class="dot-key">
      "A dot means "
      for i, rival in @rivals key rival {
        if i > 0 { " or " }
        <b class="seat-{rival}"><i></i>{words.player(session.setup, rival)}</b>
      }
      " rolled that too, and ties collide."
    </p>
  }
}

// A die can be dropped on a gadget's card, or on the gadget itself in the house.
fn place_under(pointer: dragging.Point, seat: Seat) -> Place? {
  for place in 0..gadgets_each {
    for selector in ["#card-{place}", "#gadget-{seats.gadget_at(seat, place)}"] {
      box = page.rect(selector) else continue
      if 0.0 <= pointer.x - box.x <= box.width and 0.0 <= pointer.y - box.y <= box.height {
        return place
      }
    }
  }

  none
}

fn prompt(dealt: Deal, seat: Seat, hand: Hand) -> Text {
  match hand.chosen {
    :die(die) => "Which gadget should wait {dealt.rolls[seat][die]}?{tie_warning(dealt, seat, die)}"
    :gadget(place) => "Pick a die for {words.the(dealt.house, seats.gadget_at(seat, place))}."
    :nothing if hand.plan() is none => "Drag or tap a die onto each of your gadgets."
    :nothing if has_twins(dealt, seat, hand) =>
      "Two of yours have the same wait, so they may well collide."
    :nothing => "All set. The spare die sits this one out."
  }
}

fn tie_warning(dealt: Deal, seat: Seat, die: Die) -> Text {
  names = dealt.also_rolled(seat, die).map(rival => words.player(session.setup, rival))
  if names.is_empty() { "" } else { " {words.listed(names)} rolled that too, and ties collide." }
}

fn has_twins(dealt: Deal, seat: Seat, hand: Hand) -> Bool {
  waits = hand.placed.filter_map(placed => placed.map(die => dealt.rolls[seat][die]))
  Set.of(waits).size < waits.size
}
