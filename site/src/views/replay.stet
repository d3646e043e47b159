// A round whose plans have been revealed, and its what-ifs.
import ../rules/broadcast { Broadcast }
import ../rules/seats
import ../session
import ./playback { Playback, moving_playhead }
import ./scoreboard { Scoreboard }
import ./what_if { WhatIf }

// Only the round scores and can move the game on. A what-if is just watched.
type Showing = round | what_if(Broadcast)

table disclaimer(showing: Showing) -> Str? {
  :round      => none
  :what_if(_) => "What if… (this one doesn’t count)"
}

// Both are drawn by one Playback. A second would take the focus as it appeared, and a screen reader
// wouldn't announce its commentary's first heading.
pub view Replay(aired: Broadcast) {
  var showing = Showing.round

  live playhead = moving_playhead(if @showing is :what_if(other) { other } else { aired })

  // A what-if is offered only once the whole round has been seen, and its scores then stand.
  live round_seen = if @showing is :round { @playhead.seen } else { aired.duration() }
  live is_over = @round_seen == aired.duration()

  fn watch_what_if(other: Broadcast) {
    @showing = :what_if(other)
    @playhead.play_from_start()
  }

  fn return_to_round() {
    @showing = :round
    @playhead.rest_at(aired.duration())
  }

  <Scoreboard gains={seats.all_seats.map(seat => aired.score_before(seat, @round_seen))}/>
  <Playback playhead={@playhead} disclaimer={disclaimer(@showing)}>
    if @showing is :round {
      <RoundChoices aired={aired} is_over={@is_over} on.watch={watch_what_if(value)}/>
    } else {
      <button class="go" on.click={return_to_round()}>"Back to what happened"</button>
    }
  </Playback>
}

// Once the round is over, each person may watch their what-if, and the game may move on.
view RoundChoices(aired: Broadcast, is_over: Bool, on.watch: Broadcast) {
  for seat, player in session.setup.players key seat {
    if player == :person and is_over {
      <WhatIf aired={aired} seat={seat} on.watch={on.watch(value)}/>
    }
  }
  <button class="go" disabled={not is_over} on.click={session.advance()}>
    if session.round == :movie_night { "See who won" } else { "Next round" }
  </button>
}
