// Plays a revealed round back, or else a rehearsal, which scores nothing and can't move the game
// on.
import icons { Icon }
import ../rules/broadcast { Broadcast }
import ../rules/seats
import ../session
import ../sound
import ./commentary { Commentary }
import ./live_map { LiveMap }
import ./scoreboard { Scoreboard }
import ./timeline { Legend, Timeline }
import ./what_if { WhatIf }

pub view Replay(aired: Broadcast, is_rehearsal: Bool = false, on.back) {
  // The slot under the playhead, and the furthest that it has been. The end is one past the last
  // slot.
  var now = 0
  var seen = 0
  var is_playing = true

  // Another way that the round could have gone. It's only watched, and never scores.
  var imagined: Broadcast? = none

  live shown = @imagined else aired
  live end = @shown.duration()
  live scored_until = if @imagined is none { @seen } else { aired.duration() }

  fn move_to(slot: Int) {
    @now = slot.clamp(0, @end)
    @seen = max(@seen, @now)
  }

  fn seek(slot: Int) {
    @is_playing = false
    move_to(slot)
  }

  fn play_or_pause() {
    if @now == @end { @now = 0 }
    @is_playing = not @is_playing
  }

  fn imagine(other: Broadcast) {
    @imagined = other
    (@now, @seen, @is_playing) = (0, 0, true)
  }

  fn stop_imagining() {
    @imagined = none
    (@now, @seen, @is_playing) = (aired.duration(), aired.duration(), false)
  }

  // On a phone, the button that led here was well below the house.
  task show_house {
    restart on @imagined is none

    await next_draw()
    Window.scroll_into_view("scores")
  }

  task play {
    run while @is_playing

    while @now < @end {
      await sleep(time_on(@shown, @now))
      move_to(@now + 1)
      sound.play(@shown.talkers(@now))
    }

    @is_playing = false
  }

  if is_rehearsal {
    <div class="rehearsal">
      <Scoreboard/>
      <header class="imagined">
        <p class="eyebrow">"Rehearsal (this one doesn’t count)"</p>
        <button class="go" on.click={on.back()}>"Back to planning"</button>
      </header>
    </div>
  } else {
    <Scoreboard gains={seats.all_seats.map(seat => aired.score_before(seat, @scored_until))}/>
  }
  <LiveMap aired={@shown} now={@now}/>
  <section class="wide-area panel" aria-label="Timeline">
    <div class="controls">
      <button class="small" autofocus on.click={play_or_pause()}>
        if @is_playing {
          <Icon name={icons.pause}/>"Pause"
        } else if @now == @end {
          <Icon name={icons.rotate_ccw}/>"Replay"
        } else {
          <Icon name={icons.play}/>"Play"
        }
      </button>
      <button class="small" disabled={@now == @end} on.click={seek(@end)}>
        <Icon name={icons.skip_forward}/>"Skip to the end"
      </button>
      <Legend/>
    </div>
    <Timeline aired={@shown} now={@now} seen={@seen} on.seek={seek(value)}/>
  </section>
  <section class="side-area panel" class.imagined={@imagined is not none}>
    if @imagined is not none { <p class="eyebrow">"What if… (this one doesn’t count)"</p> }
    <Commentary aired={@shown} seen={@seen} on.seek={seek(value)}/>
    if @imagined is not none {
      <button class="go" on.click={stop_imagining()}>"Back to what happened"</button>
    } else if not is_rehearsal {
      for seat, player in session.setup.players key seat {
        if player == :person and @seen == @end {
          <WhatIf aired={aired} seat={seat} on.watch={imagine(value)}/>
        }
      }
      <button class="go" disabled={@seen < @end} on.click={session.advance()}>
        if session.round == :movie_night { "See who won" } else { "Next round" }
      </button>
    }
  </section>
}

// Playback waits at the start so that the dice can be read, lingers on a crash, and hurries through
// silence.
fn time_on(aired: Broadcast, slot: Int) -> Duration {
  if slot == 0 or aired.crash_at(slot) is not none { return 1200ms }
  if aired.talkers(slot).is_empty() { 300ms } else { 420ms }
}
