// What a round, a what-if and a rehearsal have in common: the house, the timeline and the
// commentary, all following one playhead. Nothing here scores, or moves the game on.
import icons { Icon }
import ../rules/broadcast { Broadcast }
import ../sound
import ./commentary { Commentary }
import ./live_map { LiveMap }
import ./timeline { Legend, Timeline }

// Steps through a broadcast, and sounds the notes of each slot that it comes to.
pub helper moving_playhead(through: Broadcast, is_silent: Bool = false) {
  // The slot under the playhead, and the furthest that it has been.
  pub var now = 0
  pub var seen = 0
  pub var is_playing = true

  pub live aired = through

  // The end is one past the last slot.
  pub live end = through.duration()

  fn move_to(slot: Int) {
    @now = slot.clamp(0, @end)
    @seen = max(@seen, @now)
  }

  pub fn seek(slot: Int) {
    @is_playing = false
    move_to(slot)
  }

  pub fn play_or_pause() {
    if @now == @end { @now = 0 }
    @is_playing = not @is_playing
  }

  // These two are for a change of broadcast, so they forget what was seen of the last one.
  pub fn play_from_start() { (@now, @seen, @is_playing) = (0, 0, true) }

  pub fn rest_at(slot: Int) { (@now, @seen, @is_playing) = (slot, slot, false) }

  task play {
    run while @is_playing

    while @now < @end {
      await sleep(time_on(through, @now))
      move_to(@now + 1)
      if not is_silent { sound.play(through.talkers(@now)) }
    }

    @is_playing = false
  }
}

// Playback waits at the start so that the dice can be read, lingers on a crash, and hurries through
// silence.
fn time_on(aired: Broadcast, slot: Int) -> Duration {
  if slot == 0 or aired.crash_at(slot) is not none { return 1200ms }
  if aired.talkers(slot).is_empty() { 300ms } else { 420ms }
}

// A disclaimer goes above the commentary, and the children go below it.
pub view Playback(playhead: moving_playhead, disclaimer: Str? = none, children: view()) {
  // On a phone, the button that led here was well below the house.
  task show_house {
    restart on playhead.aired.plans

    await next_draw()
    Window.scroll_into_view("scores")
  }

  <LiveMap aired={playhead.aired} now={playhead.now}/>
  <section class="wide-area panel" aria-label="Timeline">
    <Controls playhead={playhead}/>
    <Timeline
      aired={playhead.aired}
      now={playhead.now}
      seen={playhead.seen}
      on.seek={playhead.seek(value)}
    />
  </section>
  <section class="side-area panel" class.imagined={disclaimer is not none}>
    if disclaimer is some(words) { <p class="eyebrow">{words}</p> }
    <Commentary aired={playhead.aired} seen={playhead.seen} on.seek={playhead.seek(value)}/>
    children()
  </section>
}

view Controls(playhead: moving_playhead) {
  live is_at_end = playhead.now == playhead.end

  <div class="controls">
    <button class="small" autofocus on.click={playhead.play_or_pause()}>
      if playhead.is_playing {
        <Icon name={icons.pause}/>"Pause"
      } else if @is_at_end {
        <Icon name={icons.rotate_ccw}/>"Replay"
      } else {
        <Icon name={icons.play}/>"Play"
      }
    </button>
    <button class="small" disabled={@is_at_end} on.click={playhead.seek(playhead.end)}>
      <Icon name={icons.skip_forward}/>"Skip to the end"
    </button>
    <Legend/>
  </div>
}
