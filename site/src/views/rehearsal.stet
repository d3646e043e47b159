// One way that a plan could go. It scores nothing, has no what-if, and only leads back to planning.
import ../rules/broadcast { Broadcast }
import ../session { Stage }
import ./playback { Playback, moving_playhead }
import ./scoreboard { Scoreboard }

data Begun { aired: Broadcast, stage: Stage, catch_ups: Int }

// This is kept outside the planning screen, since the Sound button has to know of it too.
var latest: Begun? = none

// A rehearsal is over once its turn is, or once the tab has caught up with another.
pub live showing = if @latest is some(begun) and is_current(begun) {
  some(begun.aired)
} else {
  none
}

// Those who are looking away could tell the plan from the notes.
pub live is_silent = @showing is not none and session.is_shared

fn is_current(begun: Begun) -> Bool {
  begun.stage == session.stage and begun.catch_ups == session.catch_ups
}

pub fn begin(aired: Broadcast) {
  @latest = Begun { aired, stage: session.stage, catch_ups: session.catch_ups }
}

pub view Rehearsal(aired: Broadcast) {
  live playhead = moving_playhead(aired, is_silent: @is_silent)

  <div class="rehearsal">
    <Scoreboard/>
    <header class="imagined">
      <p class="eyebrow">"Rehearsal (this one doesn’t count)"</p>
      <button class="go" on.click={@latest = none}>"Back to planning"</button>
    </header>
  </div>
  <Playback playhead={@playhead}/>
}
