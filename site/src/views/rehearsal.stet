// One way that a plan could go. It scores nothing, has no what-if, and only leads back to planning.
import ../rules/broadcast { Broadcast }
import ./playback { Playback, moving_playhead }
import ./scoreboard { Scoreboard }

pub view Rehearsal(aired: Broadcast, on.back) {
  live playhead = moving_playhead(aired)

  <div class="rehearsal">
    <Scoreboard/>
    <header class="imagined">
      <p class="eyebrow">"Rehearsal (this one doesn’t count)"</p>
      <button class="go" on.click={on.back()}>"Back to planning"</button>
    </header>
  </div>
  <Playback playhead={@playhead}/>
}
