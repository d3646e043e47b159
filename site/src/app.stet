import icons { Icon }
import ./rules/broadcast { Broadcast }
import ./session
import ./sound { BrowserSpeaker, Speaker }
import ./views/finale { Finale }
import ./views/help { HelpDialog }
import ./views/new_game { NewGameDialog }
import ./views/planning { Planning }
import ./views/rehearsal
import ./views/replay { Replay }
import ./views/scoreboard { RoundTrack }

with Speaker = BrowserSpeaker {}

type Sheet = help | new_game

view Page() {
  var open: Sheet? = none

  if session.is_loading {
    <div class="app dark"><p class="loading" role="status">"Looking for your game…"</p></div>
    return
  }

  <div class="app dark">
    <header>
      <h1><img src="/icon.svg" alt=""/>"Everyone Talks at Once"</h1>
      <RoundTrack/>
      <div class="tools">
        <button
          class="ghost small"
          aria-label="Sound"
          aria-pressed={sound.is_on}
          on.click={sound.toggle(rehearsal.is_silent)}
        >
          <Icon name={if sound.is_on { icons.volume_2 } else { icons.volume_x }}/>
        </button>
        <button class="ghost small" on.click={@open = :help}>
          <Icon name={icons.circle_help}/><span>"How to play"</span>
        </button>
        <button class="ghost small" on.click={@open = :new_game}>
          <Icon name={icons.house_plus}/><span>"New game"</span>
        </button>
      </div>
    </header>
    <main><Screen/></main>
    if @open == :help { <HelpDialog on.close={@open = none}/> }
    if @open == :new_game { <NewGameDialog on.close={@open = none}/> }
  </div>
}

// A screen starts afresh whenever its key changes, even if it was another tab that moved the game.
view Screen() {
  if session.round is some(round) and session.dealt is some(dealt) {
    if session.turn is some(seat) {
      <Planning key={session.stage} dealt={dealt} round={round} seat={seat}/>
    } else if session.revealed is some(plans) {
      <Replay key={session.stage} aired={Broadcast(dealt, plans)}/>
    }
  } else {
    // Another tab's result can replace this one, and "Play again" then waits its two seconds anew.
    <Finale key={session.catch_ups}/>
  }
}
