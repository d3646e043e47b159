import ./rules/broadcast { Broadcast }
import ./session
import ./views/finale { Finale }
import ./views/planning { Planning }
import ./views/replay { Replay }
import ./views/scoreboard { RoundTrack }

view Page() {
  <div class="app dark">
    <header>
      <h1><img src="/icon.svg" alt=""/>"Everyone Talks at Once"</h1>
      <RoundTrack/>
    </header>
    <main>
      if session.round is some(round) and session.dealt is some(dealt) {
        if session.current.turn() is some(seat) {
          // The key clears the hand whenever the turn changes, even from another tab.
          <Planning key={(session.setup, round, seat)} dealt={dealt} round={round} seat={seat}/>
        } else if session.current.revealed() is some(plans) {
          <Replay key={(session.setup, round, plans)} aired={Broadcast(dealt, plans)}/>
        }
      } else {
        <Finale/>
      }
    </main>
  </div>
}
