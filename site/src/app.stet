import ./session
import ./views/planning { Planning }

view Page() {
  <div class="app dark">
    <header><h1>"Everyone Talks at Once"</h1></header>
    <main>
      if session.round is some(round) and session.dealt is some(dealt) {
        if session.current.turn() is some(seat) {
          // The key clears the hand whenever the turn changes, even from another tab.
          <Planning key={(session.setup, round, seat)} dealt={dealt} round={round} seat={seat}/>
        } else {
          <p>"The plans are in."</p>
        }
      }
    </main>
  </div>
}
