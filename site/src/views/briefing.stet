// What a person sees before their dice. When the device is shared, it's also the curtain between
// one person's turn and the next.
import icons { Icon }
import ../rules/deal { Round }
import ../rules/seats { Seat }
import ../rules/words
import ../session

table blurb(round: Round) -> Str {
  :breakfast   => "Nine gadgets share one Wi-Fi signal, and three of them are yours."
  :lunch       => "The house is meant to be empty. The gadgets have never been busier."
  :teatime     => "Everyone’s home, and the messages are getting longer."
  :dinner      => "No screens at the table. Nobody has told the screens."
  :movie_night => "The last round, and the biggest. The TV has the movie. The toaster has plans."
}

pub view Briefing(round: Round, seat: Seat, on.roll) {
  live lengths = words.listed(round.lengths.map(length => "{length}"))

  <div class="briefing">
    if session.is_shared {
      <h2>"{words.player(session.setup, seat)}’s turn"</h2>
      <p>"Pass the device to {words.player(session.setup, seat)}. Everyone else, look away."</p>
    } else {
      <h2>{round.title}</h2>
      <p>{blurb(round)}</p>
    }
    <ul>
      <li>
        <Icon name={icons.dices}/>
        <span>
          <b>"Low numbers go first."</b>" Secretly give each of your gadgets a die as its wait."
        </span>
      </li>
      <li>
        <Icon name={icons.brick_wall}/>
        <span>
          <b>"Brick hides a neighbor."</b>" A gadget holds back only for talk that it can hear."
        </span>
      </li>
      <li>
        <Icon name={icons.zap}/>
        <span>
          <b>"Overlaps spoil both."</b>
          " A message that gets through scores its length. This round that’s {@lengths}."
        </span>
      </li>
    </ul>
  </div>
  <button class="go" autofocus on.click={on.roll()}>
    <Icon name={icons.dices}/>
    if session.is_shared { "I’m {words.player(session.setup, seat)}" } else { "Roll the dice" }
  </button>
}
