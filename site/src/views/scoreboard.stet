// Where the game stands: the scores, and how far the day has got.
import icons { Icon }
import ../rules/deal { Round }
import ../rules/seats { seat_count }
import ../rules/words
import ../session

// `gains` has what each seat has scored so far in a round that's being played back.
pub view Scoreboard(gains: [Int] = [0, 0, 0]) {
  live par_label = if session.round is none { "Game par" } else { "Par" }

  <dl class="scoreboard" id="scores" aria-label="Scores">
    for seat in 0..seat_count {
      total = session.totals[seat] + gains[seat]
      <div class="seat-{seat}">
        <dt>{words.player(session.setup, seat)}</dt>
        if gains[seat] > 0 { <dd class="gain">"+{gains[seat]}"</dd> }
        <dd class="total" key={total}>"{total}"</dd>
        if session.pars is some(pars) {
          <dd class="par">"{@par_label} {words.decimal(pars[seat])}"</dd>
        }
      </div>
    }
  </dl>
}

table round_icon(round: Round) -> icons.Drawing {
  :breakfast   => icons.sunrise
  :lunch       => icons.sun
  :teatime     => icons.coffee
  :dinner      => icons.utensils
  :movie_night => icons.popcorn
}

pub view RoundTrack() {
  <ol class="rounds" aria-label="Rounds">
    for round in Round.all {
      <li
        aria-current={if session.round == round { "step" } else { "false" }}
        class.played={Int(round) < session.history.size}
      >
        <Icon name={round_icon(round)}/>
        <span>{round.title}</span>
      </li>
    }
  </ol>
}
