// Adds up the rounds that have been played.
import ./broadcast { Broadcast }
import ./deal { Deal, Round }
import ./game { Game }
import ./house { House }
import ./seats

pub fn history(home: House, game: Game) -> List<Broadcast> {
  List.filled_by(game.earlier.size, i => Broadcast(Deal(home, Round.all[i]), game.earlier[i]))
}

pub fn totals(rounds: [Broadcast]) -> List<Int> {
  seats.all_seats.map(seat => rounds.sum(aired => aired.score(seat)))
}
