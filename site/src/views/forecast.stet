// A plan's odds, in words. There are none until the person's three dice are placed.
import ../rules/house { House }
import ../rules/odds { Odds }
import ../rules/seats { Place }
import ../rules/words
import ../session

pub view CardOdds(house: House, forecast: Odds?, place: Place) {
  <span class="card-odds">
    if forecast is some(found) {
      chance = found.chances[place]
      <b class="through">"Gets through {odds.percent(chance.through, found.ways)}%"</b>
      if not chance.dangers.is_empty() {
        names = chance.dangers.map(gadget => words.owned(session.setup, house, gadget))
        " "
        <span class="dangers">"Danger: {words.listed(names)}"</span>
      }
    }
  </span>
}

pub view Expectation(forecast: Odds?) {
  <p class="expectation" class.known={forecast is not none} role="status">
    if forecast is some(found) {
      points = words.decimal(found.expected_tenths())
      "Expect {points} points, over {found.ways.with_noun("way", "ways")}"
    } else {
      "Place your three dice to see their odds."
    }
  </p>
}
