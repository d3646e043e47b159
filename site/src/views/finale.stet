// The end of the game: who won, which gadgets stood out, and how each round went.
import fields
import icons { Icon }
import extra/data_table
import ../rules/deal { Round }
import ../rules/game { Setup }
import ../rules/seats { gadget_count }
import ../rules/standings { Award }
import ../rules/story
import ../rules/words
import ../session
import ./gadget_card { Emblem }
import ./house_map { HouseMap, Token }
import ./live_map { Badge }
import ./scoreboard { Scoreboard }

pub view Finale() {
  var is_fresh = true

  live winners = standings.winners(session.totals)

  // "Play again" can appear just where "See who won" was, and one click too many would wipe all
  // this. The wait starts with the view, so app.stet gives each result a key of its own.
  task settle {
    await sleep(2s)
    @is_fresh = false
  }

  <Scoreboard/>
  <section class="side-area panel seat-{@winners[0]}">
    <h2 class="verdict" tabindex="-1" autofocus>
      <Icon name={icons.trophy}/>{words.verdict(session.setup, @winners)}
    </h2>
    <ul class="awards">
      for award in Award.all {
        holders = standings.holders(session.history, award)
        amount = standings.tally(session.history, award, holders.first() else continue)
        names = holders.map(gadget => words.owned(session.setup, session.home, gadget))
        <li>
          <span class="holders" class.shared={holders.size > 1}>
            for gadget in holders { <Emblem house={session.home} gadget={gadget}/> }
          </span>
          <span>
            <b>{award.title}</b>
            "{words.capitalized(words.listed(names))} {citation(award, amount)}"
            if holders.size > 1 { " each." } else { "." }
          </span>
        </li>
      }
    </ul>
    <button
      class="go"
      disabled={@is_fresh}
      on.click={session.start(Setup { ..session.setup, number: session.random_number() })}
    >
      "Play again in a new house"
    </button>
  </section>
  <section class="map-area">
    <HouseMap house={session.home}>
      view signals() {}
      for gadget in 0..gadget_count {
        points = standings.tally(session.history, :star, gadget)
        <Token house={session.home} gadget={gadget}>
          <Badge activity={if points > 0 { :delivered } else { :lost }} points={points}/>
        </Token>
      }
    </HouseMap>
    <p class="caption">
      "A friend who plays house {session.setup.number} gets the same rooms and dice."
    </p>
  </section>
  <section class="wide-area panel"><RoundTable/></section>
}

fn citation(award: Award, amount: Int) -> Text {
  match award {
    :star => "delivered {amount.with_noun("point", "points")}"
    :menace => "ruined {amount.with_noun("point", "points")}"
    :martyr => "held back for {amount.with_noun("slot", "slots")}"
  }
}

data RoundRow { round: Text, first: Int, second: Int, third: Int, headline: Text }

RoundRow is fields.Fields

view RoundTable() {
  live rows = List.filled_by(session.history.size, i => {
    aired = session.history[i]
    RoundRow {
      round: Round.all[i].title,
      first: aired.score(0),
      second: aired.score(1),
      third: aired.score(2),
      headline: story.headline(aired),
    }
  })

  live columns = [
    data_table.column("round", "Round", sortable: false),
    data_table.column("headline", "What happened", sortable: false, cell_class: "headline"),
    data_table.column(
      "first",
      words.player(session.setup, 0),
      sortable: false,
      numeric: true,
      cell_class: "seat-0",
    ),
    data_table.column(
      "second",
      words.player(session.setup, 1),
      sortable: false,
      numeric: true,
      cell_class: "seat-1",
    ),
    data_table.column(
      "third",
      words.player(session.setup, 2),
      sortable: false,
      numeric: true,
      cell_class: "seat-2",
    ),
  ]

  live table = data_table.table(@rows, row => row.round, @columns)

  <data_table.Table table={@table} label="Rounds"/>
}
