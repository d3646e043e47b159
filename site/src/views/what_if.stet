// Once a round is over, this tells each person whether their dice could have done better.
import icons { Icon }
import ../rules/broadcast { Broadcast }
import ../rules/hindsight
import ../rules/seats { Seat, gadgets_each }
import ../rules/words
import ../session

pub view WhatIf(aired: Broadcast, seat: Seat, on.watch: Broadcast) {
  live name = words.player(session.setup, seat)
  live better = hindsight.better(aired, seat)

  <div class="what-if seat-{seat}">
    <Icon name={icons.lightbulb}/>
    if @better is some(better) {
      <p>"{@name} could have scored {better.score(seat)}, with {describe(better, seat)}."</p>
      <button class="small" on.click={on.watch(better)}>"Watch it"</button>
    } else {
      <p>"{@name} couldn’t have scored more with those dice."</p>
    }
  </div>
}

fn describe(aired: Broadcast, seat: Seat) -> Text {
  words.listed(List.filled_by(gadgets_each, place => {
    gadget = seats.gadget_at(seat, place)
    "{words.the(aired.dealt.house, gadget)} on {aired.wait(gadget)}"
  }))
}
