import widgets/dialog

pub view HelpDialog(on.close) {
  <dialog.Dialog class="help" aria-label="How to play" on.close={on.close()}>
    <h2 tabindex="-1" autofocus>"How to play"</h2>
    <p>
      "Everyone has three gadgets and rolls four dice. You can see your rivals’ dice, but not where "
      "they put them. Give each of your gadgets a die, and leave one out. The most points after "
      "five rounds wins."
    </p>
    <h3>"Low numbers go first"</h3>
    <p>
      "A gadget counts down one for each quiet slot, and then sends its whole message. While it "
      "hears someone talking, its count stands still."
    </p>
    <Sketch tv="21###" toaster="43---21##" outcome="Both get through, for 3 points and 2."/>
    <h3>"Brick hides a neighbor"</h3>
    <p>
      "Two gadgets can’t hear each other if the straight line between them meets a brick wall. "
      "Then one may cut in, and a single shared slot spoils both messages, wherever they’re sent from."
    </p>
    <Sketch tv="21##X" toaster="4321X#" outcome="The toaster ruins the movie, and neither scores."/>
    <h3>"Ties collide"</h3>
    <p>"Gadgets that reach zero together both talk, even if they can hear each other."</p>
    <Sketch tv="321XX#" toaster="321XX" outcome="Beware of a number that a rival has rolled too."/>
    <h3>"Try a plan first"</h3>
    <p>
      <b>"Guesses."</b>
      " Put a rival’s dice on that rival’s gadgets, as few or as many as you like. Guesses bind "
      "nobody, and only last for your turn."
    </p>
    <p>
      <b>"Odds."</b>
      " Once your three dice are placed, the page plays out every way that your rivals could plan, "
      "given your guesses. That’s 576 ways with none. Each card says how often its message gets "
      "through, and which gadget overlaps it most often. The expected points are your average score."
    </p>
    <p>
      <b>"Rehearsals."</b>
      " “Rehearse” plays one of those ways, and it doesn’t count. A rival’s gadget with no guess "
      "takes the lowest die that’s free, from the top card down. When people share the device, "
      "rehearsals are silent, so that nobody overhears a plan."
    </p>
    <p>
      "The odds count every way equally, but real rivals don’t choose at random. Neither odds nor "
      "rehearsals know anyone’s real plan."
    </p>
    <h3>"Par"</h3>
    <p>
      "Once all three plans are in, the scoreboard shows each one’s par, which is its expected "
      "points with no guesses, and the final result adds up each player’s five."
    </p>
    <footer><button class="primary" on.click={on.close()}>"Got it"</button></footer>
  </dialog.Dialog>
}

// Two lanes of a timeline. A digit is a count, a dash is a hold, # is talk and X is an overlap.
view Sketch(tv: Str, toaster: Str, outcome: Str) {
  <figure>
    <svg viewBox="0 0 310 48" aria-hidden="true">
      <g class="seat-1"><SketchLane name="TV" marks={tv}/></g>
      <g class="seat-2" transform="translate(0 25)"><SketchLane name="Toaster" marks={toaster}/></g>
    </svg>
    <figcaption>{outcome}</figcaption>
  </figure>
}

view SketchLane(name: Str, marks: Str) {
  <text y="16">{name}</text>
  for slot, mark in marks.bytes key slot {
    x = 66 + 27 * slot
    match mark {
      '-' => <rect class="holding" x={x - 1} y="10" width="27" height="3"/>
      '#' | 'X' => <rect class.clashing={mark == 'X'} x={x} y="2" width="25" height="19" rx="3"/>
      else => <text x={x + 12} y="16" text-anchor="middle">"{Char(mark)}"</text>
    }
  }
}
