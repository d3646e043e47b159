// The story of a round, so far as it's been seen. Once it's over, only the crashes stay.
import ../rules/broadcast { Broadcast }
import ../rules/story
import ../session
import ./gadget_card { Emblem }

pub view Commentary(aired: Broadcast, seen: Int, on.seek: Int) {
  live is_over = seen >= aired.duration()
  live entries = story.entries(session.setup, aired)
  live shown =
    @entries.filter(entry => if @is_over { entry.is_crash() } else { entry.known_at <= seen })

  <h2 role="status">
    if @is_over { "{story.headline(aired)}." } else { "On the air…" }
  </h2>
  <ol class="commentary" key={@is_over} follow={if @is_over { none } else { @shown.size }}>
    for entry in @shown key entry.slot {
      <li>
        <button class="plain" class.crash={entry.is_crash()} on.click={on.seek(entry.slot)}>
          <Emblem house={aired.dealt.house} gadget={entry.gadget}/>
          <span class="words">
            <span class="title">{entry.title}</span>
            if entry.is_crash() { <small>{entry.explanation}</small> }
          </span>
          <b>
            if entry.is_crash() { "{-entry.points} lost" } else { "+{entry.points}" }
          </b>
        </button>
      </li>
    }
    if @shown.is_empty() {
      <li class="nothing">
        if @is_over {
          "Not one crash. Enjoy it while it lasts."
        } else {
          "The dice are out, and everyone’s counting down."
        }
      </li>
    }
  </ol>
}
