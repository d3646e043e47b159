// The house as it is in one slot of a round.
import ../rules/broadcast { Activity, Broadcast }
import ../rules/floor_plan { Point }
import ../rules/rooms { house_width }
import ../rules/seats { Gadget, gadget_count }
import ../rules/words
import ./die { DieFace }
import ./house_map { HouseMap, Token, translate }
import ./signals { Ripples, Spark }

pub view LiveMap(aired: Broadcast, now: Int) {
  live house = aired.dealt.house
  live talkers = aired.talkers(now)

  <section class="map-area">
    <HouseMap house={@house}>
      view signals() {
        for talker in @talkers { <Ripples house={@house} talker={talker}/> }
      }
      for i in 1..@talkers.size {
        <Spark from={@house.floor.spots[@talkers[i - 1]]} to={@house.floor.spots[@talkers[i]]}/>
      }
      for gadget in 0..gadget_count {
        <Token house={@house} gadget={gadget} id="gadget-{gadget}" aria-hidden="true">
          <Badge activity={aired.activity(gadget, now)} points={aired.points(gadget)}/>
        </Token>
      }
      for talker in @talkers {
        <Bubble
          spot={@house.floor.spots[talker]}
          topic={aired.dealt.messages[talker].topic}
          is_garbled={@talkers.size > 1}
        />
      }
    </HouseMap>
    <p class="caption">{caption(aired, now)}</p>
  </section>
}

fn caption(aired: Broadcast, now: Int) -> Text {
  if now >= aired.duration() {
    return "All quiet. Drag along the timeline to see any moment again."
  }

  names = aired.talkers(now).map(talker => words.the(aired.dealt.house, talker))
  match names.size {
    0 => "Slot {now + 1}: the air is clear."
    1 => "Slot {now + 1}: {names[0]} is talking."
    else => "Slot {now + 1}: {words.listed(names)} are talking at once!"
  }
}

pub view Badge(activity: Activity, points: Int) {
  <g class="status-badge" transform="translate(26 -22)">
    match activity {
      :counting(left) => <DieFace face={left} x="-19" y="-19" width="38" height="38"/>
      :holding(left) => {
        <g class="held"><DieFace face={left} x="-19" y="-19" width="38" height="38"/></g>
        <circle class="paused" cx="12" cy="16" r="10"/>
        <path class="mark" d="M9 12v8M15 12v8"/>
      }
      :talking | :clashing => {}
      :delivered => {
        has_two_digits = points >= 10
        <circle class="delivered" r={if has_two_digits { 19 } else { 15 }}/>
        <text class.two-digits={has_two_digits} y="5">"+{points}"</text>
      }
      :lost => {
        <circle class="lost" r="15"/>
        <path class="mark" d="M-5 -5l10 10M5 -5l-10 10"/>
      }
    }
  </g>
}

view Bubble(spot: Point, topic: Str, is_garbled: Bool) {
  // SVG can't size a box to its text, so this allows for a wide font.
  live half_width = 10 + topic.char_count() * 9 / 2

  // Near an outer wall, the bubble slides inward and its tail stays put.
  live shift = Int(spot.x).clamp(@half_width, house_width - @half_width) - spot.x

  <g transform={translate(spot)} aria-hidden="true">
    <g class="bubble" class.garbled={is_garbled}>
      <path d="M-8 -37l8 10l8 -10z"/>
      <rect x={@shift - @half_width} y="-64" width={2 * @half_width} height="28" rx="14"/>
      <text x={@shift} y="-45">{topic}</text>
    </g>
  </g>
}
