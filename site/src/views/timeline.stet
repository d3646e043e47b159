// A lane for each gadget, which shows what it did in every slot.
import ../rules/broadcast { Broadcast }
import ../rules/seats { Gadget, gadget_count }
import ../rules/words
import ./gadget_card { Emblem }
import ./scrubber { Scrubber }

const lane_height = 25
const ruler_height = 16

// The slots up to `seen` are filled in, and the playhead is on `now`.
pub view Timeline(aired: Broadcast, now: Int, seen: Int, on.seek: Int) {
  live house = aired.dealt.house

  <div class="timeline">
    <ol class="names">
      for gadget in 0..gadget_count {
        <li>
          <Emblem house={@house} gadget={gadget}/>
          <span>{words.capitalized(@house.device(gadget).noun)}</span>
        </li>
      }
    </ol>
    <Scrubber slots={aired.duration()} now={now} on.seek={on.seek(value)}>
      <svg width="100%" height={ruler_height + gadget_count * lane_height} aria-hidden="true">
        for slot in 0..aired.duration() {
          if slot == 0 or slot % 5 == 4 {
            <text class="ruler" x={percent(aired, F64(slot) + 0.5)} y="11">"{slot + 1}"</text>
          }
          if slot <= seen and aired.talkers(slot).size > 1 {
            <rect
              class="jam"
              x={percent(aired, F64(slot))}
              y={ruler_height}
              width={percent(aired, 1.0)}
              height="100%"
            />
          }
        }
        for gadget in 0..gadget_count { <Lane aired={aired} gadget={gadget} seen={seen}/> }
        if now < aired.duration() {
          <rect
            class="playhead"
            x={percent(aired, F64(now))}
            y={ruler_height}
            width={percent(aired, 1.0)}
            height={gadget_count * lane_height - 1}
            rx="4"
          />
        }
      </svg>
    </Scrubber>
    <ol class="results">
      for gadget in 0..gadget_count {
        <li>
          match aired.activity(gadget, seen) {
            :delivered => <b class="scored">"+{aired.points(gadget)}"</b>
            :lost => <b class="spoiled">"lost"</b>
            else => {}
          }
        </li>
      }
    </ol>
  </div>
}

// A number of slots, as a share of the track's width.
fn percent(aired: Broadcast, slots: F64) -> Text {
  "{(100.0 * slots / F64(aired.duration())).to_fixed(3)}%"
}

view Lane(aired: Broadcast, gadget: Gadget, seen: Int) {
  <g
    class="lane seat-{seats.owner(gadget)}"
    class.wasted={aired.activity(gadget, seen) == :lost}
    id="lane-{gadget}"
    transform="translate(0 {ruler_height + gadget * lane_height})"
  >
    <rect class="groove" y="1" width="100%" height={lane_height - 2} rx="4"/>
    for slot in 0..min(seen + 1, aired.bursts[gadget].end()) {
      <Cell aired={aired} gadget={gadget} slot={slot}/>
    }
  </g>
}

view Cell(aired: Broadcast, gadget: Gadget, slot: Int) {
  <svg x={percent(aired, F64(slot))} width={percent(aired, 1.0)} height={lane_height}>
    match aired.activity(gadget, slot) {
      :counting(left) => {
        <text class="cell counting" x="50%" y="17">"{left}"</text>
        <circle class="tick" cx="50%" cy="50%" r="1.5"/>
      }
      :holding(_) => <rect class="cell holding" y="11" width="100%" height="3"/>
      :talking => <rect class="cell talking" x="3%" y="3" width="94%" height="19" rx="3"/>
      :clashing => {
        <rect class="cell clashing" x="3%" y="3" width="94%" height="19" rx="3"/>
        <svg viewBox="-8 -12.5 16 25">
          <path class="bolt" d="M2 -7l-6.5 8h4l-1.5 6l6.5 -8h-4z"/>
        </svg>
      }
      :delivered | :lost => {}
    }
  </svg>
}

pub view Legend() {
  <ul class="legend">
    <li><span class="key counting">"3 2 1"</span>"counting down"</li>
    <li><span class="key holding"></span>"holding back"</li>
    <li><span class="key talking"></span>"talking"</li>
    <li><span class="key clashing"></span>"overlapping"</li>
    <li><span class="key spoiled"></span>"spoiled"</li>
  </ul>
}
