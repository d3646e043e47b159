// A lane for each gadget, which shows what it did in every slot.
import browser
import ../rules/broadcast { Broadcast }
import ../rules/seats { Gadget, gadget_count }
import ../rules/words
import ./gadget_card { Emblem }

const lane_height = 25
const ruler_height = 16

// By the time that a finger has gone this many pixels, the browser has chosen whether to scroll.
const drag_distance = 16.0

// The pointer that's down on the lanes, and where in the window it landed.
data Press { id: Int, x: F64, y: F64, is_scrubbing: Bool }

// The slots up to `seen` are filled in, and the playhead is on `now`.
pub view Timeline(aired: Broadcast, now: Int, seen: Int, on.seek: Int) {
  var press: Press? = none

  // Where a finger was lifted without having been dragged. A click follows if that was a tap, and
  // didn't just stop a coasting page. But the browser may move the click by some pixels.
  var touched: Int? = none

  live house = aired.dealt.house

  fn seek(slot: Int) {
    on.seek(slot)
    document.element("input#time-slot").focus(focus_visible: false, prevent_scroll: true)
  }

  // A mouse scrubs at once, but a finger or a pen may be about to scroll.
  fn begin_press(pointer: PointerEvent) {
    if pointer.button != 0 { return }
    is_scrubbing = not pointer.touch and not pointer.pen
    @press = Press { id: pointer.id, x: pointer.client_x, y: pointer.client_y, is_scrubbing }
    @touched = none
    if is_scrubbing { seek(slot_under(aired, pointer)) }
  }

  fn follow_press(pointer: PointerEvent) {
    held = @press else return
    if held.id != pointer.id { return }
    (across, down) = ((pointer.client_x - held.x).abs(), (pointer.client_y - held.y).abs())
    if held.is_scrubbing or across > max(down, drag_distance) {
      @press = Press { ..held, is_scrubbing: true }
      seek(slot_under(aired, pointer))
    } else if down > drag_distance {
      @press = none
    }
  }

  fn end_press(pointer: PointerEvent) {
    if @press is some(held) and not held.is_scrubbing { @touched = slot_under(aired, pointer) }
    @press = none
  }

  <div class="timeline">
    <ol class="names">
      for gadget in 0..gadget_count {
        <li>
          <Emblem house={@house} gadget={gadget}/>
          <span>{words.capitalized(@house.device(gadget).noun)}</span>
        </li>
      }
    </ol>
    <div
      class="track"
      style.--slots={aired.duration()}
      on.pointerdown={begin_press(event)}
      on.pointermove={follow_press(event)}
      on.pointerup={end_press(event)}
      on.pointercancel={@press = none}
      on.click={if @touched.take() is some(slot) { seek(slot) }}
      // This would take the focus from the slider.
      on.mousedown.prevent={}
    >
      <svg width="100%" height={ruler_height + gadget_count * lane_height} aria-hidden="true">
        for slot in 0..aired.duration() {
          if slot == 0 or slot % 5 == 4 {
            <text class="ruler" x={percent(aired, F64(slot) + 0.5)} y="11">"{slot + 1}"</text>
          }
          if slot <= seen and aired.talkers(slot).size > 1 {
            <rect
              class="jam"
              x={percent(aired, F64(slot))}
              y={ruler_height}
              width={percent(aired, 1.0)}
              height="100%"
            />
          }
        }
        for gadget in 0..gadget_count { <Lane aired={aired} gadget={gadget} seen={seen}/> }
        if now < aired.duration() {
          <rect
            class="playhead"
            x={percent(aired, F64(now))}
            y={ruler_height}
            width={percent(aired, 1.0)}
            height={gadget_count * lane_height - 1}
            rx="4"
          />
        }
      </svg>
      // This is for the keys and screen readers. No pointer reaches it, since a slider takes a
      // value from any finger that lands on it.
      <input
        id="time-slot"
        type="range"
        aria-label="Time slot"
        min="1"
        max={aired.duration() + 1}
        value={now + 1}
        on.input={on.seek(value - 1)}
      />
    </div>
    <ol class="results">
      for gadget in 0..gadget_count {
        <li>
          match aired.activity(gadget, seen) {
            :delivered => <b class="scored">"+{aired.points(gadget)}"</b>
            :lost => <b class="spoiled">"lost"</b>
            else => {}
          }
        </li>
      }
    </ol>
  </div>
}

// Anywhere beyond the last slot is the end of the round.
fn slot_under(aired: Broadcast, pointer: PointerEvent) -> Int {
  (F64(aired.duration()) * pointer.x / pointer.width).floor().to_int_clamped(0, aired.duration())
}

// A number of slots, as a share of the track's width.
fn percent(aired: Broadcast, slots: F64) -> Text {
  "{(100.0 * slots / F64(aired.duration())).to_fixed(3)}%"
}

view Lane(aired: Broadcast, gadget: Gadget, seen: Int) {
  <g
    class="lane seat-{seats.owner(gadget)}"
    class.wasted={aired.activity(gadget, seen) == :lost}
    id="lane-{gadget}"
    transform="translate(0 {ruler_height + gadget * lane_height})"
  >
    <rect class="groove" y="1" width="100%" height={lane_height - 2} rx="4"/>
    for slot in 0..min(seen + 1, aired.bursts[gadget].end()) {
      <Cell aired={aired} gadget={gadget} slot={slot}/>
    }
  </g>
}

view Cell(aired: Broadcast, gadget: Gadget, slot: Int) {
  <svg x={percent(aired, F64(slot))} width={percent(aired, 1.0)} height={lane_height}>
    match aired.activity(gadget, slot) {
      :counting(left) => {
        <text class="cell counting" x="50%" y="17">"{left}"</text>
        <circle class="tick" cx="50%" cy="50%" r="1.5"/>
      }
      :holding(_) => <rect class="cell holding" y="11" width="100%" height="3"/>
      :talking => <rect class="cell talking" x="3%" y="3" width="94%" height="19" rx="3"/>
      :clashing => {
        <rect class="cell clashing" x="3%" y="3" width="94%" height="19" rx="3"/>
        <svg viewBox="-8 -12.5 16 25">
          <path class="bolt" d="M2 -7l-6.5 8h4l-1.5 6l6.5 -8h-4z"/>
        </svg>
      }
      :delivered | :lost => {}
    }
  </svg>
}

pub view Legend() {
  <ul class="legend">
    <li><span class="key counting">"3 2 1"</span>"counting down"</li>
    <li><span class="key holding"></span>"holding back"</li>
    <li><span class="key talking"></span>"talking"</li>
    <li><span class="key clashing"></span>"overlapping"</li>
    <li><span class="key spoiled"></span>"spoiled"</li>
  </ul>
}
