// Makes a drawing of time slots into a slider, for the mouse, a finger and the keys.
import browser

// By the time that a finger has gone this many pixels, the browser has chosen whether to scroll.
const drag_distance = 16.0

// A pointer that's down, and where in the window it landed.
data Press { id: Int, x: F64, y: F64 }

type Gesture =
  | idle
  // A finger or a pen is down, and may yet scrub, scroll or tap.
  | undecided(Press)
  // The playhead follows this pointer until it's lifted.
  | scrubbing(Press)
  // The page is the browser's to move, whichever way the finger goes from here.
  | scrolling
  // A finger was lifted from this slot without having been dragged. A click follows if that was a
  // tap, and didn't just stop a coasting page. But the browser may move the click by some pixels.
  | tapping(slot: Int)

// The children draw the slots side by side, across the whole width. `now` may be one past the last.
pub view Scrubber(slots: Int, now: Int, children: view(), on.seek: Int) {
  var gesture = Gesture.idle

  fn seek(slot: Int) {
    on.seek(slot)
    document.element("input#time-slot").focus(focus_visible: false, prevent_scroll: true)
  }

  // A mouse scrubs at once.
  fn land(pointer: PointerEvent) {
    if pointer.button != 0 { return }
    press = Press { id: pointer.id, x: pointer.client_x, y: pointer.client_y }
    if pointer.touch or pointer.pen { @gesture = :undecided(press) } else { scrub(press, pointer) }
  }

  fn follow(pointer: PointerEvent) {
    match @gesture {
      :undecided(press) if press.id == pointer.id => decide(press, pointer)
      :scrubbing(press) if press.id == pointer.id => scrub(press, pointer)
      else => {}
    }
  }

  fn decide(press: Press, pointer: PointerEvent) {
    (across, down) = ((pointer.client_x - press.x).abs(), (pointer.client_y - press.y).abs())
    if across > max(down, drag_distance) {
      scrub(press, pointer)
    } else if down > drag_distance {
      @gesture = :scrolling
    }
  }

  fn scrub(press: Press, pointer: PointerEvent) {
    @gesture = :scrubbing(press)
    seek(slot_under(pointer, slots))
  }

  fn lift(pointer: PointerEvent) {
    if @gesture is :undecided(_) {
      @gesture = :tapping(slot_under(pointer, slots))
    } else {
      let_go()
    }
  }

  // A tap goes on waiting for its click, whatever another finger does.
  fn let_go() {
    if @gesture is not :tapping(_) { @gesture = :idle }
  }

  fn finish_tap() {
    :tapping(slot) = @gesture else return
    @gesture = :idle
    seek(slot)
  }

  <div
    class="track"
    style.--slots={slots}
    on.pointerdown={land(event)}
    on.pointermove={follow(event)}
    on.pointerup={lift(event)}
    on.pointercancel={let_go()}
    on.click={finish_tap()}
    // This would take the focus from the slider.
    on.mousedown.prevent={}
  >
    children()
    // This is for the keys and screen readers. No pointer reaches it, since a slider takes a value
    // from any finger that lands on it.
    <input
      id="time-slot"
      type="range"
      aria-label="Time slot"
      min="1"
      max={slots + 1}
      value={now + 1}
      on.input={on.seek(value - 1)}
    />
  </div>
}

// Anywhere beyond the last slot is the end of the round.
fn slot_under(pointer: PointerEvent, slots: Int) -> Int {
  (F64(slots) * pointer.x / pointer.width).floor().to_int_clamped(0, slots)
}
