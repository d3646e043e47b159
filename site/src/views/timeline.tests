import test_tabs { BrowserTab, css, wait }
import ../helpers { assign, open_breakfast, open_on_a_phone, solo }
import ../rules/game { Game }

with test_tabs

const track = css(".track")

type Playback = round | rehearsal | what_if

fn watch_on_a_phone(playback: Playback) -> BrowserTab {
  tab = open_on_a_phone(Game(solo))
  tab.click("Roll the dice")
  assign(tab, [0, 3, 1])
  tab.click(if playback == :rehearsal { "Rehearse" } else { "Everyone talk!" })
  if playback == :what_if {
    tab.click("Skip to the end")
    tab.click("Watch it")
  }

  tab
}

// The middle of a slot's column at breakfast, which has 21.
fn column(tab: BrowserTab, slot: Int) -> F64 {
  tab.bounding_box(track).width * (F64(slot) - 0.5) / 21.0
}

fn swipe(tab: BrowserTab, from: (F64, F64), to: (F64, F64)) {
  tab.finger_down(track, from.0, from.1)
  tab.finger_move(track, to.0, to.1)
  tab.finger_up()
}

fn tap_slot(tab: BrowserTab, slot: Int) {
  tab.finger_down(track, column(tab, slot), 100.0)
  tab.finger_up()
}

fn caption(tab: BrowserTab) -> Text { tab.texts(css(".caption")).join("") }

test "a swipe up the timeline only scrolls, and a tap or a sideways drag goes to its slot" {
  set_time_limit(2m)
  tab = watch_on_a_phone(:round)
  before = tab.bounding_box(track)
  swipe(tab, (0.8 * before.width, 200.0), (0.8 * before.width, 50.0))
  expect tab.bounding_box(track).y < before.y
  expect tab.is_visible("Pause") and tab.value("Time slot") == "1"
  expect tab.texts(css(".total")) == ["0", "0", "0"]

  crash =
    "Slot 11: the toaster, the baby monitor, the alarm clock and the scale are talking at once!"
  tap_slot(tab, 11)
  expect caption(tab) == crash and tab.is_visible("Play")
  for (from, to) in [(50.0, 150.0), (150.0, 50.0)] {
    swipe(tab, (column(tab, 3), from), (column(tab, 3), to))
    wait(2s)
    expect caption(tab) == crash and tab.is_visible("Play")
  }

  swipe(tab, (column(tab, 11), 100.0), (column(tab, 18), 100.0))
  expect caption(tab) == "Slot 18: the car is talking."
}

// The page's words include the slot, the scores, the lanes so far and whether it's playing.
test "no finger that scrolls changes anything in any playback, wherever it starts" {
  set_time_limit(3m)
  tab = watch_on_a_phone(each(Playback.round, :rehearsal, :what_if))
  if each(false, true) { tab.click("Pause") }
  before = tab.screen()
  for part in [track, css(".names"), css(".results"), css(".map-area"), css(".commentary")] {
    box = tab.bounding_box(part)
    for (across, slant, down) in [
      (0.05, 0.0, -90.0),
      (0.5, 70.0, -90.0),
      (0.95, 70.0, 90.0),
      (0.8, 8.0, 20.0),
    ] {
      (x, y) = (across * box.width, box.height / 2.0)
      inward = if box.x + x < 180.0 { 1.0 } else { -1.0 }
      tab.finger_down(part, x, y)
      has_room = 0.0 < tab.bounding_box(part).y + y + down < 640.0

      // A finger wobbles as it lands, and may swing sideways once the page is moving.
      tab.finger_move(part, x + 4.0, y)
      tab.finger_move(part, x + inward * slant, if has_room { y + down } else { y - down })
      tab.finger_move(part, x + inward * 120.0, y)
      tab.finger_up()
      expect (part, across, tab.screen()) == (part, across, before)
    }
  }
}

test "a tap or a sideways drag pauses any playback on the slot that's under the finger" {
  set_time_limit(3m)
  tab = watch_on_a_phone(each(Playback.round, :rehearsal, :what_if))
  slots = (tab.attribute("Time slot", "max")?.to_int() else panic("the slider has no end")) - 1
  slot_width = tab.bounding_box(track).width / F64(slots)
  for slot in [1, 2, 9, slots] {
    for within in [0.2, 0.8] {
      x = (F64(slot - 1) + within) * slot_width
      for from in [(x, 100.0), (if slot < 9 { x + 60.0 } else { x - 60.0 }, 80.0)] {
        tab.finger_down(track, from.0, from.1)
        if from.0 != x { tab.finger_move(track, x, 100.0) }
        tab.finger_up()
        expect (from, tab.value("Time slot")) == (from, "{slot}") and tab.is_visible("Play")
        tab.click("Play")
      }
    }
  }
}

test "the mouse scrubs from its press to its release, and the keys go on from there" {
  tab = open_breakfast()
  tab.point_at(track, column(tab, 5), 100.0)
  expect tab.value("Time slot") == "1" and tab.is_visible("Pause")
  tab.pointer_down()
  expect tab.value("Time slot") == "5" and tab.is_visible("Play")
  for (column_at, slot) in [(6, "6"), (23, "22"), (-1, "1"), (12, "12")] {
    tab.point_at(track, column(tab, column_at), 10.0)
    expect tab.value("Time slot") == slot
  }

  tab.pointer_up()
  tab.point_at(track, column(tab, 3), 100.0)
  tab.right_click(track)
  expect tab.value("Time slot") == "12" and tab.count(css(".track :focus-visible")) == 0
  for (key, slot) in [("right", "13"), ("left", "12"), ("end", "22"), ("home", "1")] {
    tab.press(key)
    expect tab.value("Time slot") == slot
  }
}
