import json
import test_tabs { BrowserTab, css, open_blank_tab, wait }
import ../helpers { assign, solo }
import ../rules/game { Game, save_key }

with test_tabs

const track = css(".track")

fn plan_on_a_phone() -> BrowserTab {
  tab = open_blank_tab()
  tab.add_touch_screen()
  tab.resize(360, 640)
  tab.store(:local, save_key, json.encode(Game(solo)))
  tab.visit("/")
  tab.click("Roll the dice")
  assign(tab, [0, 3, 1])
  tab
}

// The middle of a slot's column at breakfast, which has 21.
fn column(tab: BrowserTab, slot: Int) -> F64 {
  tab.bounding_box(track).width * (F64(slot) - 0.5) / 21.0
}

fn swipe(tab: BrowserTab, from: (F64, F64), to: (F64, F64)) {
  tab.finger_down(track, from.0, from.1)
  tab.finger_move(track, to.0, to.1)
  tab.finger_up()
}

fn tap_slot(tab: BrowserTab, slot: Int) {
  tab.finger_down(track, column(tab, slot), 100.0)
  tab.finger_up()
}

fn caption(tab: BrowserTab) -> Text { tab.texts(css(".caption")).join("") }

test "a swipe up the timeline only scrolls, and a tap or a sideways drag goes to its slot" {
  set_time_limit(2m)
  tab = plan_on_a_phone()
  tab.click("Everyone talk!")
  before = tab.bounding_box(track)
  swipe(tab, (0.8 * before.width, 200.0), (0.8 * before.width, 50.0))
  expect tab.bounding_box(track).y < before.y
  expect tab.is_visible("Pause") and tab.value("Time slot") == "1"
  expect tab.texts(css(".total")) == ["0", "0", "0"]

  crash =
    "Slot 11: the toaster, the baby monitor, the alarm clock and the scale are talking at once!"
  tap_slot(tab, 11)
  expect caption(tab) == crash and tab.is_visible("Play")
  for (from, to) in [(50.0, 150.0), (150.0, 50.0)] {
    swipe(tab, (column(tab, 3), from), (column(tab, 3), to))
    wait(2s)
    expect caption(tab) == crash and tab.is_visible("Play")
  }

  swipe(tab, (column(tab, 11), 100.0), (column(tab, 18), 100.0))
  expect caption(tab) == "Slot 18: the car is talking."
}
