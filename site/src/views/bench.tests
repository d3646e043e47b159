import test_tabs { BrowserTab, css, wait }
import ../helpers { assign, open_game, open_rolled, solo, waits }
import ../rules/game { Setup }

with test_tabs

test "dice can be dragged to a card, to the house, and from one card to another" {
  tab = open_rolled()
  tab.drag("Die showing 9", css("#card-0"))
  tab.drag("Die showing 3", "Your toaster")
  expect waits(tab) == ["9", "3"]
  tab.drag(css("#card-0 .die"), css("#card-2"))
  expect waits(tab) == ["3", "9"] and tab.count(css("[aria-pressed=true].plain")) == 0
}

test "a die that's dropped anywhere else goes back" {
  tab = open_rolled()
  tab.click(css("#card-1"))
  tab.drag("Die showing 9", "Theo’s TV")
  expect waits(tab).is_empty() and tab.count(css(".carried")) == 0
  expect tab.is_visible("Drag or tap a die onto each of your gadgets.")
}

test "a finger can drag a die, and an interrupted drag places nothing" {
  tab = open_rolled()
  for is_interrupted in [true, false] {
    tab.finger_down("Die showing 3", 30.0, 30.0)
    tab.finger_move(css("#card-1"), 100.0, 20.0)
    expect tab.texts(css(".carried")) == ["3"]
    if is_interrupted { tab.cancel_touch() } else { tab.finger_up() }
    expect tab.count(css(".carried")) == 0
    expect waits(tab) == if is_interrupted { [] } else { ["3"] }
  }
}

test "you're warned of a number that a rival has too, or that you've used twice" {
  tab = open_rolled()
  expect tab.count(css(".ties i")) == 2 and tab.count(css("#die-1 .ties .seat-1")) == 1
  tab.click(css("#die-1"))
  expect tab.texts(css(".prompt"))
    == ["Which gadget should wait 7? Nan rolled that too, and ties collide."]
  tab.press("escape")
  assign(tab, [0, 1, 2])
  expect tab.texts(css(".prompt")) == ["Two of yours have the same wait, so they may well collide."]
  assign(tab, [0, 3])
  expect tab.texts(css(".prompt")) == ["All set. The spare die sits this one out."]
}

test "a die that's lifted off its card and put back stays there" {
  tab = open_rolled()
  assign(tab, [0, 3, 1])
  wait(1s)
  tab.hover(css("#card-0 .die"))
  tab.pointer_down()
  tab.point_at(css("#card-0"), 100.0, 25.0)
  expect tab.texts(css(".carried")) == ["3"]
  tab.pointer_up()
  expect waits(tab) == ["3", "9", "7"]
}

// Drags the die at `from` until it's over `to`, and lets go, perhaps after calling the drag off.
fn carry(tab: BrowserTab, from: Str, to: Str, is_called_off: Bool) {
  wait(1s)
  tab.hover(css(from))
  tab.pointer_down()
  tab.point_at(css("h1"), 5.0, 5.0)
  box = tab.bounding_box(css(to))
  origin = tab.bounding_box(css("h1"))
  tab.point_at(css("h1"), box.x + box.width / 2.0 - origin.x, box.y + box.height / 2.0 - origin.y)
  expect tab.count(css(".carried")) == 1
  if is_called_off { tab.press("escape") }
  tab.pointer_up()
}

test "a drag moves a die to the gadget that it's dropped on, and does nothing else to the plan" {
  set_time_limit(3m)
  tab = open_game(Setup { ..solo, number: 1 })
  tab.click("Roll the dice")
  faces = tab.texts(css(".rolled"))
  expect Set.of(faces).size == 4
  var plan = [0, 1, 2]
  assign(tab, plan)
  targets: [(Text, Int?); 6] = [
    ("#card-0", 0), ("#card-2", 2), ("#gadget-0", 0),
    ("#gadget-6", none), ("#die-0", none), ("#die-3", none),
  ]
  for from in ["#die-0", "#die-3", "#card-0 .die", "#card-2 .die"] {
    for (to, place) in targets {
      for is_called_off in [false, true] {
        die = faces.find(tab.texts(css(from))[0]) else panic("that isn't one of the dice")
        carry(tab, from, to, is_called_off)
        if place is some(dropped_on) and not is_called_off {
          if plan.find(die) is some(left) { plan[left] = plan[dropped_on] }
          plan[dropped_on] = die
        }

        expect (from, to, waits(tab)) == (from, to, plan.map(placed => faces[placed]))
        expect tab.count(css(".gadget-card[aria-pressed=true]")) == 0
      }
    }
  }
}

test "after a drag, a click, a tap or a key still takes a die back" {
  tab = open_rolled()
  for way in ["card", "die", "tap", "key"] {
    carry(tab, "#die-3", "#card-1", false)
    expect waits(tab) == ["9"]
    wait(1s)
    match way {
      "card" => tab.click(css("#card-1"))
      "die" => tab.click(css("#card-1 .die"))
      "tap" => tab.tap(css("#card-1 .die"))
      else => tab.press_in(css("#card-1"), "enter")
    }

    expect waits(tab).is_empty()
  }
}

test "the dots on your dice are explained whenever there are any" {
  set_time_limit(2m)
  for (number, key) in [
    (7, "Nan"),
    (3, "Theo"),
    (6, "Nan or Theo"),
    (5, ""),
  ] {
    tab = open_game(Setup { ..solo, number })
    tab.click("Roll the dice")
    said: List<Text> = if key == "" {
      []
    } else {
      ["A dot means {key} rolled that too, and ties collide."]
    }

    expect tab.texts(css(".dot-key")) == said and (tab.count(css(".ties i")) == 0) == (key == "")
    assign(tab, [0, 1, 2])
    expect tab.texts(css(".dot-key")) == said
    tab.close()
  }
}
