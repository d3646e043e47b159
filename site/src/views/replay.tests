import test_tabs { BrowserTab, becomes_true, css, wait }
import ../helpers { open_breakfast }

with test_tabs

// Reads a lane's cells back from the drawing, in the marks that helpers.tests uses.
pub fn lane(tab: BrowserTab, gadget: Int) -> Text {
  var marks = ""
  for slot in 0..tab.count(css("#lane-{gadget} .cell")) {
    cell = "#lane-{gadget} > svg:nth-of-type({slot + 1})"
    for (kind, mark) in [("counting", "."), ("holding", "-"), ("talking", "#"), ("clashing", "X")] {
      if tab.count(css("{cell} .{kind}")) == 1 { marks.add(mark) }
    }
  }

  marks
}

test "the timeline shows what every gadget did, and what it scored" {
  tab = open_breakfast()
  tab.click("Skip to the end")
  expect List.filled_by(9, gadget => lane(tab, gadget)) == [
    "...#",
    "...-...--.---.-.##X",
    "...-...--.XX",
    "...-...--.X",
    ".......--.XX",
    "...-...--.XX#",
    "...-......---.#",
    ".......--.---.-...X##",
    "...-...##",
  ]
  expect tab.texts(css("#lane-8 .counting")) == ["6", "5", "4", "3", "2", "1"]
  expect tab.texts(css(".results li"))
    == ["+1", "lost", "lost", "lost", "lost", "lost", "+1", "lost", "+2"]

  expect tab.count(css(".wasted")) == 6

  // The overlaps are in slots 10, 11 and 18 of 21, counting from 0.
  expect tab.count(css(".jam")) == 3 and tab.count(css(".jam[x='85.714%']")) == 1
  expect tab.attribute(css("#lane-1 > svg:last-of-type"), "x") == "85.714%"
}

test "playback gives nothing away early, and can be paused" {
  tab = open_breakfast()
  wait(2s)
  tab.click("Pause")
  wait(5s)
  expect lane(tab, 1) == "...-" and tab.count(css(".results b")) == 0
  expect tab.is_disabled("Next round")
  tab.click("Play")
  expect becomes_true(20s, () => tab.is_visible("Replay"))
  expect tab.is_enabled("Next round")
}

test "playback waits at the start, lingers on a crash, and takes ten seconds over breakfast" {
  tab = open_breakfast()
  var elapsed = 0ms
  for (time, slot) in [
    (1100ms, "1"),
    (1300ms, "2"),
    (4300ms, "11"),
    (5400ms, "11"),
    (5500ms, "12"),
    (10100ms, "21"),
  ] {
    wait(time - elapsed)
    elapsed = time
    expect (time, tab.value("Time slot")) == (time, slot)
  }

  expect tab.is_disabled("Next round")
  wait(200ms)
  expect tab.is_visible("Replay")
  tab.click("Next round")
  expect tab.texts(css(".briefing li"))[2].ends_with("This round that’s 1, 2 and 4.")
}

test "scrubbing back stops playback, and keeps what's been seen" {
  tab = open_breakfast()
  tab.type("Time slot", "12")
  tab.type("Time slot", "2")
  wait(3s)
  expect tab.value("Time slot") == "2" and lane(tab, 5) == "...-...--.XX"
  tab.click("Skip to the end")
  tab.click("Replay")
  expect tab.value("Time slot") == "1" and tab.is_enabled("Next round")
}

test "a click on the lanes goes to the slot that's under it" {
  tab = open_breakfast()
  tab.click("Pause")
  width = tab.bounding_box(css(".track")).width
  for (across, slot) in [(0.9, "1"), (14.1, "15"), (14.9, "15"), (20.5, "21")] {
    tab.point_at(css(".track"), width * across / 21.0, 100.0)
    tab.pointer_down()
    tab.pointer_up()
    expect tab.value("Time slot") == slot
  }
}

test "a reload can't take back a plan, and a double click moves on by one round" {
  tab = open_breakfast()
  tab.reload()
  tab.click("Skip to the end")
  expect lane(tab, 0) == "...#"
  tab.double_click("Next round")
  expect tab.texts(css(".rival.seat-1 .length")).sorted() == ["1 point", "2 points", "4 points"]
}

test "the lanes are labeled, and the ruler and the playhead line up with the slots" {
  tab = open_breakfast()
  tab.click("Skip to the end")
  tab.type("Time slot", "15")
  expect tab.texts(css(".names li")) == [
    "Laptop", "Car", "Toaster", "Baby monitor", "Alarm clock", "Scale", "TV", "Thermostat",
    "Washer",
  ]
  expect tab.texts(css(".ruler")) == ["1", "5", "10", "15", "20"]
  expect tab.attribute(css(".ruler", text: "15"), "x") == "69.048%"
  expect tab.attribute(css(".playhead"), "x") == "66.667%"
}
