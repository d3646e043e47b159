import test_tabs { BrowserTab, css }
import ../helpers { open_game, solo }
import ../rules/floor_plan { Vertex, rectangle, touches, vertex }
import ../rules/game { Setup }
import ../rules/house { HouseNumber }
import ../rules/rooms

fn whole(number: F64) -> Int { number.round().to_int() else panic("that isn't a number") }

// Measures things as the browser has laid them out, in the units of the floor plan.
fn measured(tab: BrowserTab, selector: Str) -> List<List<Vertex>> {
  floors = tab.bounding_boxes(css(".floor"))
  corner = floors.min_by(box => whole(box.x + box.y)) else panic("there are no floors")
  far = floors.max_by(box => whole(box.x + box.width)) else panic("there are no floors")
  scale = F64(rooms.house_width) / (far.x + far.width - corner.x)
  tab.bounding_boxes(css(selector)).map(box => {
    (left, top) = ((box.x - corner.x) * scale, (box.y - corner.y) * scale)
    (right, bottom) = (left + box.width * scale, top + box.height * scale)
    rectangle(whole(left), whole(top), whole(right), whole(bottom))
  })
}

fn centers(tab: BrowserTab) -> List<Vertex> {
  measured(tab, ".disc")
    .map(box => Vertex { x: (box[0].x + box[2].x) / 2, y: (box[0].y + box[2].y) / 2 })
}

fn has_line(tab: BrowserTab, class: Str, a: Vertex, b: Vertex) -> Bool {
  tab.count(css(".{class}[x1='{a.x}'][y1='{a.y}'][x2='{b.x}'][y2='{b.y}']")) == 1
}

// For each gadget, the others that the brick on the page hides from it.
fn hidden_by_drawing(tab: BrowserTab) -> List<List<Int>> {
  (bricks, spots) = (measured(tab, ".brick"), centers(tab))
  spots.map(
    spot => List
      .filled_by(9, i => i)
      .filter(i => bricks.any(brick => touches(brick, spot, spots[i])))
  )
}

fn polygon(points: Str) -> List<Vertex> {
  points.split(' ').list().map(pair => {
    [some(x), some(y)] =
      pair.split(',').list().map(n => n.to_int()) else panic("that isn't a point")
    Vertex { x, y }
  })
}

fn shadows(tab: BrowserTab) -> List<List<Vertex>> {
  List.filled_by(tab.count(css(".shadows polygon")), i => {
    polygon(tab.attribute(css(".shadows polygon:nth-of-type({i + 1})"), "points") else "")
  })
}

fn card_of(gadget: Int) -> Text {
  if gadget < 3 {
    "#card-{gadget}"
  } else {
    ".rival.seat-{gadget / 3} li:nth-of-type({gadget % 3 + 1})"
  }
}

// No green line touches brick, and every red one does. The shadows, captions and cards say the
// same.
fn expect_plan_to_follow_brick(number: HouseNumber) {
  tab = open_game(Setup { ..solo, number })
  tab.click("Roll the dice")
  (spots, names) = (centers(tab), tab.texts(css(".gadget-name")))
  for listener, hidden in hidden_by_drawing(tab) {
    tab.hover(css("#gadget-{listener}"))
    (shaded, caption) = (shadows(tab), tab.texts(css(".caption"))[0])
    card = tab.name_of(css("{card_of(listener)} .blind-spots"))
    expect caption.ends_with(" {card}.")
    expect tab.count(css("{card_of(listener)} .blind-spots .emblem")) == hidden.size
    for talker, spot in spots {
      if talker == listener { continue }
      is_hidden = hidden.has(talker)
      expect has_line(tab, if is_hidden { "unheard" } else { "heard" }, spots[listener], spot)
      expect shaded.any(shadow => touches(shadow, spot, spot)) == is_hidden
      expect card.contains("the {names[talker]}") == is_hidden
    }
  }
}

test "the plan follows the brick in houses where lines once ran through it" with test_tabs {
  set_time_limit(2m)
  expect_plan_to_follow_brick(each(279, 323, 7))
}

// A house takes seconds to read back in a browser, so this tries just a few.
test "the plan follows the brick in other houses" with test_tabs {
  set_time_limit(2m)
  expect_plan_to_follow_brick(each(1, 2, 3, 4, 5, 6, 5000, 9999))
}

test "in every house, a gadget is in another's shadow just when it's unheard" {
  set_time_limit(5m)
  for number in 1..=house.highest_number {
    floor = house.generate(number).floor
    bricks = floor.walls.filter(wall => wall.material == :brick)
    for listener, lamp in floor.spots {
      shaded = bricks.map(wall => polygon(shadow(wall, lamp)))
      for talker, spot in floor.spots {
        is_shaded = shaded.any(shade => touches(shade, vertex(spot), vertex(spot)))
        expect is_shaded == not floor.hears(listener, talker)
      }
    }
  }
}
