import test_tabs { BrowserTab, css }
import ../helpers { open_game, solo }
import ../rules/floor_plan { Vertex, rectangle, touches }
import ../rules/game { Setup }
import ../rules/rooms

with test_tabs

fn whole(number: F64) -> Int { number.round().to_int() else panic("that isn't a number") }

// Measures things as the browser has laid them out, in the units of the floor plan.
fn measured(tab: BrowserTab, selector: Str) -> List<List<Vertex>> {
  floors = tab.bounding_boxes(css(".floor"))
  corner = floors.min_by(box => whole(box.x + box.y)) else panic("there are no floors")
  far = floors.max_by(box => whole(box.x + box.width)) else panic("there are no floors")
  scale = F64(rooms.house_width) / (far.x + far.width - corner.x)
  tab.bounding_boxes(css(selector)).map(box => {
    (left, top) = ((box.x - corner.x) * scale, (box.y - corner.y) * scale)
    (right, bottom) = (left + box.width * scale, top + box.height * scale)
    rectangle(whole(left), whole(top), whole(right), whole(bottom))
  })
}

fn centers(tab: BrowserTab) -> List<Vertex> {
  measured(tab, ".disc")
    .map(box => Vertex { x: (box[0].x + box[2].x) / 2, y: (box[0].y + box[2].y) / 2 })
}

fn has_line(tab: BrowserTab, class: Str, a: Vertex, b: Vertex) -> Bool {
  tab.count(css(".{class}[x1='{a.x}'][y1='{a.y}'][x2='{b.x}'][y2='{b.y}']")) == 1
}

test "no green line touches brick, and every red one does" {
  set_time_limit(2m)
  tab = open_game(Setup { ..solo, number: each(279, 323, 7) })
  (bricks, spots) = (measured(tab, ".brick"), centers(tab))
  for listener, spot in spots {
    tab.hover(css("#gadget-{listener}"))
    for other in spots.filter(other => other != spot) {
      is_hidden = bricks.any(brick => touches(brick, spot, other))
      expect has_line(tab, if is_hidden { "unheard" } else { "heard" }, spot, other)
    }
  }
}
