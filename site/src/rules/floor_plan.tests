const brick = Wall { runs: :down, at: 50, from: 20, to: 60, material: :brick }

fn at(x: Coordinate, y: Coordinate) -> Point { Point { x, y } }

expect brick.blocks(at(10, 40), at(90, 40))
expect not brick.blocks(at(10, 40), at(40, 40))
expect not Wall { ..brick, material: :plaster }.blocks(at(10, 40), at(90, 40))
expect not Wall { ..brick, material: :doorway }.blocks(at(10, 40), at(90, 40))

test "a signal passes the end of a wall, unless it touches it" {
  expect brick.blocks(at(40, 50), at(60, 70))
  expect not brick.blocks(at(40, 50), at(60, 71))
}

// Which side of the line from a to b the point c is on, as -1, 0 or 1.
fn side(a: Point, b: Point, c: Point) -> Int {
  ((b.x - a.x) * (c.y - a.y) - (b.y - a.y) * (c.x - a.x)).clamp(-1, 1)
}

// The textbook test of whether two segments meet, which shares nothing with `is_between`.
fn segments_meet(a: Point, b: Point, c: Point, d: Point) -> Bool {
  boxes_meet = min(a.x, b.x) <= max(c.x, d.x)
    and min(c.x, d.x) <= max(a.x, b.x)
    and min(a.y, b.y) <= max(c.y, d.y)
    and min(c.y, d.y) <= max(a.y, b.y)
  boxes_meet and side(a, b, c) * side(a, b, d) <= 0 and side(c, d, a) * side(c, d, b) <= 0
}

test "brick blocks just the lines that meet it, for every line on a small grid" {
  for runs in Direction.all {
    wall = Wall { runs, at: 3, from: 2, to: 4, material: :brick }
    for first in 0..49 {
      for second in 0..49 {
        (a, b) = (at(first / 7, first % 7), at(second / 7, second % 7))
        expect wall.blocks(a, b) == segments_meet(a, b, wall.point(2), wall.point(4))
      }
    }
  }
}

test "the same holds at any size" (wall: Wall, a: Point, b: Point) {
  expect wall.is_between(a, b) == segments_meet(a, b, wall.point(wall.from), wall.point(wall.to))
}

test "a gadget behind brick is hidden from those on the other side" {
  floor = FloorPlan([brick], List.filled_by(9, i => at(if i < 7 { 10 } else { 90 }, 30 + i)))
  expect floor.hidden_from(0) == [7, 8]
  expect floor.hidden_from(8) == [0, 1, 2, 3, 4, 5, 6]
}
