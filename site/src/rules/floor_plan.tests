const brick = Wall { runs: :down, at: 50, from: 20, to: 60, material: :brick }

fn at(x: Coordinate, y: Coordinate) -> Point { Point { x, y } }

expect brick.blocks(at(10, 40), at(90, 40))
expect not brick.blocks(at(10, 40), at(40, 40))
expect not Wall { ..brick, material: :plaster }.blocks(at(10, 40), at(90, 40))
expect not Wall { ..brick, material: :doorway }.blocks(at(10, 40), at(90, 40))

test "a signal passes the end of a wall, unless it touches it" {
  expect brick.blocks(at(40, 50), at(60, 70))
  expect not brick.blocks(at(40, 50), at(60, 71))
}

// Unlike a Point, this may be far outside the house.
pub data Vertex { x: Int, y: Int }

pub fn vertex(point: Point) -> Vertex { Vertex { x: point.x, y: point.y } }

pub fn rectangle(left: Int, top: Int, right: Int, bottom: Int) -> List<Vertex> {
  [(left, top), (right, top), (right, bottom), (left, bottom)].map(((x, y)) => Vertex { x, y })
}

// Which side of the line from a to b the point c is on, as -1, 0 or 1.
fn side(a: Vertex, b: Vertex, c: Vertex) -> Int {
  ((b.x - a.x) * (c.y - a.y) - (b.y - a.y) * (c.x - a.x)).clamp(-1, 1)
}

// The textbook test of whether two segments meet, which shares nothing with `is_between`.
fn segments_meet(a: Vertex, b: Vertex, c: Vertex, d: Vertex) -> Bool {
  boxes_meet = min(a.x, b.x) <= max(c.x, d.x)
    and min(c.x, d.x) <= max(a.x, b.x)
    and min(a.y, b.y) <= max(c.y, d.y)
    and min(c.y, d.y) <= max(a.y, b.y)
  boxes_meet and side(a, b, c) * side(a, b, d) <= 0 and side(c, d, a) * side(c, d, b) <= 0
}

// A segment touches a polygon if it meets an edge, or else starts inside. From inside, a ray
// crosses an odd number of edges.
pub fn touches(polygon: [Vertex], a: Vertex, b: Vertex) -> Bool {
  edges = List.filled_by(polygon.size, i => (polygon[i], polygon[(i + 1) % polygon.size]))
  crossed =
    edges.count(((c, d)) => (c.y > a.y) != (d.y > a.y) and (side(c, d, a) > 0) == (d.y > c.y))
  edges.any(((c, d)) => segments_meet(a, b, c, d)) or crossed % 2 == 1
}

fn meets_wall(wall: Wall, a: Point, b: Point) -> Bool {
  touches([vertex(wall.point(wall.from)), vertex(wall.point(wall.to))], vertex(a), vertex(b))
}

test "brick blocks just the lines that meet it, for every line on a small grid" {
  for runs in Direction.all {
    wall = Wall { runs, at: 3, from: 2, to: 4, material: :brick }
    for first in 0..49 {
      for second in 0..49 {
        (a, b) = (at(first / 7, first % 7), at(second / 7, second % 7))
        expect wall.blocks(a, b) == meets_wall(wall, a, b)
      }
    }
  }
}

test "the same holds at any size" (wall: Wall, a: Point, b: Point) {
  expect wall.is_between(a, b) == meets_wall(wall, a, b)
}

test "a gadget behind brick is hidden from those on the other side" {
  floor = FloorPlan([brick], List.filled_by(9, i => at(if i < 7 { 10 } else { 90 }, 30 + i)))
  expect floor.hidden_from(0) == [7, 8]
  expect floor.hidden_from(8) == [0, 1, 2, 3, 4, 5, 6]
}
