const brick = Wall { runs: :down, at: 50, from: 20, to: 60, material: :brick }

fn at(x: Coordinate, y: Coordinate) -> Point { Point { x, y } }

expect brick.blocks(at(10, 40), at(90, 40))
expect not brick.blocks(at(10, 40), at(40, 40))
expect not Wall { ..brick, material: :plaster }.blocks(at(10, 40), at(90, 40))
expect not Wall { ..brick, material: :doorway }.blocks(at(10, 40), at(90, 40))

test "a signal passes a corner of a wall, unless it touches it" {
  expect brick.blocks(at(48, 70), at(68, 50))
  expect not brick.blocks(at(48, 71), at(68, 50))
}

test "a signal passes along a wall or across its end, unless it touches the edge" {
  expect brick.blocks(at(42, 0), at(42, 90)) and not brick.blocks(at(41, 0), at(41, 90))
  expect brick.blocks(at(0, 60), at(90, 60)) and not brick.blocks(at(0, 61), at(90, 61))
}

// Unlike a Point, this may be far outside the house.
pub data Vertex { x: Int, y: Int }

pub fn vertex(point: Point) -> Vertex { Vertex { x: point.x, y: point.y } }

pub fn rectangle(left: Int, top: Int, right: Int, bottom: Int) -> List<Vertex> {
  [(left, top), (right, top), (right, bottom), (left, bottom)].map(((x, y)) => Vertex { x, y })
}

// Which side of the line from a to b the point c is on, as -1, 0 or 1.
fn side(a: Vertex, b: Vertex, c: Vertex) -> Int {
  ((b.x - a.x) * (c.y - a.y) - (b.y - a.y) * (c.x - a.x)).clamp(-1, 1)
}

// The textbook test of whether two segments meet, which shares nothing with `is_between`.
fn segments_meet(a: Vertex, b: Vertex, c: Vertex, d: Vertex) -> Bool {
  boxes_meet = min(a.x, b.x) <= max(c.x, d.x)
    and min(c.x, d.x) <= max(a.x, b.x)
    and min(a.y, b.y) <= max(c.y, d.y)
    and min(c.y, d.y) <= max(a.y, b.y)
  boxes_meet and side(a, b, c) * side(a, b, d) <= 0 and side(c, d, a) * side(c, d, b) <= 0
}

// A segment touches a polygon if it meets an edge, or else starts inside. From inside, a ray
// crosses an odd number of edges.
pub fn touches(polygon: [Vertex], a: Vertex, b: Vertex) -> Bool {
  edges = List.filled_by(polygon.size, i => (polygon[i], polygon[(i + 1) % polygon.size]))
  crossed =
    edges.count(((c, d)) => (c.y > a.y) != (d.y > a.y) and (side(c, d, a) > 0) == (d.y > c.y))
  edges.any(((c, d)) => segments_meet(a, b, c, d)) or crossed % 2 == 1
}

pub fn meets_wall(wall: Wall, a: Point, b: Point, margin: Int = 0) -> Bool {
  (from, to) = (wall.from - margin, wall.to + margin)
  (near, far) = (wall.at - 8 - margin, wall.at + 8 + margin)
  drawn = if wall.runs == :across {
    rectangle(from, near, to, far)
  } else {
    rectangle(near, from, far, to)
  }

  touches(drawn, vertex(a), vertex(b))
}

// The grid has points on the wall's edges and corners, inside it, and all round it.
test "brick blocks just the lines that meet it, for every line on a small grid" {
  grid = List.filled_by(81, i => at(4 * (i / 9), 4 * (i % 9)))
  for runs in Direction.all {
    wall = Wall { runs, at: 16, from: 12, to: 20, material: :brick }
    for a in grid {
      for b in grid { expect wall.blocks(a, b) == meets_wall(wall, a, b) }
    }
  }
}

test "the same holds at any size" (wall: Wall, a: Point, b: Point) {
  expect wall.is_between(a, b) == meets_wall(wall, a, b)
}

test "a gadget behind brick is hidden from those on the other side" {
  floor = FloorPlan([brick], List.filled_by(9, i => at(if i < 7 { 10 } else { 90 }, 30 + i)))
  expect floor.hidden_from(0) == [7, 8]
  expect floor.hidden_from(8) == [0, 1, 2, 3, 4, 5, 6]
}
