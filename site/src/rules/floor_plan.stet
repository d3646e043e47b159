// Who can hear whom. A signal goes in a straight line, through plaster but not through brick.
import ./seats { Gadget, gadget_count }

pub type Coordinate = Int where 0 <= it <= 1000
pub data Point { x: Coordinate, y: Coordinate }

pub type Direction = across | down
pub type Material = plaster | doorway | brick

// Brick is drawn this far out on each side of its wall's line.
pub const half_thickness = 7

// A wall that runs across is at the height `at`, and one that runs down is that far from the left.
pub data Wall {
  runs: Direction,
  at: Coordinate,
  from: Coordinate,
  to: Coordinate,
  material: Material = :plaster,
} where from <= to

pub fn Wall.length(self) -> Int { @to - @from }

pub fn Wall.point(self, along: Coordinate) -> Point {
  if @runs == :across { Point { x: along, y: @at } } else { Point { x: @at, y: along } }
}

// A line that only touches a wall's end counts, so no signal leaks through a corner.
fn Wall.is_between(self, a: Point, b: Point) -> Bool {
  (a_along, a_off) = @measure(a)
  (b_along, b_off) = @measure(b)
  if (a_off < 0 and b_off < 0) or (a_off > 0 and b_off > 0) { return false }
  if a_off == 0 and b_off == 0 {
    return min(a_along, b_along) <= @to and @from <= max(a_along, b_along)
  }

  // The line meets the wall's own line at `crossing / span`. Not dividing keeps the test exact.
  span = a_off.abs() + b_off.abs()
  crossing = a_along * b_off.abs() + b_along * a_off.abs()
  @from * span <= crossing <= @to * span
}

// Returns how far along the wall's line a point is, and how far it is to one side.
fn Wall.measure(self, point: Point) -> (Int, Int) {
  if @runs == :across { (point.x, point.y - @at) } else { (point.y, point.x - @at) }
}

pub fn Wall.blocks(self, a: Point, b: Point) -> Bool { @material == :brick and @is_between(a, b) }

fn is_clear(walls: [Wall], a: Point, b: Point) -> Bool { not walls.any(wall => wall.blocks(a, b)) }

// The computer players try thousands of rounds, so who hears whom is worked out just once.
pub type FloorPlan {
  pub readonly walls: List<Wall>,
  pub readonly spots: List<Point>,
  hearing: List<List<Bool>>,
}
  claim @spots.size == gadget_count and @hearing.size == gadget_count
  claim every a in 0..gadget_count {
    @hearing[a].size == gadget_count
      and every b in 0..gadget_count { @hearing[a][b] == is_clear(@walls, @spots[a], @spots[b]) }
  }

pub fn FloorPlan.new(walls: [Wall], spots: [Point]) -> FloorPlan {
  require spots.size == gadget_count
  claim result.walls == walls and result.spots == spots

  FloorPlan { walls, spots, hearing: spots.map(a => spots.map(b => is_clear(walls, a, b))) }
}

pub fn FloorPlan.hears(self, listener: Gadget, talker: Gadget) -> Bool {
  claim result == every wall in @walls { not wall.blocks(@spots[listener], @spots[talker]) }

  @hearing[listener][talker]
}

pub fn FloorPlan.hidden_from(self, listener: Gadget) -> List<Gadget> {
  var hidden = List<Gadget>()
  for talker in 0..gadget_count {
    if talker != listener and not @hears(listener, talker) { hidden.push(talker) }
  }

  hidden
}

// No gadget can hear another that can't hear it back.
pub proof fn hearing_is_mutual(floor: FloorPlan, a: Gadget, b: Gadget) {
  claim floor.hears(a, b) == floor.hears(b, a)
}

// A point on a line between two others, which is `gone` parts of the way with `to_go` parts left.
spec data Step { gone: Int, to_go: Int }

// Whether that point is on the rectangle of a brick wall, including its edges and corners.
spec fn is_on_brick(wall: Wall, a: Point, b: Point, step: Step) -> Bool {
  parts = step.gone + step.to_go
  x = a.x * step.to_go + b.x * step.gone
  y = a.y * step.to_go + b.y * step.gone
  (along, out) = if wall.runs == :across { (x, y) } else { (y, x) }
  wall.material == :brick
    and step.gone >= 0
    and step.to_go >= 0
    and parts > 0
    and wall.from * parts <= along <= wall.to * parts
    and (wall.at - half_thickness) * parts <= out <= (wall.at + half_thickness) * parts
}

// No gadget hears another along a line that has even one point on brick.
pub proof fn nothing_is_heard_through_brick(floor: FloorPlan, a: Gadget, b: Gadget, step: Step) {
  require floor.hears(a, b)
  claim every wall in floor.walls { not is_on_brick(wall, floor.spots[a], floor.spots[b], step) }
}
