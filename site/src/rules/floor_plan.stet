// Who can hear whom. A signal goes in a straight line, through plaster but not through brick.
import ./seats { Gadget, gadget_count }

pub type Coordinate = Int where 0 <= it <= 1000
pub data Point { x: Coordinate, y: Coordinate }

pub type Direction = across | down
pub type Material = plaster | doorway | brick

// Brick reaches this far out on each side of its wall's line, in the drawing and in the rules.
pub const half_thickness = 8

// The green line between two gadgets is drawn this far out on each side of the signal's path.
pub const half_line_width = 1

// A wall that runs across is at the height `at`, and one that runs down is that far from the left.
pub data Wall {
  runs: Direction,
  at: Coordinate,
  from: Coordinate,
  to: Coordinate,
  material: Material = :plaster,
} where from <= to

pub fn Wall.length(self) -> Int { @to - @from }

pub fn Wall.point(self, along: Coordinate) -> Point {
  if @runs == :across { Point { x: along, y: @at } } else { Point { x: @at, y: along } }
}

// The corners of the rectangle that a wall fills, if it's brick.
pub fn Wall.corners(self) -> List<Point> {
  faces = [Wall { ..self, at: @at - half_thickness }, Wall { ..self, at: @at + half_thickness }]
  faces.flat_map(face => [face.point(@from), face.point(@to)])
}

// Whether the line from a to b touches that rectangle, once it has grown by `margin` all round.
fn Wall.is_between(self, a: Point, b: Point, margin: Int = 0) -> Bool {
  (a_along, a_off) = @measure(a)
  (b_along, b_off) = @measure(b)
  (from, to, out) = (@from - margin, @to + margin, half_thickness + margin)
  if max(a_along, b_along) < from or min(a_along, b_along) > to { return false }
  if max(a_off, b_off) < -out or min(a_off, b_off) > out { return false }

  // The only other way to miss is to pass with all four corners on one side. This says which side
  // each end of the wall is on, and `reach` is how much the thickness can change that.
  (run, rise) = (b_along - a_along, b_off - a_off)
  from_side = (from - a_along) * rise + a_off * run
  to_side = (to - a_along) * rise + a_off * run
  reach = out * run.abs()
  min(from_side, to_side) <= reach and max(from_side, to_side) >= -reach
}

// Returns how far along the wall's line a point is, and how far it is to one side.
pub fn Wall.measure(self, point: Point) -> (Int, Int) {
  if @runs == :across { (point.x, point.y - @at) } else { (point.y, point.x - @at) }
}

pub fn Wall.blocks(self, a: Point, b: Point) -> Bool { @material == :brick and @is_between(a, b) }

fn is_clear(walls: [Wall], a: Point, b: Point) -> Bool { not walls.any(wall => wall.blocks(a, b)) }

// The computer players try thousands of rounds, so who hears whom is worked out just once.
pub type FloorPlan {
  pub readonly walls: List<Wall>,
  pub readonly spots: List<Point>,
  hearing: List<List<Bool>>,
}
  claim @spots.size == gadget_count and @hearing.size == gadget_count
  claim every a in 0..gadget_count {
    @hearing[a].size == gadget_count
      and every b in 0..gadget_count { @hearing[a][b] == is_clear(@walls, @spots[a], @spots[b]) }
  }

pub fn FloorPlan.new(walls: [Wall], spots: [Point]) -> FloorPlan {
  require spots.size == gadget_count
  claim result.walls == walls and result.spots == spots

  FloorPlan { walls, spots, hearing: spots.map(a => spots.map(b => is_clear(walls, a, b))) }
}

pub fn FloorPlan.hears(self, listener: Gadget, talker: Gadget) -> Bool {
  claim result == every wall in @walls { not wall.blocks(@spots[listener], @spots[talker]) }

  @hearing[listener][talker]
}

pub fn FloorPlan.hidden_from(self, listener: Gadget) -> List<Gadget> {
  claim result
    == seats.all_gadgets.filter(talker => talker != listener and not @hears(listener, talker))

  var hidden = List<Gadget>()
  for talker in 0..gadget_count {
    if talker != listener and not @hears(listener, talker) { hidden.push(talker) }
  }

  hidden
}

// Whether two gadgets hear each other along a line so close to brick that it would seem to touch.
pub fn FloorPlan.has_near_miss(self) -> Bool {
  bricks = @walls.filter(wall => wall.material == :brick)
  seats.all_gadgets.any(a => seats.all_gadgets.any(b => {
    @hears(a, b)
      and bricks.any(wall => wall.is_between(@spots[a], @spots[b], margin: half_line_width))
  }))
}

// No gadget can hear another that can't hear it back.
pub proof fn hearing_is_mutual(floor: FloorPlan, a: Gadget, b: Gadget) {
  claim floor.hears(a, b) == floor.hears(b, a)
}
