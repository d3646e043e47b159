// Proves that a line is blocked just when one of its points is on brick, as that's drawn.
import ./floor_plan { FloorPlan, Point, Wall, half_thickness }
import ./seats { Gadget }

// A point on a line between two others, which is `gone` parts of the way with `to_go` parts left.
spec data Step { gone: Int, to_go: Int }

// Whether a number that goes from `start` to `end` is from `low` to `high` at this step.
spec fn is_within(start: Int, end: Int, low: Int, high: Int, step: Step) -> Bool {
  parts = step.gone + step.to_go
  step.gone >= 0
    and step.to_go >= 0
    and parts > 0
    and low * parts <= start * step.to_go + end * step.gone <= high * parts
}

// Whether that point is on the rectangle of a brick wall, including its edges and corners.
spec fn is_on_brick(wall: Wall, a: Point, b: Point, step: Step) -> Bool {
  (near, far) = (wall.at - half_thickness, wall.at + half_thickness)
  wall.material == :brick and match wall.runs {
    :across =>
      is_within(a.x, b.x, wall.from, wall.to, step) and is_within(a.y, b.y, near, far, step)
    :down => is_within(a.x, b.x, near, far, step) and is_within(a.y, b.y, wall.from, wall.to, step)
  }
}

// No gadget hears another along a line that has even one point on brick.
pub proof fn nothing_is_heard_through_brick(floor: FloorPlan, a: Gadget, b: Gadget, step: Step) {
  require floor.hears(a, b)
  claim every wall in floor.walls { not is_on_brick(wall, floor.spots[a], floor.spots[b], step) }

  prove every wall in floor.walls {
    not is_on_brick(wall, floor.spots[a], floor.spots[b], step)
  } by {
    brick_blocks(wall, floor.spots[a], floor.spots[b], step)
  }
}

// Nothing else blocks a line.
pub proof fn only_brick_blocks(wall: Wall, a: Point, b: Point) {
  require wall.blocks(a, b)
  claim any step: Step { is_on_brick(wall, a, b, step) }

  // The line comes onto the brick at an end or at a face, whichever it reaches later.
  (a_along, a_off) = wall.measure(a)
  (b_along, b_off) = wall.measure(b)
  proof enters(a_along, b_along, a_off, b_off, wall.from, wall.to)
}

// The first step at which `is_within` holds, if it ever does.
spec fn entry(start: Int, end: Int, low: Int, high: Int) -> Step {
  if start < low { return Step { gone: low - start, to_go: end - low } }
  if start > high { return Step { gone: start - high, to_go: high - end } }
  Step { gone: 0, to_go: 1 }
}

// If a line passes the tests in `Wall.is_between`, one of its two entries is within both ranges.
proof fn enters(a_along: Int, b_along: Int, a_off: Int, b_off: Int, from: Int, to: Int) {
  spec out = half_thickness
  spec run = b_along - a_along
  spec rise = b_off - a_off
  spec from_side = (from - a_along) * rise + a_off * run
  spec to_side = (to - a_along) * rise + a_off * run
  spec end = entry(a_along, b_along, from, to)
  spec face = entry(a_off, b_off, -out, out)

  require from <= to and max(a_along, b_along) >= from and min(a_along, b_along) <= to
  require max(a_off, b_off) >= -out and min(a_off, b_off) <= out
  require min(from_side, to_side) <= out * run.abs() and max(from_side, to_side) >= -out * run.abs()

  claim is_within(a_along, b_along, from, to, end) and is_within(a_off, b_off, -out, out, face)
  claim is_within(a_off, b_off, -out, out, end) or is_within(a_along, b_along, from, to, face)
}

proof fn brick_blocks(wall: Wall, a: Point, b: Point, step: Step) {
  claim if is_on_brick(wall, a, b, step) { wall.blocks(a, b) }

  if not is_on_brick(wall, a, b, step) { return }
  (a_along, a_off) = wall.measure(a)
  (b_along, b_off) = wall.measure(b)
  proof spans(a_along, b_along, wall.from, wall.to, step)
  proof spans(a_off, b_off, -half_thickness, half_thickness, step)
  (run, rise, parts) = (b_along - a_along, b_off - a_off, step.gone + step.to_go)
  along = a_along * step.to_go + b_along * step.gone
  off = a_off * step.to_go + b_off * step.gone
  from_side = (wall.from - a_along) * rise + a_off * run
  to_side = (wall.to - a_along) * rise + a_off * run
  reach = half_thickness * run.abs()

  // The first end's side can be measured from the point on the brick, just as well as from a.
  prove parts * from_side == (wall.from * parts - along) * rise + off * run

  // The same goes for the other end.
  prove parts * to_side == (wall.to * parts - along) * rise + off * run
  proof scaled(wall.from * parts - along, 0, wall.to * parts - along, rise)
  proof scaled(-half_thickness * parts, off, half_thickness * parts, run)
  prove parts * from_side <= parts * reach or parts * to_side <= parts * reach
  prove parts * from_side >= -parts * reach or parts * to_side >= -parts * reach
}

proof fn spans(start: Int, end: Int, low: Int, high: Int, step: Step) {
  require is_within(start, end, low, high, step)
  claim max(start, end) >= low and min(start, end) <= high
}

proof fn scaled(low: Int, middle: Int, high: Int, factor: Int) {
  require low <= middle <= high
  claim if factor >= 0 { low * factor <= middle * factor <= high * factor }
  claim if factor <= 0 { high * factor <= middle * factor <= low * factor }
}
