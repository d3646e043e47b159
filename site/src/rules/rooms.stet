// Divides a house into rooms, and puts walls and doors between them.
import random { Rng }
import ./floor_plan { Coordinate, Direction, Point, Wall }

pub const house_width = 840
pub const house_height = 480

const grid = 20

// A shorter wall has no room for a door, and would be too small to notice as brick.
const shortest_feature = 60

pub data Area { left: Coordinate, top: Coordinate, right: Coordinate, bottom: Coordinate }

pub fn Area.width(self) -> Int { @right - @left }

pub fn Area.height(self) -> Int { @bottom - @top }

pub fn Area.center(self) -> Point { Point { x: (@left + @right) / 2, y: (@top + @bottom) / 2 } }

// Cuts across the longer side, and gives the first part about this share of the whole.
pub fn Area.cut(self, percent: Int, step: Int = 1) -> (Area, Area) {
  distance = (max(@width(), @height()) * percent / 100 + step / 2) / step * step
  if @width() >= @height() {
    (Area { ..self, right: @left + distance }, Area { ..self, left: @left + distance })
  } else {
    (Area { ..self, bottom: @top + distance }, Area { ..self, top: @top + distance })
  }
}

// A room needs space for a gadget at one end, and for furniture at the other.
fn Area.is_roomy(self) -> Bool {
  min(@width(), @height()) >= 140 and max(@width(), @height()) >= 200
}

// Returns rooms that fill the house, with the largest first.
pub fn lay_out(edit rng: Rng, count: Int) -> List<Area> {
  whole = Area { left: 0, top: 0, right: house_width, bottom: house_height }
  loop {
    areas = divide(edit rng, whole, count)
    if areas.all(area => area.is_roomy()) {
      return areas.sorted_by(area => -area.width() * area.height())
    }
  }
}

fn divide(edit rng: Rng, area: Area, count: Int) -> List<Area> {
  if count == 1 { return [area] }
  fewest = max(1, count / 3)
  first_count = rng.between(fewest, count - fewest)
  (first, second) = area.cut(100 * first_count / count + rng.between(-8, 8), step: grid)
  divide(edit rng, first, first_count) + divide(edit rng, second, count - first_count)
}

// Returns the wall that two rooms share, if `second` is just to the right of `first` or below it.
fn shared_wall(first: Area, second: Area) -> Wall? {
  (runs, at, from, to) = if first.right == second.left {
    (Direction.down, first.right, max(first.top, second.top), min(first.bottom, second.bottom))
  } else if first.bottom == second.top {
    (Direction.across, first.bottom, max(first.left, second.left), min(first.right, second.right))
  } else {
    return none
  }

  if from < to { Wall { runs, at, from, to } } else { none }
}

// Makes just enough doorways to join the rooms, and builds a few of the other walls in brick.
pub fn build_walls(edit rng: Rng, areas: [Area]) -> List<Wall> {
  var borders = List<(Int, Int, Wall)>()
  for first, first_area in areas {
    for second, second_area in areas {
      if shared_wall(first_area, second_area) is some(wall) { borders.push((first, second, wall)) }
    }
  }

  rng.shuffle(edit borders)

  // Rooms have the same group once there's a way to walk between them.
  var groups = List.filled_by(areas.size, room => room)
  var bricks_left = rng.between(2, 4)
  var walls = List<Wall>()
  for (first, second, wall) in borders {
    (kept, joined) = (groups[first], groups[second])
    if wall.length() < shortest_feature {
      walls.push(wall)
    } else if kept != joined {
      groups = groups.map(group => if group == joined { kept } else { group })
      walls.push(Wall { ..wall, material: :doorway })
    } else {
      walls.push(Wall { ..wall, material: if bricks_left > 0 { :brick } else { :plaster } })
      bricks_left -= 1
    }
  }

  walls
}
