import ./floor_plan { Coordinate, Wall, meets_wall }

// For rounds that were worked out on paper, which need only the gadgets and the brick.
pub fn built_by_hand() -> House {
  area = Area { left: 0, top: 0, right: 840, bottom: 480 }
  gadgets: [(Device, Coordinate, Coordinate); 9] = [
    (:car, 770, 180), (:console, 430, 60), (:phone, 740, 430),
    (:doorbell, 580, 200), (:vacuum, 560, 460), (:tv, 70, 370),
    (:speaker, 80, 50), (:printer, 410, 420), (:toaster, 170, 230),
  ]
  furnished = gadgets.map(((device, x, y)) => Room {
    area,
    device,
    gadget_spot: Point { x, y },
    furniture_spot: area.center(),
  })

  assemble(7, furnished, [
    Wall { runs: :across, at: 280, from: 0, to: 140, material: :brick },
    Wall { runs: :across, at: 240, from: 300, to: 480, material: :brick },
    Wall { runs: :across, at: 260, from: 640, to: 840, material: :brick },
  ])
}

fn contains(area: Area, point: Point) -> Bool {
  area.left <= point.x <= area.right and area.top <= point.y <= area.bottom
}

fn borders(area: Area, wall: Wall) -> Bool {
  contains(area, wall.point(wall.from)) and contains(area, wall.point(wall.to))
}

test "a number always gives the same house, and the next gives another" {
  expect generate(42) == generate(42)
  expect generate(42).rooms != generate(43).rooms
}

// The rooms fill the house, and each holds its own gadget and no other.
fn expect_rooms_to_fit(house: House) {
  expect house.rooms.sum(room => room.area.width() * room.area.height()) == 840 * 480
  expect Set.of(house.rooms.map(room => room.device.room)).size == 9
  for room in house.rooms {
    expect house.floor.spots.filter(spot => contains(room.area, spot)) == [room.gadget_spot]
  }

  // Each inner wall is on the edge of two rooms, and the outer wall is on the edge of one.
  edges = house.rooms.sum(room => 2 * (room.area.width() + room.area.height()))
  expect edges == 2 * house.floor.walls.sum(wall => wall.length()) + 2 * (840 + 480)
}

fn expect_a_way_to_every_room(house: House) {
  doors = house.floor.walls.filter(wall => wall.material == :doorway)
  var reached = [house.rooms[0].area].map(area => area)
  for _ in 0..8 {
    open_doors = doors.filter(door => reached.any(area => borders(area, door)))
    reached =
      house.rooms.map(room => room.area).filter(area => open_doors.any(door => borders(area, door)))
  }

  expect reached.size == 9
}

fn expect_fair_blind_spots(house: House) {
  var blind_spots = [0, 0, 0]
  for listener in 0..9 {
    for talker in 0..9 {
      if not house.floor.hears(listener, talker) { blind_spots[listener / 3] += 1 }
    }
  }

  expect blind_spots.all(count => count is 5 | 6)
  expect not house.floor.hears(house.find(:tv), house.find(:toaster))
}

// A green line is two units wide.
fn expect_lines_to_clear_brick(floor: FloorPlan) {
  for wall in floor.walls.filter(wall => wall.material == :brick) {
    for listener, a in floor.spots {
      for talker, b in floor.spots {
        expect not (floor.hears(listener, talker) and meets_wall(wall, a, b, margin: 1))
      }
    }
  }
}

// This is what shows that `generate` always returns.
test "every number gives a house that's whole, can be walked through, is fair and reads clearly" {
  set_time_limit(5m)
  for number in 1..=highest_number {
    house = generate(number)
    expect_rooms_to_fit(house)
    expect_a_way_to_every_room(house)
    expect_fair_blind_spots(house)
    expect_lines_to_clear_brick(house.floor)
  }
}
