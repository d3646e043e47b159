// Generates a house from its number, with one gadget in each room.
import random { Rng }
import ./devices { Device, RoomKind }
import ./floor_plan { FloorPlan, Point, Wall }
import ./rooms { Area }
import ./seats { Gadget, Seat, gadget_count }

pub const highest_number = 9999

pub type HouseNumber = Int where 1 <= it <= highest_number, "Choose a number from 1 to 9999."

pub data Room { area: Area, device: Device, gadget_spot: Point, furniture_spot: Point }

// The rooms are in the order of their gadgets, so the first three belong to the first seat.
pub type House {
  pub readonly number: HouseNumber,
  pub readonly rooms: List<Room>,
  pub readonly floor: FloorPlan,
}
  claim @rooms.size == gadget_count
  // The signal is traced from the very spots where the gadgets are drawn.
  claim every gadget, room in @rooms { @floor.spots[gadget] == room.gadget_spot }

pub fn House.device(self, gadget: Gadget) -> Device { @rooms[gadget].device }

// Every house has a TV and a toaster.
pub fn House.find(self, device: Device) -> Gadget {
  @rooms.find_where(room => room.device == device) else panic("the house has no such device")
}

// How many of the others a gadget can't hear.
spec fn unheard(floor: FloorPlan, listener: Gadget) -> Int {
  seats.all_gadgets.count(talker => talker != listener and not floor.hears(listener, talker))
}

// Every player's gadgets have five or six blind spots between them.
spec fn is_fair(floor: FloorPlan) -> Bool {
  every seat: Seat {
    5 <= unheard(floor, 3 * seat) + unheard(floor, 3 * seat + 1) + unheard(floor, 3 * seat + 2) <= 6
  }
}

// This tries houses until one is fair. A test tries every number, to see that it always finds one.
pub fn generate(number: HouseNumber) -> House {
  claim result.number == number
  claim is_fair(result.floor)

  var rng = random.stream(number, 0)
  loop {
    var house = furnish(edit rng, number)
    if not house.has_good_blind_spots() or house.floor.has_near_miss() { continue }

    // Such houses are rare, so it's worth trying several ways to share out the gadgets.
    for _ in 0..20 {
      var shuffled = copy house.rooms
      rng.shuffle(edit shuffled)
      house = assemble(number, shuffled, house.floor.walls)
      if house.is_shared_fairly() { return house }
    }
  }
}

fn furnish(edit rng: Rng, number: HouseNumber) -> House {
  areas = rooms.lay_out(edit rng, gadget_count)
  furnished = List.filled_by(gadget_count, i => furnish_room(edit rng, areas[i], RoomKind.all[i]))
  assemble(number, furnished, rooms.build_walls(edit rng, areas))
}

fn assemble(number: HouseNumber, furnished: [Room], walls: [Wall]) -> House {
  require furnished.size == gadget_count

  floor = FloorPlan(walls, furnished.map(room => room.gadget_spot))
  House { number, rooms: furnished, floor }
}

fn furnish_room(edit rng: Rng, area: Area, kind: RoomKind) -> Room {
  choices = Device.all.filter(device => device.room == kind)
  (first, second) = area.cut(50)
  (gadget_end, furniture_end) = if rng.chance(0.5) { (first, second) } else { (second, first) }
  Room {
    area,
    device: choices[rng.below(choices.size)],
    gadget_spot: somewhere_in(edit rng, gadget_end),
    furniture_spot: furniture_end.center(),
  }
}

// The margin keeps a gadget's picture and its label off the walls.
fn somewhere_in(edit rng: Rng, area: Area) -> Point {
  margin = 50
  Point {
    x: rng.between(area.left + margin, area.right - margin),
    y: rng.between(area.top + margin, area.bottom - margin),
  }
}

// How many of the others each gadget can't hear.
fn House.blind_spots(self) -> List<Int> {
  claim result.size == gadget_count
  claim every gadget, count in result { count == unheard(@floor, gadget) }

  List.filled_by(gadget_count, gadget => @floor.hidden_from(gadget).size)
}

// There are enough blind spots to matter, and no gadget is hopeless. By tradition, the toaster
// can't hear the TV.
fn House.has_good_blind_spots(self) -> Bool {
  counts = @blind_spots()
  15 <= counts.sum() <= 18
    and counts.all(count => count <= 4)
    and not @floor.hears(@find(:toaster), @find(:tv))
}

fn House.is_shared_fairly(self) -> Bool {
  claim if result { is_fair(@floor) }

  counts = @blind_spots()
  seats.all_seats.all(
    seat => 5 <= counts[3 * seat] + counts[3 * seat + 1] + counts[3 * seat + 2] <= 6
  ) and seats.owner(@find(:tv)) != seats.owner(@find(:toaster))
}
