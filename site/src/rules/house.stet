// Generates a house from its number, with one gadget in each room.
import random { Rng }
import ./devices { Device, RoomKind }
import ./floor_plan { FloorPlan, Point }
import ./rooms { Area }
import ./seats { Gadget, gadget_count }

pub const highest_number = 9999

pub type HouseNumber = Int where 1 <= it <= highest_number, "Choose a number from 1 to 9999."

pub data Room { area: Area, device: Device, gadget_spot: Point, furniture_spot: Point }

// The rooms are in the order of their gadgets, so the first three belong to the first seat.
pub type House { pub readonly rooms: List<Room>, pub readonly floor: FloorPlan }
  claim @rooms.size == gadget_count
  // The signal is traced from the very spots where the gadgets are drawn.
  claim every gadget, room in @rooms { @floor.spots[gadget] == room.gadget_spot }

pub fn House.device(self, gadget: Gadget) -> Device { @rooms[gadget].device }

// Every house has a TV and a toaster.
pub fn House.find(self, device: Device) -> Gadget {
  @rooms.find_where(room => room.device == device) else panic("the house has no such device")
}

pub fn generate(number: HouseNumber) -> House {
  var rng = random.stream(number, 0)
  loop {
    // A layout may have no fair way to furnish it, so each one gets only so many tries.
    areas = rooms.lay_out(edit rng, gadget_count)
    for _ in 0..100 {
      house = furnish(edit rng, areas)
      if house.is_fair() { return house }
    }
  }
}

fn furnish(edit rng: Rng, areas: [Area]) -> House {
  var furnished =
    List.filled_by(gadget_count, i => furnish_room(edit rng, areas[i], RoomKind.all[i]))
  rng.shuffle(edit furnished)
  walls = rooms.build_walls(edit rng, areas)
  House { floor: FloorPlan(walls, furnished.map(room => room.gadget_spot)), rooms: furnished }
}

fn furnish_room(edit rng: Rng, area: Area, kind: RoomKind) -> Room {
  choices = Device.all.filter(device => device.room == kind)
  (first, second) = area.cut(50)
  (gadget_end, furniture_end) = if rng.chance(0.5) { (first, second) } else { (second, first) }
  Room {
    area,
    device: choices[rng.below(choices.size)],
    gadget_spot: somewhere_in(edit rng, gadget_end),
    furniture_spot: furniture_end.center(),
  }
}

// The margin keeps a gadget's picture and its label off the walls.
fn somewhere_in(edit rng: Rng, area: Area) -> Point {
  margin = 50
  Point {
    x: rng.between(area.left + margin, area.right - margin),
    y: rng.between(area.top + margin, area.bottom - margin),
  }
}

// A fair house has enough blind spots to matter, and shares them out evenly. As a tradition, one of
// them is between the TV and a rival's toaster.
fn House.is_fair(self) -> Bool {
  by_gadget = List.filled_by(gadget_count, gadget => @floor.hidden_from(gadget).size)
  by_seat = by_gadget.chunks(seats.gadgets_each).map(three => three.sum())
  (tv, toaster) = (@find(:tv), @find(:toaster))
  by_gadget.all(count => count <= 4)
    and by_seat.all(count => 5 <= count <= 6)
    and seats.owner(tv) != seats.owner(toaster)
    and not @floor.hears(toaster, tv)
}
