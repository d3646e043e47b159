// How players and gadgets are numbered. Each seat owns three gadgets that are next to each other.

pub const seat_count = 3
pub const gadgets_each = 3
pub const gadget_count = seat_count * gadgets_each

pub type Seat = Int where 0 <= it < seat_count
pub type Gadget = Int where 0 <= it < gadget_count

// A gadget's position among its owner's three.
pub type Place = Int where 0 <= it < gadgets_each

pub fn owner(gadget: Gadget) -> Seat { gadget / gadgets_each }

pub fn place_of(gadget: Gadget) -> Place { gadget % gadgets_each }

pub fn gadget_at(seat: Seat, place: Place) -> Gadget {
  claim owner(result) == seat and place_of(result) == place

  seat * gadgets_each + place
}

pub const all_seats: List<Seat> = List.filled_by(seat_count, seat => seat)
pub const all_gadgets: List<Gadget> = List.filled_by(gadget_count, gadget => gadget)
