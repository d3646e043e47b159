// What the page calls the players and their gadgets.
import ./game { Setup }
import ./house { House }
import ./seats { Gadget, Seat }

pub const characters: List<Text> = ["Robin", "Nan", "Theo"]

pub fn people(setup: Setup) -> Int { setup.players.count(player => player == :person) }

// Someone who's playing alone is "you". When people share the device, they go by their names.
pub fn is_you(setup: Setup, seat: Seat) -> Bool {
  setup.players[seat] == :person and people(setup) == 1
}

pub fn player(setup: Setup, seat: Seat) -> Text {
  if is_you(setup, seat) { "You" } else { characters[seat] }
}

pub fn whose(setup: Setup, seat: Seat) -> Text {
  if is_you(setup, seat) { "your" } else { "{characters[seat]}’s" }
}

// Gives "Nan’s toaster".
pub fn owned(setup: Setup, house: House, gadget: Gadget) -> Text {
  "{whose(setup, seats.owner(gadget))} {house.device(gadget).noun}"
}

// Gives "the toaster".
pub fn the(house: House, gadget: Gadget) -> Text { "the {house.device(gadget).noun}" }

pub fn capitalized(text: Str) -> Text {
  first = text.first_bytes(1)
  "{first.upper_ascii()}{text.strip_prefix(first) else ""}"
}

// Gives "1.8" for 18.
pub fn decimal(tenths: Int) -> Text { "{tenths / 10}.{tenths % 10}" }

// Gives "a, b and c".
pub fn listed(items: [Text], conjunction: Str = "and") -> Text {
  last = items.last() else return ""
  if items.size == 1 { last } else { "{items[..items.size - 1].join(", ")} {conjunction} {last}" }
}

// Gives "can’t hear the TV or the car".
pub fn hearing(house: House, gadget: Gadget) -> Text {
  hidden = house.floor.hidden_from(gadget).map(other => the(house, other))
  if hidden.is_empty() {
    "hears everyone"
  } else {
    "can’t hear {listed(hidden, conjunction: "or")}"
  }
}

pub fn verdict(setup: Setup, winners: [Seat]) -> Text {
  [only] = winners else {
    names = winners.map(seat => if is_you(setup, seat) { "you" } else { player(setup, seat) })
    return "{capitalized(listed(names))} share the win!"
  }

  if is_you(setup, only) { "You win!" } else { "{player(setup, only)} wins!" }
}

const example = Setup { number: 1, players: [:computer(:dozy), :person, :computer(:dozy)] }

expect verdict(example, [1]) == "You win!" and verdict(example, [2]) == "Theo wins!"
expect verdict(example, [0, 1]) == "Robin and you share the win!"
expect listed(["a"]) == "a" and listed(["a", "b", "c"], conjunction: "or") == "a, b or c"
expect [0, 7, 40, 123].map(decimal) == ["0.0", "0.7", "4.0", "12.3"]
expect capitalized("the TV") == "The TV" and capitalized("") == ""
