type Tap = die(Die) | gadget(Place)

fn after(taps: [Tap]) -> Hand {
  var hand = Hand()
  for tap in taps {
    match tap {
      :die(die) => hand.tap_die(die)
      :gadget(place) => hand.tap_gadget(place)
    }
  }

  hand
}

test "a die and a gadget can be chosen in either order" {
  hand = after([:die(3), :gadget(0), :gadget(2), :die(1)])
  expect hand.placed == [3, none, 1] and hand.chosen == :nothing and hand.plan() is none
}

test "choosing something twice lets go of it" {
  expect after([:die(2), :die(2)]) == Hand()
  expect after([:gadget(1), :gadget(1)]) == Hand()
}

test "a die that's moved to another gadget swaps with the one there" {
  hand = after([:die(0), :gadget(0), :die(1), :gadget(1), :die(0), :gadget(1)])
  expect hand.placed == [1, 0, none]
}

test "the spare die replaces the one on a gadget" {
  full: List<Tap> = [:die(0), :gadget(0), :die(1), :gadget(1), :die(2), :gadget(2)]
  expect after(full + [:die(3), :gadget(1)]).plan() == Plan { dice: [0, 3, 2] }
  expect after(full + [:gadget(1), :die(3)]).plan() == Plan { dice: [0, 3, 2] }
  expect after(full + [:gadget(1)]).plan() is none
}
