// A plan that's being made. A person can choose a die and then a gadget, or the other way round.
import ./deal { Die, Plan }
import ./seats { Place, gadgets_each }

pub type Choice = nothing | die(Die) | gadget(Place)

pub type Hand {
  // The die that's on each gadget.
  pub readonly placed: [Die?; gadgets_each] = [none; gadgets_each],
  pub readonly chosen: Choice = :nothing,
}
  // No die is ever on two gadgets.
  claim every a, one in @placed {
    every b, other in @placed { a == b or one is none or one != other }
  }

pub fn Hand.new() -> Hand { Hand {} }

pub fn Hand.place_of(self, die: Die) -> Place? { @placed.find(some(die)) }

// The die is now on that gadget. If it came from another, the two have swapped dice.
spec fn Hand.follows_putting(self, earlier: Hand, die: Die, place: Place) -> Bool {
  @chosen == :nothing and @placed[place] == die and every other, before in earlier.placed {
    other == place or @placed[other] == if before == die { earlier.placed[place] } else { before }
  }
}

pub fn Hand.put(edit self, die: Die, place: Place) {
  claim @follows_putting(old self, die, place)

  if @place_of(die) is some(from) { @placed[from] = @placed[place] }
  @placed[place] = die
  @chosen = :nothing
}

pub fn Hand.tap_die(edit self, die: Die) {
  claim match old @chosen {
    :gadget(place) => @follows_putting(old self, die, place)
    else => @placed == old @placed
  }

  if @chosen is :gadget(place) { return @put(die, place) }
  @chosen = if @chosen == :die(die) { :nothing } else { :die(die) }
}

// With no die chosen, this takes back the gadget's die, and leaves it waiting for another.
pub fn Hand.tap_gadget(edit self, place: Place) {
  claim match old @chosen {
    :die(die) => @follows_putting(old self, die, place)
    else => every other, before in old @placed {
      @placed[other] == if other == place { none } else { before }
    }
  }

  if @chosen is :die(die) { return @put(die, place) }
  @placed[place] = none
  @chosen = if @chosen == :gadget(place) { :nothing } else { :gadget(place) }
}

pub fn Hand.let_go(edit self) {
  claim @placed == old @placed and @chosen == :nothing

  @chosen = :nothing
}

pub fn Hand.plan(self) -> Plan? {
  claim (result is none) == @placed.any(die => die is none)
  claim if result is some(plan) {
    every place, die in plan.dice { @placed[place] == die }
  }

  Plan { dice: [try @placed[0], try @placed[1], try @placed[2]] }
}
