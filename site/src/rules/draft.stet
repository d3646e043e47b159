// A person's turn before it's locked in: their own dice, and their guesses at their rivals'.
import ./deal { Die, Plan }
import ./hand { Hand }
import ./seats { Gadget, Place, Seat, seat_count }

// Each seat has a hand, so a die can only ever be on one of its owner's gadgets. The rivals' hands
// are the guesses.
pub type Draft { pub readonly seat: Seat, pub readonly hands: [Hand; seat_count] }

pub fn Draft.new(seat: Seat) -> Draft {
  claim result.seat == seat and every gadget: Gadget { result.die_on(gadget) is none }

  Draft { seat, hands: [Hand(), Hand(), Hand()] }
}

pub fn Draft.die_on(self, gadget: Gadget) -> Die? {
  @hands[seats.owner(gadget)].placed[seats.place_of(gadget)]
}

// The person's own plan, once all three of their dice are placed.
pub fn Draft.plan(self) -> Plan? { @hands[@seat].plan() }

pub fn Draft.has_guesses(self) -> Bool {
  claim result == any rival: Seat {
    rival != @seat and any place: Place { @hands[rival].placed[place] is not none }
  }

  seats.all_gadgets.any(gadget => seats.owner(gadget) != @seat and @die_on(gadget) is not none)
}

spec fn Draft.moves_only_dice_of(self, earlier: Draft, owner: Seat) -> Bool {
  @seat == earlier.seat and every other: Seat {
    other == owner or @hands[other].placed == earlier.hands[other].placed
  }
}

// Only one die is in hand at a time, so this lets go of whatever else was chosen.
pub fn Draft.tap_die(edit self, owner: Seat, die: Die) {
  claim @moves_only_dice_of(old self, owner)
  claim every other: Seat { other == owner or @hands[other].chosen == :nothing }

  for other in 0..seat_count {
    if other == owner { @hands[other].tap_die(die) } else { @hands[other].let_go() }
  }
}

// A tap is also how a finger looks at a gadget, so it leaves what's chosen in the other hands.
pub fn Draft.tap_gadget(edit self, gadget: Gadget) {
  claim @seat == old @seat
  claim every other: Seat {
    other == seats.owner(gadget) or @hands[other] == old @hands[other]
  }

  // Someone else's die won't go on this gadget, and doesn't knock off the one that's there.
  claim every other: Seat {
    if other != seats.owner(gadget) and old @hands[other].chosen is :die(_) {
      identical(self, old self)
    }
  }

  owner = seats.owner(gadget)
  if seats.all_seats.any(other => other != owner and @hands[other].chosen is :die(_)) { return }
  @hands[owner].tap_gadget(seats.place_of(gadget))
}

// Puts down one of the person's own dice, which they've dragged here.
pub fn Draft.put(edit self, die: Die, place: Place) {
  claim @moves_only_dice_of(old self, @seat)

  @hands[@seat].put(die, place)
}

pub fn Draft.let_go(edit self) {
  claim @seat == old @seat
  claim every seat, hand in @hands {
    hand.placed == old @hands[seat].placed and hand.chosen == :nothing
  }

  for edit hand in @hands { hand.let_go() }
}

pub fn Draft.clear_guesses(edit self) {
  claim @seat == old @seat and @hands[@seat] == old @hands[@seat]
  claim every gadget: Gadget { seats.owner(gadget) == @seat or @die_on(gadget) is none }

  for rival in 0..seat_count {
    if rival != @seat { @hands[rival] = Hand() }
  }
}
