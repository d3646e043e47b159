import ./seats { gadget_count }

// A draft with these dice, by their positions in their owners' rolls, on the nine gadgets.
pub fn drafted(seat: Seat, dice: [Die?]) -> Draft {
  var draft = Draft(seat)
  for gadget, placed in dice {
    die = placed else continue
    draft.tap_die(seats.owner(gadget), die)
    draft.tap_gadget(gadget)
  }

  draft
}

fn dice_on(draft: Draft) -> List<Die?> { List.filled_by(gadget_count, at => draft.die_on(at)) }

test "guesses are swapped, replaced and taken back as your own dice are" {
  var draft = drafted(0, [0, 3, 1, 2, 0])
  draft.tap_die(1, 2)
  draft.tap_gadget(4)
  expect dice_on(draft)[..6] == [0, 3, 1, 0, 2, none]
  draft.tap_gadget(3)
  expect dice_on(draft)[..6] == [0, 3, 1, none, 2, none]
  draft.tap_die(1, 3)
  expect dice_on(draft)[..6] == [0, 3, 1, 3, 2, none]
}

test "a die won't go on anyone else's gadget, whichever is chosen first" {
  start = drafted(0, [0, 3, 1, 2])
  for gadget in 0..6 {
    var draft = copy start
    draft.tap_die(2, 1)
    draft.tap_gadget(gadget)
    expect dice_on(draft) == dice_on(start) and draft.hands[2].chosen == :die(1)
  }

  var draft = copy start
  draft.tap_gadget(5)
  draft.tap_die(2, 1)
  expect dice_on(draft) == dice_on(start) and draft.hands[1].chosen == :nothing
}

test "clearing the guesses leaves your own dice, wherever you sit" {
  var draft = drafted(1, [0, 1, 2, 3, 2, 1, none, 0])
  expect draft.has_guesses()
  draft.clear_guesses()
  expect dice_on(draft) == [none, none, none, 3, 2, 1, none, none, none]
  expect not draft.has_guesses() and draft.plan() == Plan { dice: [3, 2, 1] }
}

type Tap = own_die(Die) | any_gadget(Gadget)

test "looking at rivals' gadgets makes no difference to someone who doesn't guess" (
  seat: Seat,
  taps: List<Tap>,
) {
  var draft = Draft(seat), alone = Hand()
  for tap in taps {
    match tap {
      :own_die(die) => {
        draft.tap_die(seat, die)
        alone.tap_die(die)
      }
      :any_gadget(gadget) => {
        draft.tap_gadget(gadget)
        if gadget / 3 == seat { alone.tap_gadget(gadget % 3) }
      }
    }

    expect draft.hands[seat] == alone and not draft.has_guesses()
  }
}
