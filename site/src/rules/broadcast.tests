import ./air { Sender, acted_out }
import ./deal { Plan, Round }
import ./devices { Device }
import ./game { lowest_dice }
import ./house { HouseNumber, built_by_hand }

// A breakfast with chosen waits. Its first test shows how it goes.
pub fn example() -> Broadcast {
  dealt = Deal {
    ..Deal(built_by_hand(), :breakfast),
    rolls: [[7, 1, 9, 9], [12, 7, 2, 2], [11, 12, 3, 3]],
  }

  in_order = Plan { dice: [0, 1, 2] }
  Broadcast(dealt, [in_order, in_order, in_order])
}

fn lane(aired: Broadcast, gadget: Gadget) -> Text {
  var marks = ""
  for slot in 0..aired.duration() {
    marks.add(match aired.activity(gadget, slot) {
      :counting(_) => "."
      :holding(_) => "-"
      :talking => "#"
      :clashing => "X"
      :delivered | :lost => ""
    })
  }

  marks
}

test "each gadget counts, holds and talks as it does on paper" {
  aired = example()
  expect seats.all_gadgets.map(gadget => lane(aired, gadget)) == [
    ".---.---.....X",           // The car can't hear the phone, the vacuum or the printer.
    ".###",                     // The console can't hear the printer.
    ".---.---.....--..XX",      // The phone can't hear the car or the speaker.
    ".---..--.....--..---..#",  // The doorbell can't hear the TV.
    ".---.---.....X#",          // The vacuum can't hear the car or the speaker.
    ".---.#XX",                 // The TV can't hear the doorbell, the speaker or the toaster.
    ".---..--.....-...X",       // The speaker can't hear the phone, the vacuum or the TV.
    ".....---.....--..XX#",     // The printer can't hear the car or the console.
    ".---..XX",                 // The toaster can't hear the TV.
  ]
  expect seats.all_seats.map(seat => aired.score(seat)) == [3, 1, 0]
}

test "a count stands still while it's held" {
  aired = example()
  expect [0, 1, 3, 4].map(slot => aired.activity(5, slot))
    == [:counting(2), :holding(1), :holding(1), :counting(1)]
}

test "a message scores only once it's over" {
  expect example().score_before(0, 3) == 0 and example().score_before(0, 4) == 3
}

test "a crash tells those who cut in from those who were cut off" {
  expect example().crashes() == [
    Crash { slot: 6, starters: [8], interrupted: [5] },
    Crash { slot: 13, starters: [0, 4], interrupted: [] },
    Crash { slot: 17, starters: [2, 6, 7], interrupted: [] },
  ]
}

test "every point is scored or lost in just one crash" (
  number: HouseNumber,
  round: Round,
  plans: Plans,
) {
  aired = Broadcast(Deal(house.generate(number), round), plans)
  scored = seats.all_seats.sum(seat => aired.score(seat))
  expect scored + aired.crashes().sum(crash => aired.cost(crash))
    == 3 * round.lengths.sum(length => Int(length))
  for gadget, burst in aired.bursts {
    expect aired.activity(gadget, burst.start - 1) == :counting(1)
  }
}

fn ruined_on_movie_night(number: HouseNumber, senders: [Device]) -> List<Int> {
  aired = Broadcast(Deal(house.generate(number), :movie_night), [lowest_dice; 3])
  senders.map(device => aired.points_ruined_by(aired.dealt.house.find(device)))
}

test "cutting in ruins points, being cut off doesn't, and in a dead heat each ruins the other's" {
  expect ruined_on_movie_night(25, [:console, :doorbell, :toaster, :alarm_clock]) == [6, 0, 4, 2]
}

test "a message that was already lost isn't ruined again" {
  expect ruined_on_movie_night(48, [:tv, :baby_monitor]) == [6, 6]
}

test "each gadget ruins what it does when the round is acted out" (
  number: HouseNumber,
  round: Round,
  plans: Plans,
) {
  dealt = Deal(house.generate(number), round)
  senders = List.filled_by(9, i => {
    Sender { wait: dealt.rolls[i / 3][plans[i / 3].dice[i % 3]], length: dealt.messages[i].length }
  })

  var ruined = List.filled(9, 0), started = Set<Int>(), lost = Set<Int>()
  for talkers in acted_out(dealt.house.floor, senders) {
    spoiled = talkers.filter(talker => talkers.size > 1 and not lost.has(talker))
    for talker in talkers {
      for other in spoiled {
        if other != talker and not started.has(talker) { ruined[talker] += senders[other].length }
      }

      _ = started.add(talker)
    }

    for talker in spoiled { _ = lost.add(talker) }
  }

  aired = Broadcast(dealt, plans)
  expect seats.all_gadgets.map(gadget => aired.points_ruined_by(gadget)) == ruined
}
