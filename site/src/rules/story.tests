import random
import ./air { Wait }
import ./broadcast { example }
import ./deal { Deal, Plan, Plans, Round, all_plans }
import ./house { HouseNumber }

const solo = Setup { number: 7, players: [:person, :computer(:dozy), :computer(:sharp)] }

test "the story says how the toaster ruined the movie" {
  told = entries(solo, example())
  expect told.map(entry => (entry.known_at, entry.title, entry.points)) == [
    (4, "The console sent the day-one patch", 3),
    (6, "The toaster ruined the movie", -5),
    (13, "The car ruined the dust census", -3),
    (17, "The phone and the speaker ruined the tax return", -6),
    (23, "The doorbell sent the ding-dong", 1),
  ]
  expect told[1].explanation
    == "Theo’s toaster couldn’t hear Nan’s TV through the brick, and cut in at slot 7."
  expect told[2].explanation == "Your car and Nan’s vacuum reached zero together, in slot 14."
  expect headline(example()) == "The toaster ruined the movie"
}

test "nobody is blamed for a message that was already lost" {
  // The TV and the speaker start together in slot 1. The doorbell holds for the speaker's one
  // slot, and then cuts in on the end of the movie, which it can't hear.
  rolls: [[Wait; 4]; 3] = [[12, 12, 12, 12], [2, 12, 1, 1], [1, 12, 12, 12]]
  in_order = Plan { dice: [0, 1, 2] }
  aired = Broadcast(Deal { ..example().dealt, rolls }, [in_order, in_order, in_order])
  expect entries(solo, aired)[..2].map(entry => (entry.title, entry.points))
    == [("The speaker ruined the movie", -4), ("The doorbell joined the pile-up", -1)]
}

test "whoever is said to be behind brick really is" (
  number: HouseNumber,
  round: Round,
  plans: Plans,
) {
  home = house.generate(number)
  aired = Broadcast(Deal(home, round), plans)
  for crash in aired.crashes() {
    expect not blame.culprits(aired, crash).is_empty()
    expect crash.starters.all(
      late => crash.interrupted.all(early => not home.floor.hears(late, early))
    )
  }
}

test "in a dead heat with a message that's just as long, it's the movie that's ruined" {
  plans = [Plan { dice: [1, 0, 2] }, Plan { dice: [1, 2, 0] }, Plan { dice: [1, 2, 3] }]
  aired = Broadcast(Deal(house.generate(2567), :movie_night), plans)
  expect aired.bursts[aired.dealt.house.find(:toaster)] == aired.bursts[aired.dealt.house.find(:tv)]
  expect headline(aired) == "The toaster ruined the movie"
}

test "a round's name speaks of the movie just when the movie was lost in it" {
  set_time_limit(2m)
  var rng = random.new(2), ruined = 0, own = 0, own_by_day = 0
  for number in 1..=300 {
    home = house.generate(number)
    tv = home.find(:tv)
    for round in Round.all {
      plans = [all_plans[rng.below(24)], all_plans[rng.below(24)], all_plans[rng.below(24)]]
      aired = Broadcast(Deal(home, round), plans)
      has_cut_in = aired.bursts.any(other => other.start < aired.bursts[tv].start < other.end())
      is_lost = aired.dealt.messages[tv].topic == "the movie" and aired.points(tv) == 0
      (is_ruined, is_own) = (is_lost and not has_cut_in, is_lost and has_cut_in)

      name = headline(aired)
      expect (number, name.contains("movie")) == (number, is_lost)
      expect (number, name.ends_with(" ruined the movie")) == (number, is_ruined)
      expect (number, name == "The TV ruined its own movie") == (number, is_own)

      // Just one crash has that title, and it shows the TV even if others started with it.
      told = entries(solo, aired).filter(entry => entry.title.contains("its own"))
      expect told.size == Int(is_own)
      expect told.all(entry => entry.slot == aired.bursts[tv].start and entry.gadget == tv)

      ruined += Int(is_ruined)
      own += Int(is_own)
      own_by_day += Int(is_own and round != :movie_night)
    }
  }

  expect ruined > 200 and own > 100 and own_by_day > 40
}

test "only the TV is dealt the movie, and no message is longer" (
  number: HouseNumber,
  round: Round,
) {
  dealt = Deal(house.generate(number), round)
  for gadget, message in dealt.messages {
    if not message.topic.contains("movie") { continue }
    expect message.topic == "the movie" and gadget == dealt.house.find(:tv)
    expect dealt.messages.all(other => other.length <= message.length)
  }
}
