// What everyone can see at the start of a round, which is the dice and the messages, and what comes
// of the plans that they make with them.
import json { Json }
import random { Rng }
import ./air { Burst, Length, Sender, Wait }
import ./devices
import ./house { House }
import ./seats { Gadget, Seat, gadget_count, gadgets_each, seat_count }

pub const dice_each = 4

// A die's position in its owner's roll.
pub type Die = Int where 0 <= it < dice_each

// Each player gets one message of each of a round's lengths, so all can score the same.
pub table Round | title: Str    | lengths: [Length; 3] {
  breakfast     | "Breakfast"   | [1, 2, 3]
  lunch         | "Lunch"       | [1, 2, 4]
  teatime       | "Teatime"     | [2, 3, 4]
  dinner        | "Dinner"      | [2, 3, 5]
  movie_night   | "Movie night" | [2, 4, 6]
}

pub data Message { length: Length, topic: Text }

pub data Deal { house: House, rolls: [[Wait; dice_each]; seat_count], messages: List<Message> }
  where messages.size == gadget_count

// The die that goes on each of a player's gadgets. No die is used twice, and one is left over.
pub data Plan { dice: [Die; gadgets_each] }
  where dice[0] != dice[1] and dice[0] != dice[2] and dice[1] != dice[2]

pub Plan is Json

pub type Plans = [Plan; seat_count]

pub const all_plans: List<Plan> = list_plans()

// The computers and the what-if leave no plan out.
pub proof fn is_listed(plan: Plan) { claim all_plans.has(plan) }

fn list_plans() -> List<Plan> {
  var plans = List<Plan>()
  for a in 0..dice_each {
    for b in 0..dice_each {
      for c in 0..dice_each {
        if a != b and a != c and b != c { plans.push(Plan { dice: [a, b, c] }) }
      }
    }
  }

  plans
}

spec fn has_lengths(messages: [Message], seat: Seat, round: Round) -> Bool {
  require messages.size >= 3 * seat + 3

  every length in round.lengths {
    messages[3 * seat].length == length
      or messages[3 * seat + 1].length == length
      or messages[3 * seat + 2].length == length
  }
}

// The house's number settles the dice too, so friends can compare scores on the same day.
pub fn Deal.new(home: House, round: Round) -> Deal {
  claim result.house == home

  // Every player has one message of each of the round's lengths.
  claim every seat: Seat { has_lengths(result.messages, seat, round) }

  var rng = random.stream(home.number, 1 + Int(round))
  rolls = [roll(edit rng), roll(edit rng), roll(edit rng)]
  Deal { rolls, messages: write_messages(edit rng, home, round), house: home }
}

fn roll(edit rng: Rng) -> [Wait; dice_each] {
  var faces: [Wait; dice_each] = [1; dice_each]
  for edit face in faces { face = rng.between(1, air.die_sides) }
  faces.sort()
  faces
}

fn write_messages(edit rng: Rng, home: House, round: Round) -> List<Message> {
  claim result.size == gadget_count and every seat: Seat { has_lengths(result, seat, round) }

  var messages = List<Message>()
  for seat in 0..seat_count {
    invariant messages.size == 3 * seat
      and every done in 0..seat { has_lengths(messages, done, round) }

    var ranks = [0, 1, 2]
    rng.shuffle(edit ranks)

    // On movie night, the TV's message has to be the movie.
    tv = home.find(:tv)
    if round == :movie_night and seats.owner(tv) == seat {
      ranks.swap(seats.place_of(tv), ranks.find(2) else panic("a rank was lost"))
    }

    prove ranks.has(0) and ranks.has(1) and ranks.has(2)
    spec before = messages
    for place, rank in ranks {
      invariant messages.size == 3 * seat + place and messages[..3 * seat] == before
      invariant every done in 0..place {
        messages[3 * seat + done].length == round.lengths[ranks[done]]
      }

      topics = devices.topics(home.device(seats.gadget_at(seat, place)))
      messages.push(Message { length: round.lengths[rank], topic: topics[rank] })
    }
  }

  messages
}

// The other seats that rolled the same number as this die, and so might tie with it.
pub fn Deal.also_rolled(self, seat: Seat, die: Die) -> List<Seat> {
  seats.all_seats.filter(other => other != seat and @rolls[other].has(@rolls[seat][die]))
}

// The number on the die that a gadget's owner gave it.
pub spec fn Deal.face(self, plans: Plans, gadget: Gadget) -> Int {
  @rolls[gadget / 3][plans[gadget / 3].dice[gadget % 3]]
}

pub fn Deal.wait(self, plans: Plans, gadget: Gadget) -> Wait {
  claim result == @face(plans, gadget)

  seat = seats.owner(gadget)
  @rolls[seat][plans[seat].dice[seats.place_of(gadget)]]
}

// Whether these bursts are what the rules make of these plans. Each gadget sends its own message,
// straight after the quiet slot in which its die runs out.
pub spec fn Deal.plays_out_as(self, plans: Plans, bursts: [Burst]) -> Bool {
  bursts.size == gadget_count and every gadget, burst in bursts {
    spec held = air.busy_slots(@house.floor, bursts, gadget, burst.start)
    burst.length == @messages[gadget].length
      and burst.start == @face(plans, gadget) + held
      and not air.hears_talk(@house.floor, bursts, gadget, burst.start - 1)
  }
}

pub fn Deal.play(self, plans: Plans) -> List<Burst> {
  claim terminates
  claim never panics
  claim @plays_out_as(plans, result)
  claim every burst in result { burst.end() <= air.longest_round }

  // Nobody starts in the middle of talk that they can hear.
  claim every late in 0..gadget_count {
    every early in 0..gadget_count {
      not (@house.floor.hears(late, early)
        and result[early].start < result[late].start < result[early].end())
    }
  }

  // The lowest die is never held up, and a gadget that hears nobody isn't either.
  claim every gadget, burst in result {
    spec is_lowest = every other in 0..gadget_count { @face(plans, other) >= @face(plans, gadget) }
    spec is_cut_off = every other in 0..gadget_count {
      other == gadget or not @house.floor.hears(gadget, other)
    }

    if is_lowest or is_cut_off { burst.start == @face(plans, gadget) }
  }

  senders = List.filled_by(gadget_count, gadget => {
    Sender { wait: @wait(plans, gadget), length: @messages[gadget].length }
  })

  air.schedule(@house.floor, senders)
}

// The rules leave nothing open, so `plays_out_as` says all that there is to say about a round.
pub proof fn plays_out_one_way(dealt: Deal, plans: Plans, one: [Burst], other: [Burst]) {
  require dealt.plays_out_as(plans, one) and dealt.plays_out_as(plans, other)
  claim one == other

  agree_until(dealt, plans, one, other, one.sum(burst => burst.start))
}

// If two tellings of a round agree on who has started before a slot, they agree on who starts in
// it.
proof fn agree_until(dealt: Deal, plans: Plans, one: [Burst], other: [Burst], limit: Int) {
  require dealt.plays_out_as(plans, one) and dealt.plays_out_as(plans, other)
  claim every gadget in 0..gadget_count {
    one[gadget] == other[gadget] or min(one[gadget].start, other[gadget].start) > limit
  }

  if limit <= 0 { return }
  agree_until(dealt, plans, one, other, limit - 1)
  prove every gadget in 0..gadget_count {
    one[gadget] == other[gadget] or min(one[gadget].start, other[gadget].start) > limit
  } by {
    air.past_is_kept(dealt.house.floor, one, other, gadget, limit)
    air.count_runs_down(dealt.house.floor, one, gadget, limit, one[gadget].start - 1)
    air.count_runs_down(dealt.house.floor, other, gadget, limit, other[gadget].start - 1)
  }
}

pub fn score(bursts: [Burst], seat: Seat) -> Int {
  require bursts.size == gadget_count
  claim result
    == air.points(bursts, 3 * seat)
      + air.points(bursts, 3 * seat + 1)
      + air.points(bursts, 3 * seat + 2)

  var total = 0
  for place in 0..gadgets_each { total += air.points(bursts, seats.gadget_at(seat, place)) }
  total
}
