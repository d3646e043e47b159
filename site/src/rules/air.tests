import ./floor_plan { Point, Wall }

// Gadgets 0 and 1 have a brick wall between them. The rest are past its end, and hear everyone.
fn one_hidden_pair() -> FloorPlan {
  wall = Wall { runs: :down, at: 50, from: 0, to: 20, material: :brick }
  hidden_pair = [Point { x: 40, y: 10 }, Point { x: 60, y: 10 }]
  FloorPlan([wall], hidden_pair + List.filled_by(7, i => Point { x: 47 + i, y: 90 }))
}

// Every gadget that isn't listed waits 12, which keeps it out of the way.
fn play(first: [(Wait, Length)]) -> List<Burst> {
  senders = first.map(((wait, length)) => Sender { wait, length })
  rest = List.filled(gadget_count - first.size, Sender { wait: 12, length: 1 })
  schedule(one_hidden_pair(), senders + rest)
}

test "the low number goes first, and a gadget that hears it pauses its count" {
  bursts = play([(2, 4), (12, 1), (3, 2)])
  expect bursts[0].start == 2 and bursts[2].start == 7
  expect points(bursts, 0) == 4 and points(bursts, 2) == 2
}

test "a hidden gadget cuts in, and one shared slot spoils both messages" {
  bursts = play([(2, 4), (5, 3)])
  expect bursts[0].start == 2 and bursts[1].start == 5
  expect points(bursts, 0) == 0 and points(bursts, 1) == 0
}

test "a message that starts just as another ends spoils nothing" {
  bursts = play([(2, 4), (6, 3)])
  expect bursts[0].end() == bursts[1].start
  expect points(bursts, 0) == 4 and points(bursts, 1) == 3
}

test "gadgets that reach zero together collide, even though they can hear each other" {
  bursts = play([(4, 2), (12, 1), (4, 5)])
  expect points(bursts, 0) == 0 and points(bursts, 2) == 0
}

test "the toaster holds back for the TV only if the line between them misses even a corner" {
  wall = Wall { runs: :down, at: 50, from: 0, to: 60, material: :brick }
  senders = [Sender { wait: 2, length: 4 }, Sender { wait: 3, length: 2 }]
    + List.filled(7, Sender { wait: 12, length: 1 })

  // From 90, the line just touches the corner at (58, 60).
  for (tv_y, toaster_start, scores) in [(90, 3, [0, 0]), (91, 7, [4, 2])] {
    pair = [Point { x: 28, y: tv_y }, Point { x: 88, y: 30 }]
    floor = FloorPlan([wall], pair + List.filled_by(7, i => Point { x: 200 + i, y: 200 }))
    bursts = schedule(floor, senders)
    expect bursts[..2] == [Burst { start: 2, length: 4 }, Burst { start: toaster_start, length: 2 }]
    expect [points(bursts, 0), points(bursts, 1)] == scores
  }
}

test "the longest round is over in 66 slots" {
  floor = FloorPlan([], List.filled_by(9, i => Point { x: i, y: 0 }))
  bursts = schedule(floor, List.filled_by(9, i => Sender { wait: 4 + i, length: 6 }))
  expect bursts.map(burst => burst.end()) == [10, 17, 24, 31, 38, 45, 52, 59, 66]
}

// Acts the round out with a counter for each gadget, and returns who's talking in each slot.
pub fn acted_out(floor: FloorPlan, senders: [Sender]) -> List<List<Int>> {
  var waits = senders.map(sender => Int(sender.wait))
  var unsent = senders.map(sender => Int(sender.length))
  var slots = List<List<Int>>()
  while unsent.sum() > 0 {
    talkers = List.filled_by(9, i => i).filter(i => waits[i] == 0 and unsent[i] > 0)
    for i in 0..9 {
      is_quiet =
        talkers.all(j => floor.walls.any(wall => wall.blocks(floor.spots[i], floor.spots[j])))
      if talkers.has(i) { unsent[i] -= 1 }
      if waits[i] > 0 and is_quiet { waits[i] -= 1 }
    }

    slots.push(talkers)
  }

  slots
}

test "any round in any house agrees with acting it out" (
  walls: List<Wall>,
  spots: [Point; 9],
  senders: [Sender; 9],
) {
  floor = FloorPlan(walls, spots)
  bursts = schedule(floor, senders)
  slots = acted_out(floor, senders)
  for gadget, burst in bursts {
    expect slots.find_where(talkers => talkers.has(gadget)) == burst.start
    is_spoiled = slots.any(talkers => talkers.has(gadget) and talkers.size > 1)
    expect points(bursts, gadget) == if is_spoiled { 0 } else { senders[gadget].length }
  }
}
