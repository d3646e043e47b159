// What happens on the air in one round: when each gadget talks, and whose message gets through.
// Slots are numbered from 0 here, and from 1 on the page.
import ./floor_plan { FloorPlan }
import ./seats { Gadget, gadget_count }

pub const die_sides = 12

// At worst, a gadget has the highest die and waits for all the others, and every message is 6 long.
pub const longest_round = 66

pub type Wait = Int where 1 <= it <= die_sides
pub type Length = Int where 1 <= it <= 6

pub data Sender { wait: Wait, length: Length }

// One transmission. It fills whole slots, from `start` up to but not including `end`.
pub data Burst { start: Size, length: Length }

pub fn Burst.end(self) -> Int { @start + @length }

pub fn Burst.covers(self, slot: Int) -> Bool { @start <= slot < @start + @length }

pub fn Burst.overlaps(self, other: Burst) -> Bool { @start < other.end() and other.start < @end() }

pub fn hears_talk(floor: FloorPlan, bursts: [Burst], listener: Gadget, slot: Int) -> Bool {
  require bursts.size == gadget_count
  claim result == any talker in 0..gadget_count {
    talker != listener and bursts[talker].covers(slot) and floor.hears(listener, talker)
  }

  for talker, burst in bursts {
    if talker != listener and burst.covers(slot) and floor.hears(listener, talker) { return true }
  }

  false
}

// How many of the slots before `limit` had somebody talking whom the listener could hear.
pub spec fn busy_slots(floor: FloorPlan, bursts: [Burst], listener: Gadget, limit: Int) -> Int {
  require bursts.size == gadget_count
  decreases limit
  claim result >= 0

  if limit <= 0 { return 0 }
  busy_slots(floor, bursts, listener, limit - 1)
    + Int(hears_talk(floor, bursts, listener, limit - 1))
}

// Each gadget counts down its wait, pausing while it hears talk, and then sends its whole message.
pub fn schedule(floor: FloorPlan, senders: [Sender]) -> List<Burst> {
  require senders.size == gadget_count
  claim terminates
  claim never panics
  claim result.size == gadget_count
  claim every gadget, burst in result { burst.length == senders[gadget].length }

  // A gadget is late by one slot for each in which it heard talk, and for no other reason.
  claim every gadget, burst in result {
    burst.start == senders[gadget].wait + busy_slots(floor, result, gadget, burst.start)
  }

  // It starts straight after a quiet slot.
  claim every gadget, burst in result { not hears_talk(floor, result, gadget, burst.start - 1) }

  // The lowest number is never held up, and a gadget that hears nobody isn't either.
  claim every gadget, burst in result {
    spec is_lowest = senders.all(other => other.wait >= senders[gadget].wait)
    spec is_cut_off = every other in 0..gadget_count {
      other == gadget or not floor.hears(gadget, other)
    }

    if is_lowest or is_cut_off { burst.start == senders[gadget].wait }
  }

  // Nobody cuts in on a gadget that they can hear.
  claim every late in 0..gadget_count {
    every early in 0..gadget_count {
      if floor.hears(late, early) and result[early].start < result[late].start {
        result[early].end() <= result[late].start
      }
    }
  }

  // Nobody is kept waiting for longer than it takes all the others to talk.
  claim every gadget, burst in result {
    burst.end() <= senders[gadget].wait + senders.sum(sender => Int(sender.length))
  }

  claim every burst in result { burst.end() <= longest_round }

  var bursts = senders.map(sender => Burst { start: sender.wait, length: sender.length })
  var slot = 0
  while bursts.any(burst => burst.start > slot) {
    // In each slot, either somebody talks or all who are waiting count down.
    decreases slots_to_go(bursts, slot)
    invariant bursts.size == gadget_count and every gadget, burst in bursts {
      burst.start
        == senders[gadget].wait + busy_slots(floor, bursts, gadget, min(slot, burst.start))
    }

    invariant every gadget, burst in bursts {
      burst.length == senders[gadget].length
        and burst.start - senders[gadget].wait + sent(burst, slot) <= all_sent(bursts, slot)
    }

    prove all_sent(bursts, slot) <= longest_round - die_sides
    spec before = bursts
    bursts = hold_back(floor, bursts, slot)
    prove every gadget in 0..gadget_count {
      spec limit = min(slot + 1, bursts[gadget].start)
      busy_slots(floor, bursts, gadget, limit) == busy_slots(floor, before, gadget, limit)
    } by {
      past_is_kept(floor, before, bursts, gadget, min(slot + 1, bursts[gadget].start))
    }

    slot += 1
  }

  bursts
}

// Puts off, by one slot, each burst that's still to come and whose gadget hears talk in this slot.
fn hold_back(floor: FloorPlan, bursts: [Burst], slot: Int) -> List<Burst> {
  require bursts.size == gadget_count
  proved require every burst in bursts { burst.start <= longest_round }
  claim never panics

  List.filled_by(gadget_count, gadget => {
    burst = bursts[gadget]
    is_held = burst.start > slot and hears_talk(floor, bursts, gadget, slot)
    if is_held { Burst { ..burst, start: burst.start + 1 } } else { burst }
  })
}

// How many slots it is until each burst is over, added up.
spec fn slots_to_go(bursts: [Burst], slot: Int) -> Int {
  bursts.sum(burst => max(0, burst.start + burst.length - slot))
}

// How much of a message has gone out before this slot.
spec fn sent(burst: Burst, slot: Int) -> Int { max(0, min(slot - burst.start, burst.length)) }

spec fn all_sent(bursts: [Burst], slot: Int) -> Int { bursts.sum(burst => sent(burst, slot)) }

// Putting off bursts that haven't begun doesn't change what anyone has heard so far.
pub proof fn past_is_kept(
  floor: FloorPlan,
  before: [Burst],
  after: [Burst],
  listener: Gadget,
  limit: Int,
) {
  require before.size == gadget_count and after.size == gadget_count
  require every gadget in 0..gadget_count {
    after[gadget] == before[gadget] or min(after[gadget].start, before[gadget].start) >= limit
  }

  claim busy_slots(floor, after, listener, limit) == busy_slots(floor, before, listener, limit)

  if limit > 0 { past_is_kept(floor, before, after, listener, limit - 1) }
}

// A gadget's count never goes back up.
pub proof fn count_runs_down(
  floor: FloorPlan,
  bursts: [Burst],
  listener: Gadget,
  from: Int,
  to: Int,
) {
  require bursts.size == gadget_count
  claim if 0 <= from <= to {
    busy_slots(floor, bursts, listener, to) - busy_slots(floor, bursts, listener, from) <= to - from
  }

  if 0 <= from < to { count_runs_down(floor, bursts, listener, from, to - 1) }
}

// A message scores its length, unless another transmission shares one of its slots. It makes no
// difference whose that is, or where it comes from.
pub fn points(bursts: [Burst], gadget: Gadget) -> Int {
  require bursts.size == gadget_count
  spec is_alone = every other in 0..gadget_count {
    every slot: Int {
      other == gadget or not (bursts[gadget].covers(slot) and bursts[other].covers(slot))
    }
  }

  claim result == if is_alone { bursts[gadget].length } else { 0 }

  for other, burst in bursts {
    if other != gadget and burst.overlaps(bursts[gadget]) { return 0 }
  }

  bursts[gadget].length
}
