// A round once its plans are revealed, slot by slot. The map and the timeline both draw from this.
import ./air { Burst, Wait }
import ./deal { Deal, Plans }
import ./seats { Gadget, Seat, gadget_count, gadgets_each }

// A waiting gadget has the number of quiet slots that it still needs, counting this one.
pub type Activity = counting(Int) | holding(Int) | talking | clashing | delivered | lost

// Some gadgets began to talk in this slot, over each other or over those who were already talking.
pub data Crash { slot: Int, starters: List<Gadget>, interrupted: List<Gadget> }

pub type Broadcast {
  pub readonly dealt: Deal,
  pub readonly plans: Plans,
  pub readonly bursts: List<Burst>,
}
  claim @bursts.size == gadget_count
  // Whatever is drawn or scored is what the rules make of this deal and these plans.
  claim @dealt.plays_out_as(@plans, @bursts)

pub fn Broadcast.new(dealt: Deal, plans: Plans) -> Broadcast {
  claim terminates
  claim never panics
  claim result.dealt == dealt and result.plans == plans

  Broadcast { bursts: dealt.play(plans), dealt, plans }
}

// The number of slots until the air falls silent.
pub fn Broadcast.duration(self) -> Int {
  claim every burst in @bursts { burst.end() <= result }
  claim any burst in @bursts { burst.end() == result }

  @bursts.map(burst => burst.end()).max() else panic("there are no gadgets")
}

pub fn Broadcast.wait(self, gadget: Gadget) -> Wait {
  claim result == @dealt.face(@plans, gadget)

  @dealt.wait(@plans, gadget)
}

pub fn Broadcast.points(self, gadget: Gadget) -> Int {
  spec mine = @bursts[gadget]
  spec is_alone = every slot in mine.start..mine.start + mine.length {
    every other, burst in @bursts { other == gadget or not burst.covers(slot) }
  }

  claim result == if is_alone { @dealt.messages[gadget].length } else { 0 }

  air.points(@bursts, gadget)
}

pub fn Broadcast.score(self, seat: Seat) -> Int {
  claim result == @points(3 * seat) + @points(3 * seat + 1) + @points(3 * seat + 2)

  deal.score(@bursts, seat)
}

spec fn Broadcast.points_before(self, gadget: Gadget, slot: Int) -> Int {
  if @bursts[gadget].end() <= slot { @points(gadget) } else { 0 }
}

// What a seat has scored from the messages that were over before this slot.
pub fn Broadcast.score_before(self, seat: Seat, slot: Int) -> Int {
  claim result
    == @points_before(3 * seat, slot)
      + @points_before(3 * seat + 1, slot)
      + @points_before(3 * seat + 2, slot)

  // The scoreboard never shows points that the round won't give, and ends by showing them all.
  claim 0 <= result <= @score(seat)
  claim if slot >= @duration() { result == @score(seat) }

  var total = 0
  for place in 0..gadgets_each {
    gadget = seats.gadget_at(seat, place)
    if @bursts[gadget].end() <= slot { total += @points(gadget) }
  }

  total
}

pub fn Broadcast.talkers(self, slot: Int) -> List<Gadget> {
  claim every gadget: Gadget { result.has(gadget) == @bursts[gadget].covers(slot) }
  claim (result.size > 1) == any gadget: Gadget { @is_overlapped(gadget, slot) }

  seats.all_gadgets.filter(gadget => @bursts[gadget].covers(slot))
}

// Whether this gadget and some other are both talking in this slot.
pub spec fn Broadcast.is_overlapped(self, gadget: Gadget, slot: Int) -> Bool {
  @bursts[gadget].covers(slot)
    and any other: Gadget { other != gadget and @bursts[other].covers(slot) }
}

pub fn Broadcast.activity(self, gadget: Gadget, slot: Int) -> Activity {
  spec mine = @bursts[gadget]
  spec is_held = air.hears_talk(@dealt.house.floor, @bursts, gadget, slot)
  spec quiet = max(slot, 0) - air.busy_slots(@dealt.house.floor, @bursts, gadget, slot)
  spec count = @dealt.face(@plans, gadget) - quiet
  spec was_overlapped = any earlier in mine.start..mine.start + mine.length {
    @is_overlapped(gadget, earlier)
  }

  claim match result {
    :counting(left) => slot < mine.start and not is_held and left == count
    :holding(left) => slot < mine.start and is_held and left == count
    :talking => mine.covers(slot) and not @is_overlapped(gadget, slot)
    :clashing => @is_overlapped(gadget, slot)
    :delivered => slot >= mine.end() and not was_overlapped
    :lost => slot >= mine.end() and was_overlapped
  }

  burst = @bursts[gadget]
  if slot >= burst.end() {
    return if @points(gadget) > 0 { :delivered } else { :lost }
  }

  if slot >= burst.start {
    return if @talkers(slot).size > 1 { :clashing } else { :talking }
  }

  var left: Int = @wait(gadget)
  for earlier in 0..slot {
    if not @hears_talk(gadget, earlier) { left -= 1 }
  }

  if @hears_talk(gadget, slot) { :holding(left) } else { :counting(left) }
}

fn Broadcast.hears_talk(self, gadget: Gadget, slot: Int) -> Bool {
  air.hears_talk(@dealt.house.floor, @bursts, gadget, slot)
}

pub fn Broadcast.crash_at(self, slot: Int) -> Crash? {
  claim (result is not none) == any gadget: Gadget {
    @bursts[gadget].start == slot and @is_overlapped(gadget, slot)
  }

  claim if result is some(crash) {
    crash.slot == slot and every gadget: Gadget {
      crash.starters.has(gadget) == (@bursts[gadget].start == slot)
        and crash.interrupted.has(gadget) == (@bursts[gadget].start < slot < @bursts[gadget].end())
    }
  }

  // Whoever is blamed for cutting in really couldn't hear those that it cut off.
  claim if result is some(crash) {
    every late in crash.starters {
      every early in crash.interrupted { not @dealt.house.floor.hears(late, early) }
    }
  }

  talkers = @talkers(slot)
  starters = talkers.filter(gadget => @bursts[gadget].start == slot)
  if talkers.size < 2 or starters.is_empty() { return none }
  Crash { slot, starters, interrupted: talkers.filter(gadget => @bursts[gadget].start < slot) }
}

// Whether this gadget is talking in this slot, and has had the air to itself until then.
spec fn Broadcast.is_whole_at(self, gadget: Gadget, slot: Int) -> Bool {
  @bursts[gadget].covers(slot)
    and every earlier in @bursts[gadget].start..slot { not @is_overlapped(gadget, earlier) }
}

// The messages that this crash spoiled, leaving out any that an earlier one already had.
pub fn Broadcast.casualties(self, crash: Crash) -> List<Gadget> {
  claim every gadget: Gadget { result.has(gadget) == @is_whole_at(gadget, crash.slot) }

  @talkers(crash.slot).filter(gadget => not @was_spoiled_before(gadget, crash.slot))
}

fn Broadcast.was_spoiled_before(self, gadget: Gadget, slot: Int) -> Bool {
  for earlier in @bursts[gadget].start..slot {
    if @talkers(earlier).size > 1 { return true }
  }

  false
}

pub fn Broadcast.cost(self, crash: Crash) -> Int {
  @casualties(crash).sum(gadget => Int(@bursts[gadget].length))
}

// The points of the other messages that a gadget spoiled by starting to talk.
pub fn Broadcast.points_ruined_by(self, gadget: Gadget) -> Int {
  spec start = @bursts[gadget].start
  claim result == seats.all_gadgets.sum(other => {
    if other != gadget and @is_whole_at(other, start) { Int(@bursts[other].length) } else { 0 }
  })

  // A gadget isn't blamed for being cut off, nor for more than the others really lost.
  claim if every other: Gadget { other == gadget or not @bursts[other].covers(start) } {
    result == 0
  }

  claim result <= seats.all_gadgets.sum(other => {
    if other != gadget and @points(other) == 0 { Int(@bursts[other].length) } else { 0 }
  })

  crash = @crash_at(@bursts[gadget].start) else return 0
  spoiled = @casualties(crash)
  seats.all_gadgets.sum(other => {
    if other != gadget and spoiled.has(other) { Int(@bursts[other].length) } else { 0 }
  })
}

pub fn Broadcast.crashes(self) -> List<Crash> {
  claim every crash in result { @crash_at(crash.slot) == crash }
  claim every i in 1..result.size { result[i - 1].slot < result[i].slot }
  claim every slot: Int {
    if @crash_at(slot) is some(crash) { result.has(crash) }
  }

  List.filled_by(@duration(), slot => slot).filter_map(slot => @crash_at(slot))
}

// No message is lost without a crash that's said to have spoiled it.
pub proof fn lost_in_a_crash(aired: Broadcast, gadget: Gadget) {
  claim aired.points(gadget) > 0
    or any crash in aired.crashes() { aired.casualties(crash).has(gadget) }

  whole_or_spoiled(aired, gadget, aired.bursts[gadget].end())
}

// The first slot in which a message is overlapped is one in which somebody starts.
proof fn whole_or_spoiled(aired: Broadcast, gadget: Gadget, limit: Int) {
  spec is_whole = every slot in aired.bursts[gadget].start..limit {
    not aired.is_overlapped(gadget, slot)
  }

  claim is_whole or any crash in aired.crashes() { aired.casualties(crash).has(gadget) }

  if limit <= aired.bursts[gadget].start { return }
  whole_or_spoiled(aired, gadget, limit - 1)
  prove if aired.is_whole_at(gadget, limit - 1) and aired.is_overlapped(gadget, limit - 1) {
    aired.crash_at(limit - 1) is some(crash)
      and aired.crashes().has(crash)
      and aired.casualties(crash).has(gadget)
  }
}
