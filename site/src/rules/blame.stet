// Which crash a round is remembered for, and who did what to whom in it. story.stet has the words.
import ./broadcast { Broadcast, Crash }
import ./devices
import ./seats { Gadget }

// The crash that lost the movie, or else the costliest.
pub fn worst_crash(aired: Broadcast) -> Crash? {
  crashes = aired.crashes()
  crashes.first_where(crash => ruins_movie(aired, crash))
    else crashes.min_by(crash => -aired.cost(crash))
}

// The gadget whose message a crash is remembered for. That's the longest one that was cut off, or
// in a dead heat the longest of all, and the movie before another as long. There's none if all that
// was cut off was lost already.
pub fn victim(aired: Broadcast, crash: Crash) -> Gadget? {
  candidates = aired.casualties(crash)
    .filter(gadget => crash.interrupted.is_empty() or crash.interrupted.has(gadget))
  candidates.min_by(gadget => (-aired.bursts[gadget].length, not has_movie(aired, gadget)))
}

pub fn culprits(aired: Broadcast, crash: Crash) -> List<Gadget> {
  crash.starters.filter(gadget => victim(aired, crash) != gadget)
}

// The TV, if it started the movie in this crash while another gadget was already talking.
pub fn tv_cutting_in(aired: Broadcast, crash: Crash) -> Gadget? {
  if crash.interrupted.is_empty() { return none }
  crash.starters.first_where(gadget => has_movie(aired, gadget))
}

fn ruins_movie(aired: Broadcast, crash: Crash) -> Bool {
  claim every tv: Gadget {
    if is_showing_movie(aired, tv) and aired.crash_at(crash.slot) == crash {
      result == aired.casualties(crash).has(tv)
    }
  }

  tv_cutting_in(aired, crash) is not none
    or (victim(aired, crash) is some(gadget) and has_movie(aired, gadget))
}

fn has_movie(aired: Broadcast, gadget: Gadget) -> Bool {
  aired.dealt.messages[gadget].topic == devices.movie
}

// This gadget has the movie, no other does, and no message is longer. A test checks that the movie
// is always dealt so.
pub spec fn is_showing_movie(aired: Broadcast, tv: Gadget) -> Bool {
  has_movie(aired, tv) and every other: Gadget {
    other == tv
      or (not has_movie(aired, other) and aired.bursts[other].length <= aired.bursts[tv].length)
  }
}

pub spec fn cuts_in(aired: Broadcast, gadget: Gadget) -> Bool {
  any other: Gadget {
    aired.bursts[other].start < aired.bursts[gadget].start < aired.bursts[other].end()
  }
}

// If the movie is lost, it's lost in the worst crash, and if the TV cut in, that's where it did.
pub proof fn worst_crash_lost_the_movie(aired: Broadcast) {
  claim every tv: Gadget {
    if is_showing_movie(aired, tv) and (aired.points(tv) == 0 or cuts_in(aired, tv)) {
      worst_crash(aired) is some(worst)
        and aired.crash_at(worst.slot) == worst
        and aired.casualties(worst).has(tv)
        and (if cuts_in(aired, tv) { tv_cutting_in(aired, worst) is not none })
    }
  }

  prove every tv: Gadget {
    aired.points(tv) > 0 or any crash in aired.crashes() { aired.casualties(crash).has(tv) }
  } by {
    broadcast.lost_in_a_crash(aired, tv)
  }

  worst = worst_crash(aired) else return
  prove aired.crash_at(worst.slot) == worst
  prove every tv: Gadget {
    if is_showing_movie(aired, tv) and cuts_in(aired, tv) {
      aired.points(tv) == 0 and tv_cutting_in(aired, worst) is not none
    }
  } by {
    spoiled_as_it_starts(aired, worst, tv)
  }
}

// A gadget that cuts in is spoiled in that very slot, and in no later crash.
proof fn spoiled_as_it_starts(aired: Broadcast, crash: Crash, gadget: Gadget) {
  require aired.crash_at(crash.slot) == crash
  claim if cuts_in(aired, gadget) and aired.casualties(crash).has(gadget) {
    crash.starters.has(gadget) and not crash.interrupted.is_empty()
  }

  if not cuts_in(aired, gadget) { return }
  prove aired.is_overlapped(gadget, aired.bursts[gadget].start)
}
