// Tells a round in words: what got through, and who ruined what.
import ./broadcast { Broadcast, Crash }
import ./game { Setup }
import ./seats { Gadget }
import ./words

// An entry can be shown once playback reaches `known_at`, and is best seen in `slot`.
pub data Entry {
  known_at: Int,
  slot: Int,
  gadget: Gadget,
  title: Text,
  explanation: Text = "",
  points: Int,
}

pub fn Entry.is_crash(self) -> Bool { @points < 0 }

pub fn entries(setup: Setup, aired: Broadcast) -> List<Entry> {
  delivered = seats.all_gadgets.filter(gadget => aired.points(gadget) > 0)
  told = delivered.map(gadget => tell_delivery(aired, gadget))
    + aired.crashes().map(crash => tell_crash(setup, aired, crash))
  told.sorted_by(entry => entry.slot)
}

// This gadget has the movie, no other does, and no message is longer. A test checks that the movie
// is always dealt so.
spec fn is_showing_movie(aired: Broadcast, tv: Gadget) -> Bool {
  has_movie(aired, tv) and every other: Gadget {
    other == tv
      or (not has_movie(aired, other) and aired.bursts[other].length <= aired.bursts[tv].length)
  }
}

spec fn cuts_in(aired: Broadcast, gadget: Gadget) -> Bool {
  any other: Gadget {
    aired.bursts[other].start < aired.bursts[gadget].start < aired.bursts[other].end()
  }
}

// A round is named after the crash that lost the movie, or else after its costliest.
pub fn headline(aired: Broadcast) -> Text {
  claim every tv: Gadget {
    if is_showing_movie(aired, tv) and cuts_in(aired, tv) {
      result == "The TV ruined its own movie"
    }
  }

  // However the movie is lost, the name says so.
  claim every tv: Gadget {
    if is_showing_movie(aired, tv) and aired.points(tv) == 0 { result.ends_with(" movie") }
  }

  crashes = aired.crashes()
  prove every tv: Gadget {
    aired.points(tv) > 0 or any crash in crashes { aired.casualties(crash).has(tv) }
  } by {
    broadcast.lost_in_a_crash(aired, tv)
  }

  worst = crashes.first_where(crash => ruins_movie(aired, crash))
    else crashes.min_by(crash => -aired.cost(crash))
    else return "Every message got through"
  prove aired.crash_at(worst.slot) == worst
  prove every tv: Gadget {
    if is_showing_movie(aired, tv) and aired.points(tv) == 0 { aired.casualties(worst).has(tv) }
  }

  prove every tv: Gadget {
    if is_showing_movie(aired, tv) and cuts_in(aired, tv) {
      aired.points(tv) == 0 and tv_cutting_in(aired, worst) is not none
    }
  } by {
    spoiled_as_it_starts(aired, worst, tv)
  }

  crash_title(aired, worst)
}

// A gadget that cuts in is spoiled in that very slot, and in no later crash.
proof fn spoiled_as_it_starts(aired: Broadcast, crash: Crash, gadget: Gadget) {
  require aired.crash_at(crash.slot) == crash
  claim if cuts_in(aired, gadget) and aired.casualties(crash).has(gadget) {
    crash.starters.has(gadget) and not crash.interrupted.is_empty()
  }

  if not cuts_in(aired, gadget) { return }
  prove aired.is_overlapped(gadget, aired.bursts[gadget].start)
}

fn ruins_movie(aired: Broadcast, crash: Crash) -> Bool {
  claim every tv: Gadget {
    if is_showing_movie(aired, tv) and aired.crash_at(crash.slot) == crash {
      result == aired.casualties(crash).has(tv)
    }
  }

  tv_cutting_in(aired, crash) is not none
    or (victim(aired, crash) is some(gadget) and has_movie(aired, gadget))
}

// The TV, if it started the movie in this crash while another gadget was already talking.
fn tv_cutting_in(aired: Broadcast, crash: Crash) -> Gadget? {
  if crash.interrupted.is_empty() { return none }
  crash.starters.first_where(gadget => has_movie(aired, gadget))
}

fn has_movie(aired: Broadcast, gadget: Gadget) -> Bool {
  aired.dealt.messages[gadget].topic == "the movie"
}

fn tell_delivery(aired: Broadcast, gadget: Gadget) -> Entry {
  sender = words.capitalized(words.the(aired.dealt.house, gadget))
  Entry {
    known_at: aired.bursts[gadget].end(),
    slot: aired.bursts[gadget].start,
    gadget,
    title: "{sender} sent {aired.dealt.messages[gadget].topic}",
    points: aired.points(gadget),
  }
}

fn tell_crash(setup: Setup, aired: Broadcast, crash: Crash) -> Entry {
  Entry {
    known_at: crash.slot,
    slot: crash.slot,
    gadget: tv_cutting_in(aired, crash) else culprits(aired, crash)[0],
    title: crash_title(aired, crash),
    explanation: explain(setup, aired, crash),
    points: -aired.cost(crash),
  }
}

// The gadget whose message a crash is remembered for. That's the longest one that was cut off, or
// in a dead heat the longest of all, and the movie before another as long. There's none if all that
// was cut off was lost already.
fn victim(aired: Broadcast, crash: Crash) -> Gadget? {
  candidates = aired.casualties(crash)
    .filter(gadget => crash.interrupted.is_empty() or crash.interrupted.has(gadget))
  candidates.min_by(gadget => (-aired.bursts[gadget].length, not has_movie(aired, gadget)))
}

pub fn culprits(aired: Broadcast, crash: Crash) -> List<Gadget> {
  crash.starters.filter(gadget => victim(aired, crash) != gadget)
}

fn crash_title(aired: Broadcast, crash: Crash) -> Text {
  if tv_cutting_in(aired, crash) is not none { return "The TV ruined its own movie" }
  names = culprits(aired, crash).map(gadget => words.the(aired.dealt.house, gadget))
  blamed = words.capitalized(words.listed(names))
  gadget = victim(aired, crash) else return "{blamed} joined the pile-up"
  "{blamed} ruined {aired.dealt.messages[gadget].topic}"
}

// A gadget never cuts in on one that it can hear, so brick is the only reason for cutting in. Those
// that cut in together would have spoiled each other anyway.
fn explain(setup: Setup, aired: Broadcast, crash: Crash) -> Text {
  starters = crash.starters.map(gadget => words.owned(setup, aired.dealt.house, gadget))
  interrupted = crash.interrupted.map(gadget => words.owned(setup, aired.dealt.house, gadget))
  subject = words.capitalized(words.listed(starters))
  if interrupted.is_empty() {
    return "{subject} reached zero together, in slot {crash.slot + 1}."
  }

  tie = if starters.size > 1 { " They also reached zero together." } else { "" }
  "{subject} couldn’t hear {words.listed(interrupted, conjunction: "or")} through the brick, "
    + "and cut in at slot {crash.slot + 1}.{tie}"
}
