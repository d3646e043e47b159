// Tells a round in words: what got through, and who ruined what.
import ./broadcast { Broadcast, Crash }
import ./game { Setup }
import ./seats { Gadget }
import ./words

// An entry can be shown once playback reaches `known_at`, and is best seen in `slot`.
pub data Entry {
  known_at: Int,
  slot: Int,
  gadget: Gadget,
  title: Text,
  explanation: Text = "",
  points: Int,
}

pub fn Entry.is_crash(self) -> Bool { @points < 0 }

pub fn entries(setup: Setup, aired: Broadcast) -> List<Entry> {
  delivered = seats.all_gadgets.filter(gadget => aired.points(gadget) > 0)
  told = delivered.map(gadget => tell_delivery(aired, gadget))
    + aired.crashes().map(crash => tell_crash(setup, aired, crash))
  told.sorted_by(entry => entry.slot)
}

// A round is named after the crash that lost the movie, or else after its costliest.
pub fn headline(aired: Broadcast) -> Text {
  crashes = aired.crashes()
  worst = crashes.first_where(crash => ruins_movie(aired, crash))
    else crashes.min_by(crash => -aired.cost(crash))
    else return "Every message got through"
  crash_title(aired, worst)
}

fn ruins_movie(aired: Broadcast, crash: Crash) -> Bool {
  tv_cutting_in(aired, crash) is not none
    or (victim(aired, crash) is some(gadget) and has_movie(aired, gadget))
}

// The TV, if it started the movie in this crash while another gadget was already talking.
fn tv_cutting_in(aired: Broadcast, crash: Crash) -> Gadget? {
  if crash.interrupted.is_empty() { return none }
  crash.starters.first_where(gadget => has_movie(aired, gadget))
}

fn has_movie(aired: Broadcast, gadget: Gadget) -> Bool {
  aired.dealt.messages[gadget].topic == "the movie"
}

fn tell_delivery(aired: Broadcast, gadget: Gadget) -> Entry {
  sender = words.capitalized(words.the(aired.dealt.house, gadget))
  Entry {
    known_at: aired.bursts[gadget].end(),
    slot: aired.bursts[gadget].start,
    gadget,
    title: "{sender} sent {aired.dealt.messages[gadget].topic}",
    points: aired.points(gadget),
  }
}

fn tell_crash(setup: Setup, aired: Broadcast, crash: Crash) -> Entry {
  Entry {
    known_at: crash.slot,
    slot: crash.slot,
    gadget: tv_cutting_in(aired, crash) else culprits(aired, crash)[0],
    title: crash_title(aired, crash),
    explanation: explain(setup, aired, crash),
    points: -aired.cost(crash),
  }
}

// The gadget whose message a crash is remembered for. That's the longest one that was cut off, or
// in a dead heat the longest of all, and the movie before another as long. There's none if all that
// was cut off was lost already.
fn victim(aired: Broadcast, crash: Crash) -> Gadget? {
  candidates = aired.casualties(crash)
    .filter(gadget => crash.interrupted.is_empty() or crash.interrupted.has(gadget))
  candidates.min_by(gadget => (-aired.bursts[gadget].length, not has_movie(aired, gadget)))
}

pub fn culprits(aired: Broadcast, crash: Crash) -> List<Gadget> {
  crash.starters.filter(gadget => victim(aired, crash) != gadget)
}

fn crash_title(aired: Broadcast, crash: Crash) -> Text {
  if tv_cutting_in(aired, crash) is not none { return "The TV ruined its own movie" }
  names = culprits(aired, crash).map(gadget => words.the(aired.dealt.house, gadget))
  blamed = words.capitalized(words.listed(names))
  gadget = victim(aired, crash) else return "{blamed} joined the pile-up"
  "{blamed} ruined {aired.dealt.messages[gadget].topic}"
}

// A gadget never cuts in on one that it can hear, so brick is the only reason for cutting in.
fn explain(setup: Setup, aired: Broadcast, crash: Crash) -> Text {
  starters = crash.starters.map(gadget => words.owned(setup, aired.dealt.house, gadget))
  interrupted = crash.interrupted.map(gadget => words.owned(setup, aired.dealt.house, gadget))
  subject = words.capitalized(words.listed(starters))
  if interrupted.is_empty() {
    return "{subject} reached zero together, in slot {crash.slot + 1}."
  }

  "{subject} couldn’t hear {words.listed(interrupted, conjunction: "or")} through the brick, "
    + "and cut in at slot {crash.slot + 1}."
}
