// Tells a round in words: what got through, and who ruined what.
import ./blame
import ./broadcast { Broadcast, Crash }
import ./game { Setup }
import ./seats { Gadget }
import ./words

// An entry can be shown once playback reaches `known_at`, and is best seen in `slot`.
pub data Entry {
  known_at: Int,
  slot: Int,
  gadget: Gadget,
  title: Text,
  explanation: Text = "",
  points: Int,
}

pub fn Entry.is_crash(self) -> Bool { @points < 0 }

pub fn entries(setup: Setup, aired: Broadcast) -> List<Entry> {
  delivered = seats.all_gadgets.filter(gadget => aired.points(gadget) > 0)
  told = delivered.map(gadget => tell_delivery(aired, gadget))
    + aired.crashes().map(crash => tell_crash(setup, aired, crash))
  told.sorted_by(entry => entry.slot)
}

// A round is named after its worst crash.
pub fn headline(aired: Broadcast) -> Text {
  claim every tv: Gadget {
    if blame.is_showing_movie(aired, tv) and blame.cuts_in(aired, tv) {
      result == "The TV ruined its own movie"
    }
  }

  // However the movie is lost, the name says so.
  claim every tv: Gadget {
    if blame.is_showing_movie(aired, tv) and aired.points(tv) == 0 { result.ends_with(" movie") }
  }

  proof blame.worst_crash_lost_the_movie(aired)
  worst = blame.worst_crash(aired) else return "Every message got through"
  crash_title(aired, worst)
}

fn tell_delivery(aired: Broadcast, gadget: Gadget) -> Entry {
  sender = words.capitalized(words.the(aired.dealt.house, gadget))
  Entry {
    known_at: aired.bursts[gadget].end(),
    slot: aired.bursts[gadget].start,
    gadget,
    title: "{sender} sent {aired.dealt.messages[gadget].topic}",
    points: aired.points(gadget),
  }
}

fn tell_crash(setup: Setup, aired: Broadcast, crash: Crash) -> Entry {
  Entry {
    known_at: crash.slot,
    slot: crash.slot,
    gadget: blame.tv_cutting_in(aired, crash) else blame.culprits(aired, crash)[0],
    title: crash_title(aired, crash),
    explanation: explain(setup, aired, crash),
    points: -aired.cost(crash),
  }
}

fn crash_title(aired: Broadcast, crash: Crash) -> Text {
  if blame.tv_cutting_in(aired, crash) is not none { return "The TV ruined its own movie" }
  names = blame.culprits(aired, crash).map(gadget => words.the(aired.dealt.house, gadget))
  blamed = words.capitalized(words.listed(names))
  gadget = blame.victim(aired, crash) else return "{blamed} joined the pile-up"
  "{blamed} ruined {aired.dealt.messages[gadget].topic}"
}

// A gadget never cuts in on one that it can hear, so brick is the only reason for cutting in. Those
// that cut in together would have spoiled each other anyway.
fn explain(setup: Setup, aired: Broadcast, crash: Crash) -> Text {
  starters = crash.starters.map(gadget => words.owned(setup, aired.dealt.house, gadget))
  interrupted = crash.interrupted.map(gadget => words.owned(setup, aired.dealt.house, gadget))
  subject = words.capitalized(words.listed(starters))
  if interrupted.is_empty() {
    return "{subject} reached zero together, in slot {crash.slot + 1}."
  }

  tie = if starters.size > 1 { " They also reached zero together." } else { "" }
  "{subject} couldn’t hear {words.listed(interrupted, conjunction: "or")} through the brick, "
    + "and cut in at slot {crash.slot + 1}.{tie}"
}
