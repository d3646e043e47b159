# Everyone Talks at Once

A dice game about nine household gadgets that share one wireless signal. Low numbers go first, brick
walls hide neighbors from each other, and a timeline shows exactly how the toaster ruined the movie.
Play against two computer rivals, or pass the device between two or three people.

It's a web page of HTML and SVG, written in Stet. Stet's pages are experimental, and this one has
only been tried in Chromium. It needs Node 22.15 or later to run and to test.

    stet run --watch    # serves it at http://127.0.0.1:8080
    stet test           # checks the code and runs its tests
    stet test --scripts # also kills a browser in the middle of a game
    stet prove          # proves its claims
    stet release        # writes the site to site/dist

## How to play

1. Roll four twelve-sided dice. Everyone sees everyone's dice.
2. Secretly drag or tap three of them onto your three gadgets, as their waits. Point at any gadget to
   see who it can't hear.
3. If you like, try the plan first: read its odds, guess where your rivals' dice go, and rehearse it.
4. Watch the round. Scrub the timeline, click a crash to see it again, or watch what a better plan
   would have done.

There are five rounds, from breakfast to movie night, and the most points wins. The browser keeps the
game between visits.

## The rules

The brief left these details open, so they were decided here.

- A gadget counts its die down by one in each slot in which it hears nobody, and then sends its whole
  message, once. Gadgets that reach zero together both talk.
- Two gadgets hear each other unless the straight line between their centers touches any part of a
  brick wall as it's drawn, even an edge or a corner. A gadget holds back only for those that the
  floor plan shows it can hear. No house has a green line so close to brick that it seems to touch.
- A message scores its length if no other transmission shares any of its slots. It makes no
  difference whose that is, or where in the house.
- In each round, every player has messages of the same three lengths. Every player's gadgets have
  five or six blind spots between them, and a tie for the most points is a shared win.
- A house's number settles its rooms, its dice and the computers' plans. So friends can compare
  scores, and someone who plays a number twice knows what's coming.
- Locked plans survive a reload, although anyone with the browser's developer tools can then read
  them. Dice that aren't locked in don't survive one.
- A locked plan, a move to the next round or the result, and a new game each outlast a killed browser
  once they're five seconds old. For that, the game has a backup in the browser's IndexedDB. The page
  shows no game until it has looked there, so nothing older or freshly dealt can replace it. If the
  browser refuses the page IndexedDB, the game goes on without a backup, and a kill can undo a minute.
- A game is under way from the moment that any person locks in a plan until the final result is shown.
  While it is, New game says "This ends your game in house 7, which is at Lunch.", with the real number
  and round, and its button reads "End it and move in". Cancel leaves the game as it was.
- "Play again in a new house" is disabled for the first two seconds that a final result shows, so that
  a stray click can't wipe it.
- There are three awards. The star's tally is the points that a gadget delivered, and the most
  patient's is the slots for which it held back. Every gadget with the highest tally shares the award,
  wherever its owner sits, and they're shown in the order of the timeline's lanes. An award isn't given
  if the highest tally is 0.
- The menace is the one that does the harm. In the slot in which a gadget starts to talk, its tally
  gains the length of each other message that's spoiled in that slot and was whole until then, whoever
  owns it. Gadgets that start together count each other, and each gets the full amount. A gadget gains
  nothing for its own message, for one that was already lost, or for being cut off.
- A round's name speaks of the movie just when the movie was lost in that round, which needn't be
  movie night. Otherwise it's named after its costliest crash. If the TV starts the movie while another
  gadget is already talking, that crash and the round are "The TV ruined its own movie", even if others
  start with the TV, or what it cuts in on was already lost. The commentary shows the TV beside it.
- When several gadgets cut in together, the explanation ends "They also reached zero together."
- A round that's been played never changes its score. If a new version of the page would score saved
  games differently, they give way to a new game. Awards and names aren't saved, so a finished game
  shows them by today's rules.
- Scrolling never pauses a round, a rehearsal or a what-if, moves it or reveals more of it. On the
  timeline, a tap or a sideways drag pauses and goes to the slot under the finger.
- Tabs share one game. In a tab that has fallen behind, any move just shows the newer game, even
  starting another.
- A dot on one of your dice marks a number that a rival rolled too. Whenever there are any, a line
  beside the dice says so.

### Trying a plan

The page never suggests a plan, and someone who ignores all this needs no more taps.

- **Guesses.** Once you've rolled, a rival's dice go on that rival's gadgets by tap or key, on a card
  or in the house, and are swapped and taken back as yours are. They're marked as guesses, and bind
  nobody. "Clear guesses" leaves your own dice. While a die is in hand, a tap on anyone else's gadget
  moves nothing. Tapping a rival's gadget to look at it never disturbs your own plan. Only your own
  dice can be dragged.
- **Ways.** A way is one plan for each rival that agrees with the guesses. Equal dice count as
  different, so there are 576 with no guesses and one with six. All count equally.
- **Odds** show while your three dice are placed. A card gives the share of the ways in which its
  message scores, to the nearest whole percent with halves up, but 0% and 100% only when exact. Below
  100% it names the gadgets that share a slot with it in the most ways, in the lanes' order, and they
  may be yours. The expected points are your average score, to one decimal with halves up.
- **A rehearsal** needs your three dice. Each rival gadget without a guess takes its owner's lowest
  free die, from the top card down. It has no what-if and no "Next round", and "Back to planning"
  works at any moment. If six guesses are right, the real round goes just as it was rehearsed.
- With two or three people, every rehearsal is silent, since no sound may give a plan away before all
  three are in. The Sound button keeps its setting, and can be changed, but its own note is silent too.
- Odds and rehearsals depend only on the house, the open dice and messages, your placing and your
  guesses, and never on a real plan. Guessing and rehearsing never change the game.
- Guesses belong to one turn. They go when you lock in, reload or start a new game, or when the tab
  catches up with another. That ends a rehearsal too. If it's still the same turn, your own dice stay.
- On a phone the rivals' numbers are repeated beside your dice, and the expected points stay in view.

### Par

- A plan's par is its owner's exact average score over all 576 ways. It's what "Expect" says for that
  plan with no guesses, whatever was guessed and whatever the others played.
- Once all three plans are in, each box on the scoreboard shows its player's, as in "Par 1.8", to one
  decimal with halves up. None shows while anyone is planning or rehearsing, or passing the device on.
  A par follows from the plan and the open dice, so anyone who's still planning could work back from it
  to the plan, and a computer's is locked in before anyone rolls.
- It stays through playback, scrubbing, a what-if and a reload, and goes when the game moves on.
- At the final result each box shows "Game par 12.3", which is the five exact pars added up and rounded
  once. Pars aren't saved, so older games have them too. They change no score, award or winner.

## What's proved

These are proofs about the rules, in site/src/rules. What the page draws and says, and that it gives
the rules the right house, round, seat and tap, is only tested.

- **Scoring.** A message scores its length if none of its slots overlaps another transmission, and
  otherwise nothing. A player's score for a round is the sum for their three gadgets.
- **Waiting.** A gadget starts straight after the quiet slot in which its die runs out. Its count
  pauses in each slot in which it hears someone talking, and in no other. It never cuts in on a gadget
  that it can hear. The lowest die is never held up, and nor is a gadget that hears nobody. The same
  house, dice, messages and plans can play out in only one way, and that's the one that's scored.
- **Totals.** Each finished round counts once, with its own dice and the plans that were made, and a
  total is the sum of those rounds. During playback a player gains the points of the messages that
  are over, and moving on adds just what the whole round scored. Those with the most points all win.
- **Awards.** An award goes to every gadget with the highest tally, if that's above 0, and to no other.
  They're listed once each, in the lanes' order. In a round, a gadget ruins the length of each other
  message that's on the air and still whole as it starts. That's nothing if it starts alone, and never
  more than the others lost. That each tally counts the right thing, over all five rounds, is only
  tested.
- **The movie.** If the movie is lost, the round's name ends in "movie", and if the TV cut in, it's "The
  TV ruined its own movie". The proof assumes that only the TV has the movie, and that no message is
  longer. Those two facts are only tested, and so is that no other round's name speaks of the movie.
- **A game under way.** A game is under way from a person's first locked plan until the final result,
  and at no other time.
- **A round ends.** Once the dice are dealt, a computer always finds a plan, and any three plans play
  out within 66 slots. Neither can hang or panic.
- **The timeline.** In each slot, a gadget is counting, holding back, talking or overlapping just as
  the rules say. Every crash is listed once, in order, with just the gadgets that were in it. A gadget
  that cut in couldn't hear those that it cut off. A crash is blamed for just the messages that were
  whole until then, and every lost message has a crash to blame.
- **The what-if.** It changes only that player's plan, it scores more for them, and no plan of theirs
  would beat it. If there's no what-if, no plan would have scored more.
- **Hearing.** Two gadgets hear each other just when no point of the line between them is on a brick
  wall's rectangle, and that goes both ways.
- **Fairness.** Every player is dealt one message of each of the round's lengths.
- **Secrecy.** A computer's plan is worked out from the game's setup and the round alone, before any
  person plans, and nobody is asked to plan for it. Locking in a plan changes nobody else's, and can't
  be done twice. The plans are revealed only once all three are in. Until then, the round, whose turn
  it is and whether the game is under way don't depend on what anyone chose.
- **Dice and guesses.** No die is ever on two gadgets. Putting one down or taking one back changes no
  other gadget, except to swap. Tapping a player's die or gadget moves nobody else's dice, and while one
  player's die is in hand, tapping another's gadget changes nothing. A turn starts with no guesses, and
  "Clear guesses" removes them all and leaves your own dice. That a tap or a drag does move the die that
  you chose is only tested.
- **Odds.** There are odds just when your three dice are placed. They count every way that agrees with
  your dice and guesses, once each, which is 576 with no guesses. Each card's percentage and dangers,
  and the expected points, are counted and rounded as "Trying a plan" says. A card names no danger just
  when it always scores. If your guesses are right, a message at 100% really scores, and one at 0% is
  really lost. That six guesses leave exactly one way is only tested.
- **A rehearsal.** You can rehearse just when your three dice are placed. It keeps your dice and
  guesses, and gives each other gadget its owner's lowest free die, from the top card down. If all six
  guesses have the right numbers, every gadget talks in the same slots in the real round. The odds and
  the rehearsal use only what everyone can see and your own dice and guesses, and never a real plan.
- **Par.** There are no pars while anyone has yet to plan, so none can give a plan away. At all other
  times every player has one. A round's par is exactly what "Expect" gives for that plan with no
  guesses, whatever the others played. A finished game's is its five exact pars, added up and then
  rounded, with halves up.

### Where the proofs stop

Apart from "A round ends", the proofs say that an answer is right, and not that one always comes. That
a house is always found and its dice dealt is only tested.

Code that holds a whole `Game` can still read its secret plans, from its JSON or by finishing the round
in a copy. So session.stet keeps it from the views. No claim stops a view from reading the browser's
storage, or from working a computer's plan out again. That's left to the tests of secrecy.

## What's checked as it runs

- Every player has five or six blind spots, and no green line seems to touch brick. The generator
  checks each house and tries again until one passes. Its count of blind spots is proved right.
- The scores are worked out in the house that has the game's number.
- A saved game has at most five rounds, uses no die twice and lacks no computer's plan, or else it
  gives way to its backup, or to a new game if there's none.

## What's only tested

- Everything that the page draws and says. Page tests read it back, and compare it with rounds that
  were worked out separately. They compare every score and what-if of three whole games with acting
  the rounds out. The commentary's other words, who gets the blame, the sum that a crash cost and
  adding up the awards' tallies have no proof behind them.
- That a round's name speaks of the movie only if it was lost, in 1,500 rounds, and that five holders
  of an award fit a screen that's 360 wide.
- That all 9,999 numbers give a house, whose rooms fill it and can all be reached, which is fair, and
  whose shadows and green lines agree with its brick. Each of them is tried.
- That the page draws the brick's rectangles, and that the lines, shadows, captions and cards agree
  with them, as measured in a browser for a few houses. The browser's measurements leave out strokes,
  so that a brick's outline stays inside it is tested by its attributes alone.
- That saved games keep their scores. A test holds a checksum of one game in every house, and fails
  if they score differently, as a reminder to change `save_key`.
- That a game outlasts a killed browser. Page tests take the browser's storage back to every earlier
  moment, after each kind of move. test/killed_browser.mjs kills a real Chromium, and opens the page
  again with IndexedDB refusing, and then slow. A power cut isn't tested.
- That whoever is planning is shown nothing of the others' plans. The tests compare the words, the
  attributes and the position of every element that shows, at three stages of a turn in house 7. They
  do so for the second and third person after two ways of playing the last round, and, as each hidden
  plan takes all 24 values, for the third person and for someone who plays alone. They don't compare
  pixels. Locked plans are in the browser's storage, so someone with the developer tools
  could look. With New game open, only the words are compared, for each of the first person's plans.
- That the odds match acting every way out, for 210 plans in all three seats. That guesses, odds and a
  rehearsal read the same as each hidden plan takes all 24 values, for the second of two people, and
  that the first one's guesses and rehearsal leave no trace. That trying a plan leaves the saved game
  and the scores alone, and that guesses go when the turn ends or the tab catches up.
- That the pars of three whole games match acting every way out. That the scoreboard keeps them through
  playback, a what-if and a reload, and shows them for a game that was saved before there were any.
- That nothing on the scoreboard overlaps at four widths from 360 to 1280, that the header takes two
  rows at 360, and that "+10" is inside its badge.
- That the final table shows each round's whole name and its scores with nothing to scroll sideways, at
  every tenth width from 360 to 1280, and that "Play again in a new house" waits its two seconds.
- That the dice are even, and that a sharp rival beats a dozy one, which beats chance.
- Saving, two tabs, a tab that has fallen behind, dragging, held keys, touch and a phone's screen.
  Guessing is played by touch and by the keyboard alone, at 360 by 640. Each kind of playback is
  scrolled, tapped and dragged there too. Touch is Chromium's emulation, and not a real phone.
- That no note is sent to the speaker in any turn of any shared seating, and that rounds, what-ifs and
  a lone person's rehearsals have the notes that their timelines show. How a note sounds isn't tested.

## The code

| In site/src | What it has |
|-|-|
| rules/ | The game, with no page in it. Start with air.stet, floor_plan.stet and game.stet. For trying a plan, see draft.stet, ways.stet and odds.stet, and then par.stet |
| session.stet | The game that's being played, saving it, and its backup |
| views/ | The three screens, which are planning, replay and finale, and their parts. A rehearsal is a replay inside planning |
| sound.stet | A note for each gadget, and the hush during a shared rehearsal |
| secrecy.tests, sight.tests | Tests that the page gives no plan away, by comparing two pages |

It uses Stet's look, icons, dialog and data table, and the dragging helper from extra/sortable. It
leaves out Sortable's lists, since a die goes into one socket and not into an order. The timeline is a
drawing with a playhead, so it isn't a data table. There are no tooltips, since the caption under the
house does that job for a finger too, and no shortcuts, since every control takes the usual keys.
