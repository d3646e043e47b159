# Everyone Talks at Once

This is a dice game about nine household gadgets that share one wireless signal. Low numbers go
first, brick walls hide neighbors from each other, and a timeline shows exactly how the toaster ruined
the movie. You can play against two computer rivals, or pass the device between two or three people.

It's a web page of HTML and SVG, written in Stet. Stet's pages are experimental, and this one has only
been tried in Chromium. You need Stet and Node 22.15 or later to run it, and Chromium to test it.

    stet run --watch    # serves the game at http://127.0.0.1:8080
    stet test           # checks the code and runs its tests
    stet test --scripts # also kills a browser in the middle of a game
    stet prove          # proves its claims
    stet release        # writes the site to site/dist

## A first round

1. Open the page and press "New game". Leave Robin as a person, Nan as a dozy computer and Theo as a
   sharp one. Make the house number 7, and press "Move in".
2. Press "Roll the dice". You get 3, 7, 7 and 9. Point at any gadget to see who it can't hear.
3. Drag or tap the 3 onto the laptop, the 9 onto the car and a 7 onto the toaster. Those are their
   waits. The page says "Expect 1.8 points, over 576 ways".
4. Press "Everyone talk!" and watch. Your laptop gets through, but your toaster starts together with
   all of Nan's gadgets, and Theo's thermostat cuts in on your car. Breakfast ends with 1 point for
   you, 0 for Nan and 3 for Theo.
5. Drag along the timeline, click a crash to see it again, or press "Watch it" for a what-if, which
   shows how you could have scored 6. "Next round" goes on to lunch.

## The rules

SPEC.md is the owner's brief. What it left open was decided here.

### What must always hold

- **Overlaps spoil messages.** A message scores its length if no other transmission shares any of its
  slots, and otherwise nothing. It makes no difference whose that is, or where in the house.
- **Gadgets hear just what the floor plan shows.** Two hear each other unless the straight line between
  their centers touches a brick wall as it's drawn, even at an edge or a corner. A gadget holds back
  only for those that it can hear.
- **Plans stay secret until all three are in.** Nothing that the page shows or sounds may give one
  away, and a computer plans before any person does. Odds and rehearsals depend only on the house, the
  open dice and messages, and your own placing and guesses.
- **A round that's been played never changes its score.** Guesses, rehearsals, what-ifs and pars change
  no score, award or winner. If a new version of the page would score saved games differently, they
  give way to a new game.

### Playing

- There are five rounds, from breakfast to movie night. The most points wins, and a tie is a shared win.
- In each round everyone rolls four twelve-sided dice in the open, and secretly puts three of them on
  their three gadgets. A dot on one of your dice marks a number that a rival rolled too, and whenever
  there are dots, a line beside the dice says so.
- A gadget counts its die down by one in each slot in which it hears nobody, and then sends its whole
  message, once. Gadgets that reach zero together both talk.
- In each round every player has messages of the same three lengths. Every player's gadgets have five
  or six blind spots between them, and no green line is so close to brick that it seems to touch.
- A house's number, from 1 to 9999, settles its rooms, its dice and the computers' plans. So friends
  can compare scores, and someone who plays a number twice knows what's coming.

### Trying a plan

The page never suggests a plan, and someone who ignores all this needs no more taps.

- Once you've rolled, you can **guess** by putting a rival's dice on that rival's gadgets, by tap or key,
  on a card or in the house. They're swapped and taken back as yours are, but only yours can be
  dragged. They're marked as guesses and bind nobody, and "Clear guesses" leaves your own dice.
- While a die is in hand, a tap on anyone else's gadget moves nothing. Tapping a rival's gadget to look
  at it never disturbs your own plan.
- A **way** is one plan for each rival that agrees with your guesses. All count equally, and equal dice
  count as different, so there are 576 ways with no guesses and one with six.
- The **odds** show while your three dice are placed. A card gives the share of the ways in which its
  message scores, to the nearest whole percent with halves up, but 0% and 100% only when exact. Below
  100% it names the gadgets that share a slot with it in the most ways, in the timeline's order, and
  they may be yours. The expected points are your average score, to one decimal with halves up.
- A **rehearsal** needs your three dice too. Each rival gadget without a guess takes its owner's lowest
  free die, from the top card down. If six guesses are right, the real round goes just the same. It has
  no what-if and no "Next round", and "Back to planning" works at any moment.
- With two or three people, every rehearsal is silent. The Sound button keeps its setting and can be
  changed, but its own note is silent too.
- Guessing and rehearsing never change the game. Guesses and a rehearsal end when you lock in, reload
  or start a new game, or when the tab catches up with another. If that leaves it in the same turn,
  your own dice stay.
- On a phone the rivals' numbers are repeated beside your dice, and the expected points stay in view.

### Watching a round

- Scrolling never pauses a round, a rehearsal or a what-if, moves it or reveals more of it. On the
  timeline, a tap or a sideways drag pauses and goes to the slot under the finger.
- A round's name speaks of the movie just when the movie was lost in it, which needn't be on movie
  night. Otherwise the round is named after its costliest crash.
- If the TV starts the movie while another gadget is already talking, that crash and the round are "The
  TV ruined its own movie", and the commentary shows the TV. That's so even if others start with the
  TV, or what it cuts in on was already lost.
- When several gadgets cut in together, the explanation ends "They also reached zero together."

### Par

- A plan's par is its owner's exact average score over all 576 ways. That's what "Expect" says for it
  with no guesses, whatever was guessed and whatever the others played.
- Once all three plans are in, the scoreboard shows each player's, as in "Par 1.8", to one decimal with
  halves up. They stay through playback, a what-if and a reload, and go when the game moves on. None
  shows sooner, since anyone who's still planning could work back from a par to its plan.
- The final result shows "Game par 12.3", which is the five exact pars added up and rounded once.

### Awards

- The star's tally is the points that a gadget delivered, and the most patient's is the slots for which
  it held back.
- The menace's tally is the harm that a gadget did. In the slot in which it starts to talk, it gains the
  length of each other message that's spoiled there and was whole until then, whoever owns it. Gadgets
  that start together count each other, and each gets the full amount. A gadget gains nothing for its
  own message, for one that was already lost, or for being cut off.
- Every gadget with the highest tally shares the award, wherever its owner sits, and they're shown in
  the timeline's order. An award isn't given if the highest tally is 0.

### Starting again

- A game is under way from the moment that any person locks in a plan until the final result is shown.
  While it is, New game says "This ends your game in house 7, which is at Lunch.", with the real number
  and round, and its button reads "End it and move in". Cancel leaves the game as it was.
- "Play again in a new house" is disabled for the first two seconds that a final result shows, so that
  a stray click can't wipe it.

### Saving

- The browser keeps the game between visits. Locked plans survive a reload, and dice that aren't locked
  in don't. Pars, awards and rounds' names aren't saved, so an older game shows them by today's rules.
- Tabs share one game. In a tab that has fallen behind, any move just shows the newer game, even a move
  that would start another.
- A locked plan, a move to the next round or the result, and a new game each outlast a killed browser
  once they're five seconds old. For that, the game has a backup in the browser's IndexedDB. The page
  shows no game until it has looked there, so nothing older or freshly dealt can replace it.
- A saved game that's damaged, has over five rounds, uses a die twice or lacks a computer's plan gives
  way to its backup, or to a new game if there's none.

### Limits

- If IndexedDB never answers, the page keeps waiting, and says "Looking for your game…".
- If the browser refuses the page IndexedDB, the game goes on without a backup, and a kill can undo a
  minute of play.
- Anyone with the browser's developer tools can read the plans that are locked in.

## What's proved

The proofs are about the rules, in site/src/rules. Only the first below says that an answer always
comes, and the others say that an answer is right.

- Once the dice are dealt, a computer always finds a plan, and any three plans play out within 66 slots.
- Gadgets hear, wait, talk and score as the rules above say, and a round can play out in only one way.
  Every player is dealt one message of each of the round's lengths.
- Each finished round counts once toward the totals. Playback adds only the messages that are over, and
  moving on adds just what the round scored. Those with the most points all win.
- A computer's plan comes from the game's setup and the round alone. Locking in a plan changes nobody
  else's, and can't be done twice. Until all three are in, no plan is revealed, there are no pars, and
  the round, the turn and whether the game is under way don't depend on what anyone chose.
- A game is under way from a person's first locked plan until the final result, and at no other time.
- No die is ever on two gadgets, and tapping one player's die or gadget moves nobody else's dice. A turn
  starts with no guesses, and clearing them leaves your own dice.
- The odds, the rehearsal and the pars are worked out and rounded as the rules above say. If your
  guesses are right, a message at 100% really scores and one at 0% is really lost, and six right guesses
  make the rehearsal come true.
- What each gadget is doing in each slot follows the rules. Every crash is listed once, with just the
  gadgets that were in it and the messages that it spoiled, and every lost message has a crash.
- A what-if changes only that player's plan, to one that scores more and that no other would beat. If
  there's no what-if, no plan would have scored more.
- An award goes to just the gadgets with the highest tally, if that's above 0. What a gadget ruins in a
  round is counted as the menace's rule says.
- If the movie is lost, the round's name ends in "movie", and if the TV cut in, it's "The TV ruined its
  own movie". This assumes that only the TV has the movie, and that no message is longer.

Some rules are checked as the page runs instead. The generator tries again until a house has the right
number of blind spots and no green line near brick. A saved game is checked as it's read, and the
scores are checked to be worked out in the game's own house.

## What's only tested

- Everything that the page draws, says and sounds is only tested, and so is that it gives the rules the
  right house, round, seat and tap. That includes touch, the keys and some widths from 360 to 1280.
- No claim stops a view from reading the browser's storage, or from working a computer's plan out again.
  Instead, tests in house 7 compare the page's words, attributes and positions as each hidden plan takes
  all 24 values, and listen to every shared seating.
- Saving, tabs and the backup are only tested, partly by killing a real Chromium. A checksum of one
  game in each house fails if saved games would score differently, as a reminder to change `save_key`.
- That each of the 9,999 numbers gives a sound house and deals its dice is tested by trying them all.
  Tests also show that the dice are even, and that a sharp rival beats a dozy one, which beats chance.
- There's no proof of who gets the blame for a crash, what it cost, or how the awards' tallies add up.
  Nor is there one of the two assumptions about the movie, that no other round's name speaks of it, that
  a tap or a drag moves the die that you chose, or that six guesses leave exactly one way.

Nothing tests a real phone, a power cut, the page's pixels or how a note sounds.

## The code

| In site/src | What it has |
|-|-|
| rules/ | The game, with no page in it. Start with air.stet, floor_plan.stet and game.stet. For trying a plan, see draft.stet, ways.stet, odds.stet and par.stet. For the commentary, see blame.stet and story.stet |
| app.stet | The header, and the choice of screen |
| session.stet | All that the views may know of the game, and the moves that they can make |
| saving.stet | The saved game, its backup and other tabs. A whole `Game` has the secret plans, so only session.stet may use this |
| sound.stet | A note for each gadget |
| views/ | The screens, which are planning.stet, rehearsal.stet, replay.stet and finale.stet, and their parts. A rehearsal, a round and its what-ifs share playback.stet, and scrubber.stet reads the gestures on the timeline |

Tests are in a .tests file beside what they test. Page tests share helpers.tests, and rules/game.tests
makes games to start from. secrecy.tests compares pages with the help of sight.tests. Spec functions and
slow models, such as `Deal.face`, `acted_out` and `by_acting_out`, are meant to repeat the code that they
check, so keep them apart from it.

The page uses Stet's look, icons, dialog and data table, and the dragging helper from extra/sortable. It
leaves out Sortable's lists, since a die goes into one socket and not into an order. The timeline is a
drawing with a playhead, so it isn't a data table. There are no tooltips, since the caption under the
house does that job for a finger too, and no shortcuts, since every control takes the usual keys.
