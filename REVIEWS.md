# Reviews

## 2027-01-09, at 1f03712

Two bugs, both in the timeline's controls. No wrong score, odds or par was found.

### Bugs

**1. On a phone, scrolling over the timeline stops the round and skips ahead in it.**

- Input: a touch screen of 360 by 640. In house 7, against a dozy Nan and a sharp Theo, put 3 on the
  laptop, 9 on the car and 7 on the toaster, and press "Everyone talk!". During slot 1, put a finger on
  the timeline, four fifths of the way across, and swipe straight up to scroll to the commentary.
- Right: the page scrolls and the round plays on, as it does after the same swipe on the house. The
  finger never moved along the timeline, which fills the lower third of the screen, and the commentary
  and "Next round" are both below it.
- Seen: the page scrolls, but playback also pauses and jumps to "Slot 18: the car is talking." The
  scores jump from 0, 0 and 0 to the round's result of 1, 0 and 3, so the round is given away unwatched.
  It's the same at 390 by 844. This was Chromium's touch emulation, and not a real phone.
- In a test with `add_touch_screen()`, run with `--browser`, the swipe is
  `finger_down(css(".track"), 206.0, 200.0)`, `finger_move(css(".track"), 206.0, 50.0)`, `finger_up()`.

**2. The left half of the timeline's first slot ignores clicks.** This one is slight.

- Input: the same round at 1280 by 800, with a mouse. Skip to the end, click the first crash, and then
  click anywhere in the left half of slot 1's column.
- Right: the playhead goes to slot 1, since a click on either half of any other slot goes to that slot.
- Seen: it stays on slot 11. That half is about 24 pixels wide.

### For the owner to decide

- **Should "Play again in a new house" be able to wipe a result that has only just appeared?** At 1280
  by 800, and on a tablet at 1024 by 768, it appears right where "See who won" was. A true double click
  is ignored. But a second click or tap half a second later replaces the finished game without a
  question, and its awards, pars and house number can't be brought back.
- **Pars wait for all three plans,** though the ticket shows each as it's locked in. With two people,
  no box had a par once Robin had locked in. README.md asks about this, and gives its reason.
- **A plan can be found out on purpose.** While Nan plans, Robin's locked plan is in the browser's
  storage as plain text. And the computers repeat their plans in a house, so a person can start it
  again and play what the what-if told them. README.md admits both.
- **A saved game that's cut short gives way to a new one,** and the page doesn't say so.

### What was tried

- 106 whole games in Chromium, including houses 1 and 9999, with random players, plans and guesses. The
  page was compared with a separate model that reads only the drawn brick, the dice, the messages and
  the saved plans. Hearing, every timeline cell, scores, odds, dangers, rehearsals, what-ifs, crash
  costs, pars and awards all agreed, and a round's name spoke of the movie just when it was lost.
- Double clicks and double taps on five buttons that change the screen, at seven screen sizes, and a
  held Enter. Drags that swap, miss, land on a rival or are canceled. Odd house numbers.
- A second tab that's rehearsing or has New game open while the first moves on, a whole game with the
  storage full, and storage that's cleared during a game.
- Planning, playback and the final result at five widths from 320 to 961. Nothing ran off the side.
- Not tried: other browsers, a screen reader, and how the sound sounds.

## 2027-01-09, a second look, at 43c9779

Two more bugs, and neither is in the rules. This looked where the review above didn't. The code hasn't
changed since, so that review's two bugs still stand.

### Bugs

**1. If the browser is killed, rounds that were played are lost without a word, and can score again.**

- Input: open a saved game at the start of house 7, against a dozy Nan and a sharp Theo. In each round
  put the lowest die on the laptop, the highest on the car and the second lowest on the toaster. Take 10
  seconds to plan and 15 to watch. With lunch's result showing, which is 2, 3 and 6, kill the browser,
  as a crash or a forced quit would. Then open the page again.
- Right: lunch, with its plan locked in and 2, 3 and 6 at its end. README.md says that the browser keeps
  the game between visits, and that "A round that's been played never changes its score."
- Seen, three times out of three: the game is back at breakfast's replay, and nothing says so. Lunch
  has to be planned again, with the rivals' plans now known. With the second lowest die on the laptop,
  the lowest on the car and the highest on the toaster, it ends 3, 1 and 10.
- Other runs lost two rounds, a plan that had been locked in for 30 seconds, or a new game altogether,
  so that another house opened. A reload or a normal quit loses nothing. This was desktop Chromium,
  ended by SIGKILL. `stet doc PAGES.Saving` warns of such a loss.

**2. On a tablet, one long round name pushes every score out of the final table.** This one is slight.

- Input: a touch screen of 820 by 1180, and the same house and rivals. In every round put the three
  lowest dice on the gadgets, rising from the top card, and go on to the final result.
- Right: each row shows the round, what happened and the three scores, as it does at 768 and 1024 wide.
- Seen: only "Round" and "What happened" show, and breakfast's name runs to the edge on one line. The
  scores appear only if the table itself is swiped sideways. All three are out of sight at 780 to 844
  wide, two at 900, and Theo's at 1000. With that way of playing, 4 of houses 1 to 60 lose a column at
  820. The widths depend on the font.

### For the owner to decide

- **Should a rehearsal be silent when people share the device?** With sound on, it plays the secret plan
  to those who were told to look away. Each gadget has its own note, once for each slot that it talks.
  With two people in house 7, Robin's rehearsal opens with one C if the 3 is on the laptop, three Ds if
  it's on the car, and two Es if it's on the toaster. README.md says that the tests of secrecy leave
  sound out.
- **Should a finger be able to look at a gadget without changing the plan?** The caption says "Point at
  a gadget to see who it can't hear", but a tap on one of yours takes its die off. And a rival's gadget
  that was tapped to look at it takes the next of that rival's dice that's tapped. So after a look at
  Nan's scale and then Theo's TV, tapping Nan's 12 and then her baby monitor leaves the 12 on the scale.
  The hints do say what's waiting for a die.
- **Should a screen reader be told which dice were played?** The timeline and the badges are hidden from
  it, and the slider is only a number. It gets the scores and the commentary, but no rival's wait.
- **Should the house stay in view on a phone?** At 360 by 640, tapping a crash "to see it again" moves
  the playhead while the house is off the top of the screen. On its side, at 844 by 390, a round plays
  with the bottom of the house and all of the timeline out of sight, and "Everyone else, look away" is
  above the top when the device is passed.
- **May speech bubbles cover each other?** At 360 wide, over a quarter of a message was hidden in 15 of
  1,581 slots with several talkers. In house 41, played as in bug 2, lunch's slot 6 reads "the lost s".

### What was tried

- The released site in Chromium, by mouse, keys and emulated touch. All 9,999 houses were started there.
  Each drew its nine gadgets, with five or six blind spots for each rival, in under 0.2 seconds. With
  the processor slowed six times, no press in a whole game took a second.
- Quitting and killing the browser, going Back to a cached page after another tab had moved on, and a
  whole game with site data blocked, which plays on and says that it can't save.
- A whole game by keys alone, and the timeline's keys during playback and around a what-if. Escape and a
  second finger during a drag, and a right click on a die. In houses 1 to 300 at 360 wide, no gadget's
  dice or label take more than a sliver of another's taps or drops.
- Tablets, a phone on its side, low windows, forced colors, the accessibility tree, and the notes that
  are sent to the speaker.
- Not tried: other browsers, a real phone and a real screen reader. The figures weren't modeled again.
