# Reviews

## 2027-01-09, at 1f03712

Two bugs, both in the timeline's controls. No wrong score, odds or par was found.

### Bugs

**1. On a phone, scrolling over the timeline stops the round and skips ahead in it.**

- Input: a touch screen of 360 by 640. In house 7, against a dozy Nan and a sharp Theo, put 3 on the
  laptop, 9 on the car and 7 on the toaster, and press "Everyone talk!". During slot 1, put a finger on
  the timeline, four fifths of the way across, and swipe straight up to scroll to the commentary.
- Right: the page scrolls and the round plays on, as it does after the same swipe on the house. The
  finger never moved along the timeline, which fills the lower third of the screen, and the commentary
  and "Next round" are both below it.
- Seen: the page scrolls, but playback also pauses and jumps to "Slot 18: the car is talking." The
  scores jump from 0, 0 and 0 to the round's result of 1, 0 and 3, so the round is given away unwatched.
  It's the same at 390 by 844. This was Chromium's touch emulation, and not a real phone.
- In a test with `add_touch_screen()`, run with `--browser`, the swipe is
  `finger_down(css(".track"), 206.0, 200.0)`, `finger_move(css(".track"), 206.0, 50.0)`, `finger_up()`.

**2. The left half of the timeline's first slot ignores clicks.** This one is slight.

- Input: the same round at 1280 by 800, with a mouse. Skip to the end, click the first crash, and then
  click anywhere in the left half of slot 1's column.
- Right: the playhead goes to slot 1, since a click on either half of any other slot goes to that slot.
- Seen: it stays on slot 11. That half is about 24 pixels wide.

### For the owner to decide

- **Should "Play again in a new house" be able to wipe a result that has only just appeared?** At 1280
  by 800, and on a tablet at 1024 by 768, it appears right where "See who won" was. A true double click
  is ignored. But a second click or tap half a second later replaces the finished game without a
  question, and its awards, pars and house number can't be brought back.
- **Pars wait for all three plans,** though the ticket shows each as it's locked in. With two people,
  no box had a par once Robin had locked in. README.md asks about this, and gives its reason.
- **A plan can be found out on purpose.** While Nan plans, Robin's locked plan is in the browser's
  storage as plain text. And the computers repeat their plans in a house, so a person can start it
  again and play what the what-if told them. README.md admits both.
- **A saved game that's cut short gives way to a new one,** and the page doesn't say so.

### What was tried

- 106 whole games in Chromium, including houses 1 and 9999, with random players, plans and guesses. The
  page was compared with a separate model that reads only the drawn brick, the dice, the messages and
  the saved plans. Hearing, every timeline cell, scores, odds, dangers, rehearsals, what-ifs, crash
  costs, pars and awards all agreed, and a round's name spoke of the movie just when it was lost.
- Double clicks and double taps on five buttons that change the screen, at seven screen sizes, and a
  held Enter. Drags that swap, miss, land on a rival or are canceled. Odd house numbers.
- A second tab that's rehearsing or has New game open while the first moves on, a whole game with the
  storage full, and storage that's cleared during a game.
- Planning, playback and the final result at five widths from 320 to 961. Nothing ran off the side.
- Not tried: other browsers, a screen reader, and how the sound sounds.
