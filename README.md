# Everyone Talks at Once

A dice game about nine household gadgets that share one wireless signal. Low numbers go first, brick
walls hide neighbors from each other, and a timeline shows exactly how the toaster ruined the movie.
Play against two computer rivals, or pass the device between two or three people.

It's a web page of HTML and SVG, written in Stet. Stet's pages are experimental, and this one has
only been tried in Chromium. It needs Node 22.15 or later to run and to test.

    stet run --watch    # serves it at http://127.0.0.1:8080
    stet test           # checks the code and runs its tests
    stet prove          # proves its claims
    stet release        # writes the site to site/dist

## How to play

1. Roll four twelve-sided dice. Everyone sees everyone's dice.
2. Secretly drag or tap three of them onto your three gadgets, as their waits. Point at any gadget to
   see who it can't hear.
3. Watch the round. Scrub the timeline, click a crash to see it again, or watch what a better plan
   would have done.

There are five rounds, from breakfast to movie night, and the most points wins. The browser keeps the
game between visits, but not dice that you haven't locked in.

## The rules

The brief left these details open, so they were decided here.

- A gadget counts its die down by one in each slot in which it hears nobody, and then sends its whole
  message, once. Gadgets that reach zero together both talk.
- Two gadgets hear each other unless the straight line between their centers touches any part of a
  brick wall as it's drawn, even an edge or a corner. A gadget holds back only for those that the
  floor plan shows it can hear. No house has a green line so close to brick that it seems to touch.
- A message scores its length if no other transmission shares any of its slots. It makes no
  difference whose that is, or where in the house.
- In each round, every player has messages of the same three lengths. Every player's gadgets have
  five or six blind spots between them, and a tie for the most points is a shared win.
- A house's number settles its rooms, its dice and the computers' plans. So friends can compare
  scores, and someone who plays a number twice knows what's coming.
- A round that's been played never changes its score. If a new version of the page would score saved
  games differently, they give way to a new game.

## What's proved

- **Scoring.** A message scores its length if none of its slots overlaps another transmission, and
  otherwise nothing. A player's score for a round is the sum for their three gadgets.
- **Waiting.** A gadget starts after the die that its owner gave it, plus one slot for each in which
  it heard someone talking, and for no other reason. It never cuts in on a gadget that it can hear.
  The lowest die is never held up, and nor is a gadget that hears nobody.
- **Hearing.** Two gadgets hear each other just when no point of the line between them is on a brick
  wall's rectangle, and that goes both ways. That the page draws those rectangles is only tested.
- **Secrecy.** A computer's plan is worked out from the game's setup and the round alone, before any
  person plans. Locking in a plan changes nobody else's, and can't be done twice. The game gives the
  plans out to be played only once all three are in.
- **Dice.** No die is ever on two gadgets.

The proofs are about calls that return. That a round always ends is only tested.

## What's only tested

- Everything that the page draws and says, including the timeline, the commentary, the totals, the
  awards and the what-if. Page tests read these back, and compare them with rounds that were worked
  out separately.
- That the lines, shadows, captions and cards agree with the brick, as measured in a browser for a
  few houses. Shadows and the room around green lines are also tested on a sample of all houses. The
  browser's measurements leave out strokes, so that a brick's outline stays inside it was only seen
  in pictures.
- That saved games keep their scores. A test holds a checksum of 2,000 rounds, and fails if they
  score differently, as a reminder to change `save_key`.
- That the second person at a shared device is shown nothing of the first one's plan. Locked plans
  are in the browser's storage, so someone with the developer tools could look.
- That a house's rooms fill it and can all be reached. Its fairness is checked each time that one is
  generated.
- That the dice are even, and that a sharp rival beats a dozy one, which beats chance.
- Saving, two tabs, dragging, touch and a phone's screen. Tests turn the sound on, but don't listen.

## The code

| In site/src | What it has |
|-|-|
| rules/ | The game, with no page in it. Start with air.stet, floor_plan.stet and game.stet |
| session.stet | The game that's being played, and saving it |
| views/ | The three screens, which are planning, replay and finale, and their parts |
| sound.stet | A note for each gadget |

It uses Stet's look, icons, dialog and data table, and the dragging helper from extra/sortable. It
leaves out Sortable's lists, since a die goes into one socket and not into an order. The timeline is a
drawing with a playhead, so it isn't a data table. There are no tooltips, since the caption under the
house does that job for a finger too, and no shortcuts, since every control takes the usual keys.
