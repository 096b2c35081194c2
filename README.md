# Not the Top Yet

A navigation trainer for hill walkers. You cross an invented mountain in mist, with a contour map, a compass and no position marker. You see 60 m of ground, your steps drift, and at least every eight steps you mark where you think you are. When you say "this is the top", the review lays your real track over the one you believed, and shows the ground that should have warned you. Every mountain has a false top. You can also practise the way down, past the crags.

## Running it
It needs a terminal of at least 80 by 24, with colour and a font that has Braille patterns. A larger one gets a finer map.

    stet build
    tmp/main             # a random mountain
    tmp/main --seed 1    # a particular one
    tmp/main --descent   # the way down, with or without --seed and --keys

It opens with a page of help. When you quit, it prints the seed and the keys that you pressed, which repeat the walk or let you go on with it. This one ends on a false top, and opens its review:

    tmp/main --seed 1 --keys DaawwwwwwwwmDDwwwwmwwwwwwwwmDDwwwwmwwwwwwwwmDDwwwwmwwwwty

| Key | Walking | Marking | Review |
|-|-|-|-|
| ↑ ↓, or w s | step 30 m, turn round | move the pencil 20 m | change clue |
| ← →, or a d | turn 10° | move the pencil 20 m | change mark |
| the same with Shift | turn 90° | move it 100 m | |
| m, Enter or Space | pick up the pencil | mark this place | |
| f | hide or show the figures round the mist | the same | |
| Esc or x | | put the pencil down | |
| t, then y | say that this is the top (not on a descent) | | |
| g, then y | give up | | |
| n | | | next mountain |

z zooms the map, h or ? shows the help, and q quits.

The review cites only what you were shown, which means what's on the screen for a step, at or before your mark. Keys that are replayed or typed ahead count, though their screens may never be painted. So after those it can cite a mist that you didn't get to see.

With the figures hidden, you can practise on the look of the slope alone. The review's mist always has them, but it holds a step's figures against a mark only if they were showing at that step, however briefly, before you made the mark.

### The way down
With `--descent` you start on the summit, and look for a hut, H, where the S was. Ground of 23° or more is a crag: it's grey on the map, and a ^ in the mist. A step that ends on one leaves you cragfast, and any other step that ends within 60 m of the hut gets you down safely. Either opens the review. This walk ends on a crag, and ← then shows the mist that should have warned you:

    tmp/main --descent --seed 11 --keys DawwwwwwwwmDDddwwmwwwwwwwwmDDddWWmww

## What's proved
The proofs are about heights, the notebook and the review's verdicts. They hold on the way up and on the way down. They stop where those are turned into what's on the screen, and they don't rule out a crash.

**The ground**
- The height that the map samples at a grid point is the one that the mist uses. Between grid points it's no higher or lower than the four around it, and that it slopes evenly there is only tested. Nowhere on the map is above the summit.
- Each notebook entry keeps the whole view from the grid point nearest to where you really were: the slope, the eight figures, and every grid point less than 64 m from it. It holds no other ground, and its heights are the map's, to the nearest metre. Working out a slope's angle and direction is only tested.
- So no step of a walk is named "top" if one of those grid points is more than 3 m up, to the nearest metre.
- A step whose nearest grid point is the summit is named "top" just when six or more of its figures are below zero. That needs the summit to be at least 60 m inside the fence, which is checked as each mountain is made.

**The walk**
- You set out from the S, or on a descent from the summit, and drift from the notebook's reckoning by at most 6 m a step east or west, and 6 m north or south. That the reckoning follows your heading is only tested.
- You never go more than eight steps without a mark. A mark is for the step that you've reached, and is kept where you put it, or on the summit if you called it the top. No entry or mark is changed afterwards, except to record that you've shown a step's figures.
- A walk starts with the figures showing. Until the review, only f hides or shows them, and it does so unless you're being asked yes or no. It never moves you, turns you, moves the pencil or makes a mark. That it doesn't change where your later steps end is only tested.
- A step's figures count as shown just when they weren't hidden at some time while you stood there, and for a mark at that step, just when that was before you made it. That they're drawn just when they aren't hidden is only tested.
- The walk gives out its true track, and the review is open, just when the walk is over. The review has that very track, and is of that walk, which can't change any more.

**The way down**
- A step leaves you cragfast just when it's on a descent and the notebook gives its slope as 23° or more. It gets you down safely just when it's any other step of a descent that ends 60 m or less from the hut, to the nearest metre. Either ends the walk with no new mark, and no other step ends it.
- The review has a crag to show just when you're cragfast. It names the step before your last, your last heading, and the grid point that stopped you. That step's view had that grid point, inside the fence and at 23° or more, and the mist's symbol for such ground is ^, except under the @. Only the summit could be a crag under the @. That your first step leaves the summit's grid point, and that the right ^ is drawn and lit, are only tested.
- That the crag was grey on the map is only tested.

**The review**
- Each clue against a mark is a slope from the eight latest notebook entries, or two figures or the fence from the mist where you made the mark. If you called it the top, the figures may be from any of your last 24 steps. Figures are cited only if they count as shown. Either no grid point within reach of where the mark puts that step could pass for it, or it's higher ground that you saw from what you called the top.
- The reach is 40 m, and 6 m for each step since. Ground passes for a slope that's within 4° and, unless either looks level, one point of the compass. It passes for two figures that are each within 4 m.
- Each of those eight slopes that rules the mark out is cited. If any opposite pair of those shown figures does, the last clue is such a pair, from the latest step that has one. Which of that step's pairs it is, and that there's only one, are only tested.
- A mark has a clue if you were less than 50 m from a side of the fence and put it 100 m or more from that side, or if you wrongly called it the top where you'd been shown a figure above zero. Nothing says that every wrong mark has one.
- A mark within 40 m of the truth has no clue against it, and a mark's verdict is "contradicted" just when it has a clue. With no clue, it's "right" just when it's 40 m out or less, to the nearest metre.
- On the way up, the summary's words for where you stopped are "on a false top" just for a top that's more than 60 m from the summit, to the nearest metre. That the summary asks about your last step is only tested.

The compiler also checks that the code which turns a seed and keys into a walk uses no clock, terminal or outside source of chance.

## What's checked as it runs
A mountain is passed over unless it has a false top, and its summit is at least 60 m inside the fence. That a seed always finds one is only tested.

Each step is checked to aim no more than 30 m east or west, and 30 m north or south. The proof that a crag was in your mist relies on that.

## What's only tested
Besides the jobs named above:
- Everything that's drawn. The tests read the screen back, with its colours:
  - The map: that contours, their labels and the tops' heights are true, and so is the scale.
  - The crags: that a cell is grey just when some place in it is a crag, at any size and zoom, against a model that tries every place. With 24-bit colour, 256 colours or 16, nothing else is grey, and what's drawn on the grey shows.
  - The mist: that its arrows, crags, shades, figures and fence agree with the map where you really are, and that the notebook prints each step's slope and name.
  - Hidden figures: that none is on the screen until the review, that nothing else on it changes, and that the review's mist has them.
  - The compass, on every heading.
  - The review: where each track and symbol is, and its colour, that no track hides a top's •, that no track or mark's number hides the H, and that its words name just the symbols that show.
  - That the tracks' colours mean the same with 24-bit colour, 256 colours or 16.
  - Each clue: that its words match what you were shown and fit at 80 by 24, that its mist is the one you saw at its step, and that it quotes the map rightly.
- That the screen doesn't give away where you are. Two walkers who drift apart on an even slope have to see the same screens, even if one is nearer to the hut.
- That the review says "Well done", or "THE TOP!", just when the distance that it prints is 40 m or less.
- The words of a descent's summary, and of the crag's page.
- The table of compass points, and the rest of the rules that name a landform.
- What each key does, and that a replay gives the same walk, at any terminal size.
