# Not the Top Yet

A navigation trainer for hill walkers. You cross an invented mountain in mist, with a contour map, a compass and no position marker. You see 60 m of ground, your steps drift, and at least every eight steps you mark where you think you are. When you say "this is the top", the review lays your real track over the one you believed, and shows the ground that should have warned you. Every mountain has a false top. You can also practise the way down, past the crags.

## Running it
It needs a terminal of at least 80 by 24, with colour and a font that has Braille patterns. A larger one gets a finer map.

    stet build
    tmp/main             # a random mountain
    tmp/main --seed 1    # a particular one
    tmp/main --descent   # the way down, with or without --seed and --keys

It opens with a page of help. When you quit, it prints the seed and the keys that you pressed, which repeat the walk or let you go on with it. This one ends on a false top, and opens its review:

    tmp/main --seed 1 --keys DaawwwwwwwwmDDwwwwmwwwwwwwwmDDwwwwmwwwwwwwwmDDwwwwmwwwwty

| Key | Walking | Marking | Review |
|-|-|-|-|
| ↑ ↓, or w s | step 30 m, turn round | move the pencil 20 m | change clue |
| ← →, or a d | turn 10° | move the pencil 20 m | change mark |
| the same with Shift | turn 90° | move it 100 m | |
| m, Enter or Space | pick up the pencil | mark this place | |
| f | hide or show the figures round the mist | the same | |
| Esc or x | | put the pencil down | |
| t, then y | say that this is the top (not on a descent) | | |
| g, then y | give up | | |
| n | | | next mountain |

z zooms the map, h or ? shows the help, and q quits.

The review cites only what you were shown, which means what's on the screen for a step, at or before your mark. Keys that are replayed or typed ahead count, though their screens may never be painted. So after those it can cite a mist that you didn't get to see.

With the figures hidden, you can practise on the look of the slope alone. The review's mist always has them, but it holds a step's figures against a mark only if they were showing at that step, however briefly, before you made the mark. If only hidden figures rule a mark out, it gets "no clear clue", and its page shows you the step that had them.

### Which tops get a •
The map keeps a height every 20 m. One of those grid points gets a • just when it isn't the summit, which has the ▲, and it's higher than every other grid point in a square that reaches 80 m east, west, north and south of it. Ground past the fence counts, and a tie isn't higher. Other lettering may cover a •.

The notebook goes only by the 60 m that you can see, and allows a few metres of higher ground. So it may say "top" on a small top that has no •, and is far from any.

### The way down
With `--descent` you start on the summit, and look for a hut, H, where the S was. Ground of 23° or more is a crag: it's grey on the map, and a ^ in the mist. A step that ends on one leaves you cragfast, and any other step that ends within 60 m of the hut gets you down safely. Either opens the review. This walk ends on a crag, and ← then shows the mist that should have warned you:

    tmp/main --descent --seed 11 --keys DawwwwwwwwmDDddwwmwwwwwwwwmDDddWWmww

## What's proved
The proofs are about heights, the notebook and the review's verdicts. They hold on the way up and on the way down, and they don't rule out a crash. They don't cover what's drawn, so that the screen shows these things rightly is only tested. So is what each key does, apart from f.

Heights are kept at grid points, 20 m apart, and you see the ground from the one nearest to where you really are. Heights in the mist, and the distances that judge you, are rounded to the nearest metre.

**The ground**
- The map and the mist use the same height at each grid point. Between grid points, the map is no higher or lower than the four around it. That it slopes evenly there is only tested.
- Nowhere on the map is above the summit.
- The notebook keeps each step's whole view, and no other ground: the slope, the eight figures, and every grid point less than 64 m from yours. Its heights are the map's. Working out a slope's angle and direction is only tested.
- No step is named "top" if a grid point in its view is more than 3 m up.
- On the summit's own grid point, a step is named "top" just when six or more of its figures are below zero.

**The walk**
- You set out from the S, or on a descent from the summit.
- A step drifts at most 6 m east or west of the notebook's reckoning, and 6 m north or south. That the notebook has the heading that you steered, and reckons by it, is only tested.
- You never go more than eight steps without a mark. That only a due mark or the fence refuses a step is only tested.
- A mark is for the step that you've reached, and a call of the top is a mark on the summit. That any other mark goes where the pencil was is only tested.
- No entry or mark is changed afterwards, except to record that you've shown a step's figures.
- A walk starts with the figures showing. While you're walking or holding the pencil, f hides or shows them, and no other key does before the review.
- f never moves you, turns you, moves the pencil or makes a mark. That it doesn't change where your later steps end is only tested.
- A step's figures count as shown just when they were showing at some time while you stood there. For a mark at that step, that has to be before you made it.
- Your true track is given out, and the review is open, just when the walk is over. The review has that very track, and the walk can't change any more.

**The way down**
- A step leaves you cragfast just when the notebook gives its slope as 23° or more. Any other step gets you down safely just when it ends 60 m or less from the hut.
- Either ends the walk, with no new mark. No other step ends a walk, and none does on the way up.
- The review has a crag to show just when you're cragfast. It names the step before your last, the notebook's last heading, and the grid point that stopped you.
- That grid point was a ^ in your mist one step before, unless it's the summit's own, which is under the @. That your first step always leaves the summit's grid point is only tested, and so is that the crag was grey on the map.

**The review**

A sight *rules a mark out* if no grid point near where the mark puts that step could pass for it:
- "Near" is a square, and not a circle. It reaches 40 m east, west, north and south, plus 6 m for each step since, and its sides move to the nearest grid points. So ground in a corner, 57 m away or more, can excuse a mark.
- Ground passes for a slope if it's within 4° of it, and falls the same way to within one point of the compass. The way doesn't matter if either looks level.
- It passes for two opposite figures if each is within 4 m, and for the fence if that side of it is in sight.

These are proved:
- Every clue is something that you saw: a slope from the eight latest notebook entries, or the fence or two shown figures from where you made the mark. If you called it the top, the figures may be from any of your last 24 steps.
- Every clue rules the mark out, or else is from what you wrongly called the top: higher ground that you saw there, or the notebook's line, if that didn't say "top" and you'd been shown no figure above zero.
- Each of those eight slopes that rules the mark out is cited.
- If a pair of those shown figures rules it out, the last clue is such a pair, from the latest step that has one. Which of that step's pairs it is, and that there's only one, are only tested.
- A mark has a clue if you were less than 50 m from a side of the fence, and put it 100 m or more from that side. So has a wrong call of the top, if you'd been shown a figure above zero there, or the notebook didn't name that step "top". For such a step, the first clue is the higher ground or the notebook's line. Other wrong marks may have no clue.
- A wrong mark with no clue names a step just when a pair of hidden figures rules it out, going back as far as for shown ones. It names the latest step that has such a pair. No other mark names one.
- A mark is "contradicted" just when it has a clue. It's "right" just when it's 40 m out or less, and then it has none.
- On the way up, the summary says "on a false top" just for a top that's more than 60 m from the summit. That it's your last step that the summary describes is only tested.

The compiler also checks that the code which turns a seed and keys into a walk uses no clock, terminal or outside source of chance.

## What's checked as it runs
A mountain is passed over unless it has a false top, and its summit is at least 60 m inside the fence. The proof that the summit is named "top" relies on that distance. That a seed always finds such a mountain is only tested.

Each step is checked to aim no more than 30 m east or west, and 30 m north or south. The proof that a crag was in your mist relies on that.

## What's only tested
Besides the jobs named above:
- Everything that's drawn. The tests read the screen back, with its colours:
  - The map: that contours, their labels and the tops' heights are true, and so is the scale, and which tops get a •. At any size, what's drawn for a place on the fence is on the paper.
  - The marks' numbers: that each shows if there's room for it, and that one that's left out changes nothing else on the map, against a slow model.
  - The crags: that a cell is grey just when some place in it is a crag, at any size and zoom, against a model that tries every place. With 24-bit colour, 256 colours or 16, nothing else is grey, and what's drawn on the grey shows.
  - The mist: that its arrows, crags, shades, figures and fence agree with the map where you really are, and that the notebook prints each step's slope and name.
  - Hidden figures: that none is on the screen until the review, that nothing else on it changes, that the review's mist has them, and that a mark's page tells you when only they rule it out.
  - The compass, on every heading.
  - The review: where each track and symbol is, and its colour, that no track hides a top's •, that no track or mark's number hides the H, and that its words name just the symbols that show.
  - That the tracks' colours mean the same with 24-bit colour, 256 colours or 16.
  - Each clue: that its words match what you were shown and fit at 80 by 24, that its mist is the one you saw at its step, and that it quotes the map rightly.
- That the screen doesn't give away where you are. Two walkers who drift apart on an even slope have to see the same screens, even if one is nearer to the hut.
- That the review says "Well done", or "THE TOP!", just when the distance that it prints is 40 m or less.
- The words of a descent's summary, and of the crag's page.
- The table of compass points, and the rest of the rules that name a landform.
- What each key does, and that a replay gives the same walk, at any terminal size.
