# Notes

## Rules that must always hold
They're in the walker's words. Each holds on the way down too, wherever it applies.

1. The map never lies: its contours and the slopes I see in the mist come from the same heights, and nothing on it is higher than the summit.
2. Nothing tells me where I really am until the walk is over.
3. My steps drift, but only a little.
4. The same seed and keys give me exactly the same walk.
5. The review calls my guess contradictory only by citing something that I was shown, at the step that it names. "Shown" means on the screen for that step, at or before the mark. So hidden figures never make a mark "contradicted", and I'm told that they rule it out only if they do.
6. A guess that was right is never called contradictory.
7. If I wrongly call a place the top, the call is contradicted whenever my notebook didn't name that place "top", or a pair of figures that I was shown in my last 24 steps rules it out. In the second case, the review cites such a pair.
8. I'm never told that I stopped on a false top when I was within 60 m of the summit.
9. The notebook never says "top" where the mist shows ground more than 3 m above me. On the summit itself, it does say so if at least six of the figures round the mist are below me.
10. I'm never cragfast on ground that the map didn't show as grey, or that wasn't a ^ in my mist one step before.
11. While the figures are hidden, none of them is on the screen until the review opens. Pressing f never moves me, turns me, moves the pencil or changes where my later steps end.
12. No track hides a top's •.
13. A mark's number that's left out changes nothing else on the map.

## Other rules
These are the ones that neither SPEC.md nor README.md gives.

### The mountain and the walk
- The map is 2,000 m by 1,600 m, with a fence round it. A step into the fence is refused.
- The false top is nearer to the S than the summit is. It may be off to one side, and not on the way up.
- Heights slope evenly between grid points, so a place is no higher or lower than the four around it.
- She veers to one side all through a walk, stumbles a little, and slips downhill. The seed decides the side.
- The pencil starts on her last mark. She may mark early, or twice at one step, and each mark is judged.
- While the terminal is under 80 by 24, keys other than those that quit are ignored. They aren't recorded, and nor are those that she presses to open and close the help.
- The next mountain has the next seed, and seed 0 follows the largest. Nothing is saved.

### The mist and the notebook
- There's no altimeter: the mist shows heights only relative to her feet.
- The mist shows every grid point that's less than 64 m from hers. Ground under 3° looks level.
- A place is a "top" if no figure is above her, at least six of the eight are below, and no ground in the mist is more than 3 m up, to the nearest metre. Hidden figures count, and so does ground past the fence. The review uses the notebook's names.
- A hidden figure leaves just its compass point, where its label starts, and the one nearest her heading is still lit. Nothing else on the screen changes.
- When she's asked yes or no, f only answers no. In the review it does nothing, and the mist always has its figures. It's recorded among the keys even then.

### The map
- Contours are 25, 20 or 10 m apart, depending on the scale, which is finer on a larger terminal. They're brown, or black on a terminal with only 16 colours.
- A grid point gets a • just when it isn't the summit, and it's higher than every other grid point in a square that reaches 80 m east, west, north and south of it. Ground past the fence counts, and a tie isn't higher.
- Until the review, the zoomed map follows the pencil or her last mark. So a crag that's near her can be out of its view.
- A height that a mark or a track would partly cover is left out. So is a mark's number that would run into a later one that's drawn, or share a cell with the ▲, the H, the summary's @ or the pencil's cross.
- S, H, ▲, @, X, !, ?, a mark's number, another top's height and the pencil's cross may hide a •. No track hides the ▲ or the H, but @, X, !, ? and the cross may.
- A place on the fence is on the map. At any size, its symbol, its height, its mark's number and its grey are on the paper, and so are a track through it and the middle of the pencil's cross. Only the cross's arms, and a believed track that strays past the fence, can leave the paper.

### The review
- The believed track keeps the shape that she steered, stretched to meet each mark.
- If an ascent ends more than 40 m from the summit and no more than 60 m, by the distance that's printed, the summary says that she stopped "just short" and names no landform. That goes for giving up too.
- Keys that are replayed or typed ahead count as showing her their screens, though those may never be painted.
- A clue against the map needs a plain difference: more than 4°, more than one point of the eight-point compass, or more than 4 m in either of two opposite figures. The way that a slope falls doesn't matter if either looks level.
- That difference has to hold at every grid point near where the mark puts that step. "Near" is a square that reaches 40 m east, west, north and south, plus 6 m for each step since, and its sides move to the nearest grid points. So ground in a corner, 57 m away or more, can excuse a mark.
- A call of the top answers for the figures of its last 24 steps, whatever marks lie between.
- Only one pair of figures is cited against the map. It leads with the figure that differs most from the map where the mark puts that step. If that's beyond the fence, any pair that rules the mark out will do.
- Against a wrong call of the top, a figure that she was shown there is a clue if it's above zero, however small. Otherwise the notebook's line for that step is one, unless it says "top". Either is the first clue. Higher ground inside the mist counts only through that name.
- A fence that's in the mist where she makes a mark is a clue, if the mark is 100 m or more from that side. Seeing no fence isn't one. Slopes and the fence are clues even while the figures are hidden.
- If only hidden figures rule a mark out, it gets "no clear clue", and its page shows their step's mist with no figure lit. Its map has no ! or ?, and the summary doesn't say that anything should have warned her.
- On a mark's page, a cell shows the first of @, X, ! and ? that's in it. The words name only the symbols that show.

### A descent
- It's the same mountain. She starts at step 0 and heading 000°, and n starts the next mountain's descent. Only where a step ends counts, and the review opens at once.
- t does nothing, on any page: it doesn't even answer "no" to giving up. It's still recorded among the keys.
- Only a descent has crags, and they're never a clue against a mark. A place is a crag if the notebook would give its slope as 23° or more, so it goes by the nearest grid point.
- A cell of the map is grey just when some place in it is a crag, on every page, zoomed or not. What's drawn in it still shows, and the grey stands out from the paper even with 16 colours. Contours are darker on it. With 256 colours the paper is a little yellower than on the way up, so that none of it is grey.
- The mist has ^ in place of a crag's arrow, in the review too. The @ and the fence's # stay. It never shows the hut, and nothing says that she's near it.
- The summary measures from the hut. If she gave up, it has the notebook's name for the ground. It never says "false top" or "just short".
- The crag's page comes after the marks'. It shows the mist from one step before, with the ^ that she stepped on lit, the nearest compass point from the @ to that ^, and her last step's heading. Its map has both tracks and an @ where she stopped, and z zooms on that.
