# Notes

## Open questions
- Is a mark's number "left out" when the summary's @ or the pencil's cross is on it? I've taken it so, since it isn't on the screen, and rule 18 would otherwise fail there. So with `--seed 1 --keys mmDwmddmgy`, the @ is on mark 2, and mark 1 shows beside it.
- May one top's height hide another top's •? It does with `--seed 63401` at 80 by 24, though a height isn't among the things below that may. It's left as it is, since the map's tops were to be left alone.

## Rules that must always hold
Each holds on the way down too, wherever it applies.

1. The map never lies: its contours and the slopes I see in the mist come from the same heights, and nothing on it is higher than the summit.
2. Nothing tells me where I really am until the walk is over.
3. My steps drift, but only a little.
4. The review calls my guess contradictory only by citing something that I was shown, at the step that it names. "Shown" means on the screen for that step, at or before the mark.
5. A guess that was right is never called contradictory.
6. The same seed and keys give me exactly the same walk.
7. I'm never told that I stopped on a false top when I was within 60 m of the summit.
8. The notebook never says "top" where the mist shows ground more than 3 m above me.
9. Standing on the summit itself, the notebook says "top" if at least six of the figures round the mist are below me.
10. If I wrongly call a place the top, and a pair of figures that I was shown in my last 24 steps rules that out, the review cites such a pair.
11. No track hides a top's •.
12. I'm never cragfast on ground that the map didn't show as grey, or that wasn't a ^ in my mist one step before.
13. While the figures are hidden, none of them is on the screen until the review opens.
14. f never moves me, turns me, moves the pencil or changes where my later steps end.
15. Apart from the help, a walk on which I never press f is just as it would be with no such key.
16. If I wrongly call a place the top, and my notebook didn't name it "top", the call is contradicted.
17. Hidden figures never make a mark "contradicted", and I'm told that they rule it out only if they do.
18. A mark's number that's left out changes nothing else on the map.

## Other rules
- The map is 2,000 m by 1,600 m, with a fence round it. A step into the fence is refused. The summit is at least 60 m inside it.
- The false top is nearer to the S than the summit is. It may be off to one side, and not on the way up.
- There's no altimeter: the mist shows heights only relative to her feet.
- She veers to one side all through a walk, stumbles a little, and slips downhill. The seed decides the side.
- Ground under 3° looks level.
- While she's walking or holding the pencil, f hides the eight figures, or shows them again. They stay so until the next such f, and every mountain starts with them showing. When she's asked yes or no, f only answers no. In the review it does nothing, and the mist always has its figures. It's recorded among the keys on every page but the help.
- A hidden figure leaves just its compass point, where its label starts, and the one nearest her heading is still lit. The rest of the mist and the notebook don't change, so hidden figures still count towards the name "top".
- A place is a "top" if no figure at the edge of the mist is above her, at least six of the eight are below, and no ground in the mist is more than 3 m up, to the nearest metre. Ground past the fence counts, since the mist shows it. The review uses the notebook's names.
- A mark, or a call of the top, is right just when its printed distance is 40 m or less.
- A clue against the map needs a plain difference: more than 4°, more than one point of the eight-point compass, or more than 4 m at the edge of the mist. It has to hold everywhere within 40 m of where the mark puts that step, plus 6 m for each step since.
- Slopes go no further back than the notebook's eight steps. A pair of figures comes from the mark's own step, or for a call of the top, from that step or the 23 before it, whatever marks lie between.
- A step's figures can be a clue only if they were showing at some time while she stood there, however briefly, and before she made the mark. Showing them after a mark doesn't count against that mark, nor does showing them at another step. Slopes and the fence are clues either way.
- Only one pair is cited against the map, as the last clue. It's from the latest step that has one that she was shown, and leads with the figure that differs most from the map where the mark puts that step. If that's beyond the fence, any pair that rules the mark out will do.
- Against wrongly calling a place the top, any of the eight figures where she calls it is a clue if she was shown it and it's above zero, however small. Otherwise the notebook's line for that step is one, unless it says "top". Either is the first clue, and the others follow. Higher ground inside the mist counts only through that name.
- A fence that's in the mist where she makes a mark is a clue, if the mark is 100 m or more from that side. Seeing no fence isn't one.
- A wrong mark with no such clue is reported as "no clear clue". If a pair of hidden figures would have been cited had they been showing, its page says so, names that step and shows that step's mist, with no figure lit. Its map has no ! or ?, and the summary doesn't say that anything should have warned her.
- The pencil starts on her last mark, and the zoomed map follows the pencil or that mark.
- She may mark early, or twice at one step, and each mark is judged. Saying that this is the top counts as a mark on the summit.
- If an ascent ends more than 40 m from the summit and no more than 60 m, by the distance that's printed, the summary says that she stopped "just short" and names no landform. That goes for giving up too.
- The believed track keeps the shape that she steered, stretched to meet each mark.
- Contours are 25, 20 or 10 m apart, depending on the scale. A height that a mark or a track would partly cover is left out. So is a mark's number that would run into a later one that's drawn, or share a cell with the ▲, the H, the summary's @ or the pencil's cross. The map is then just as if that mark had no number.
- S, H, ▲, @, X, !, ?, a mark's number and the pencil's cross may hide a •. No track or mark's number hides the ▲ or the H, but @, X, !, ? and the cross may.
- A place on the fence is on the map. At any size, its symbol, its height, its mark's number and its grey are on the paper, and so are a track through it and the middle of the pencil's cross. Only the cross's arms, and a believed track that strays past the fence, can leave the paper.
- Contours are brown, or black on a terminal with only 16 colours.
- On a mark's page, a cell shows the first of @, X, ! and ? that's in it. The words name only the symbols that show.
- While the terminal is under 80 by 24, keys other than those that quit are ignored. They aren't recorded, and nor are those that open and close the help.
- The next mountain has the next seed, and only the last mountain's keys are printed. Nothing is saved.

## Other rules of a descent
- It's the same mountain. She starts on the summit, at step 0 and heading 000°, and the hut is where the S would be. n starts the next mountain's descent.
- t does nothing, on any page: it doesn't even answer "no" to giving up. It's still recorded among the keys.
- A place on the map is a crag if the notebook would give its slope as 23° or more, so it goes by the nearest grid point. Only a descent has crags, and they aren't a new kind of clue against a mark.
- A cell of the map is grey just when some place in it is a crag, on every page, zoomed or not. What's drawn in it still shows, and the grey stands out from the paper even with 16 colours. Contours are darker on it. With 256 colours the paper is a little yellower than on the way up, so that none of it is grey.
- The zoomed map still follows her last mark and not her, so a crag that's near her can be out of its view. The whole map always has it.
- The mist has ^ in place of a crag's arrow, in the review too. The @ and the fence's # stay. It never shows the hut, and nothing says that she's near it.
- Only where a step ends counts. A step that ends on a crag is taken, and she's cragfast. Any other step that ends 60 m or less from the hut, to the nearest metre, gets her down safely. Both open the review at once, and add no mark.
- The summary measures from the hut. If she gave up, it has the notebook's name for the ground. It never says "false top" or "just short".
- If she's cragfast, the review has one more page, after the marks'. It shows the mist from one step before, with the ^ that she stepped on lit, the nearest compass point from the @ to that ^, and her last step's heading. Its map has both tracks and an @ where she stopped, and z zooms on that.
