# Notes

## Open questions
- **What makes one route worse than another?** The spec says only "their effect on homes". Here it's
  how large the pylons look, added up over every home's summer and winter lists. So a route that
  towers over a few homes can rank below one whose tips show to many. The ranking prints the number
  of homes as well, for a council that would rather go by that. In the example, South and Valley
  change places if one goes by the homes that see a pylon in winter.
- **How much do bare trees hide?** The spec doesn't say. Here one can see through up to 50 m of bare
  wood, and no more. That's a judgment and not a measurement, so the clerk can change it. The
  example's order is the same at 0, 20, 50 and 10,000 m.
- **Should the clerk be warned of entries that are allowed, but are probably slips?** Each of these
  is taken as it's written, and can change the ranking. A warning would also fire on some surveys
  that are right.
  - A misspelled route, such as "Nroth" on one row, is a route of its own, and may well come first.
  - A column headed "eye height" or "eye (m)" is ignored, so those homes get the usual eye height.
  - A home that's inside a wood's outline, by however little, sees nothing through its leaves.
  - An outline whose corners are out of order crosses itself, and leaves part of the wood out.
- **Is a centimeter of a pylon enough to count as seeing it?** Here it is, at any distance. That adds
  little to the impact, but a whole pylon to a count. In the example, 11 of the 838 sightings are of
  less than a meter. The alternative is a least height, or a least apparent size.

## Rules that must always hold
1. Making a pylon taller never shrinks the area that sees it.
2. Trees block views without lifting the observer onto their tops, so a wood never shows anyone more
   of a pylon than the bare ground would.
3. Nobody sees more of a pylon in summer than in winter.
4. Each home's count equals the length of its list of visible pylons, and that list has every pylon
   that the home can see, and no other.
5. Routes are ranked from those lists, and a route never ranks behind one that does more harm.
6. Hills, woods and the earth's curve hide what they really would.
7. The maps and the homes' lists agree about what can be seen from a spot.
8. A saved ranking goes with the lists and maps that are beside it, however a run ends, or else it
   names the maps that it doesn't go with.

## Other rules that a user would notice
- A pylon that's nearer than the height that shows counts as 610 mm, and no more.
- Routes with exactly the same impact share a place, and stay in the clerk's order.
- The air's bending of light is taken to undo 13% of the earth's curve.
- The ground is blended between the centers of cells, and is level past the outermost ones.
- A map's cell is colored by the view from its center. A home is tested from its own position and
  eye height, so its count can differ from its cell's.
- Trees are solid from the ground to their tops, and follow the ground. They reach right to
  their outline, so a hedge counts however thin it is. A sight line that runs exactly along an
  outline may be taken as inside it or outside.
- Ground that a wood's outline goes around twice is a clearing, and the maps show it as one.
- The depths of bare woods along one sight line add up, and where two overlap they count once.
- A survey is refused if a height in the grid is unknown, a home or a pylon is off the grid, or a
  wood is wholly to one side of it. So is one with no pylons, a wood with no ground inside its
  outline, or a number that's impossible on earth.
- Names and headings are compared without regard to case, invisible characters, or the kind and
  number of spaces between words. Two homes can't share a name, nor two pylons of a route, and a
  pylon's can't have a semicolon, which separates the names in a list.
- Columns may come in any order, and unknown ones are ignored, but no two may share a heading.
- A survey's file can't be a link to somewhere outside its folder.
- Files are numbered by the order in which pylons.csv first names the routes, and not by rank.
- A run replaces its own files one by one, and removes nothing. It points out any other SVG file in
  the folder, on the terminal and in ranking.txt, since that may be a route's old map.
- From the start of a run's saving until its end, ranking.txt says that the results are incomplete.
  So a run that's cut short leaves that notice, and not an earlier run's ranking.
- A run waits for any other that's saving in the same folder.
