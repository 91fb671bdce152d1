# Notes

## Open questions
None.

## Rules that must always hold
1. Making a pylon taller never shrinks the area that sees it.
2. Trees block views without lifting the observer onto their tops, so a wood never shows anyone more
   of a pylon than the bare ground would.
3. Nobody sees more of a pylon in summer than in winter.
4. Each home's count equals the length of its list of visible pylons, and that list has every pylon
   that the home can see, and no other.
5. Routes are ranked from those lists, and a route never ranks behind one that does more harm.
6. Hills, woods and the earth's curve hide what they really would.
7. The maps and the homes' lists agree about what can be seen from a spot.
8. A saved ranking goes with the lists and maps that are beside it, however a run ends, or else it
   names the maps that it doesn't go with.
9. A warning never changes a figure, a list, a map or the exit code.
10. The saved ranking has every warning that's printed.
11. The program never says that results are incomplete when they are all saved, nor that they are
    saved when they aren't.
12. One route's works never change another route's impact, lists or own maps. The words that state the
    year, which every map has once works.csv has a row, don't count as a change.
13. Felling never hides any of a pylon, even once it has grown back. Planting never shows anyone more
    of one, and nor does a later year.
14. Each year's figure in the table of years is the impact that a run for that year gives.
15. The order of the rows of works.csv changes no figure.
16. With no works.csv, or one with no rows, nothing that's printed or saved depends on the year, or
    speaks of years or works.
17. In year 0, a felling that grows back gives the same ranking and lists as one that doesn't.
18. Nothing grows back where woods.csv has no trees.
19. Trees that are felled with no growth and mature are gone for good, whatever other fellings
    overlap them.
20. A run's files are never split between two folders.
21. On a difference map, neither route's name covers the other's.

## Other rules that a user would notice
- Routes rank by summed apparent size, and not by the number of homes. So a route that towers over a
  few homes can rank below one whose tips show to many.
- One sees through 50 m of bare wood, unless told otherwise.
- A centimeter of a pylon counts as seeing it, at any distance.
- A survey with a likely slip still runs, and gets a warning under the ranking.
- Warnings are ordered by file (woods, homes, pylons, works), then by line, then as README.md lists
  them. In ranking.txt they come before any list of old maps.
- An outline that passes through itself exactly at a corner gets no warning, since its sides only
  touch there. A corner within a micrometer of a side is taken to be on it.
- A felling that's beside a wood and clears none of it still "just misses" it, if a corner of the wood
  is within 5 m. A strip with no corner near the other outline gets no warning.
- A lone carriage return counts as a line break in a cell that may have swallowed a row. That warning
  is given even if the row is skipped as empty.
- A line break, a direction mark or another control character in a warning's name is shown as �, so
  that each warning keeps to one line.
- If only the printing fails, the program says that the results are saved, and why the ranking
  couldn't be printed. It still exits with 3.
- If the disk reports an error when the ranking may already be in place, the results are called
  neither saved nor incomplete. The program says that the disk didn't confirm it, and exits with 3.
- A pylon that's nearer than the height that shows counts as 610 mm, and no more.
- Routes with exactly the same impact share a place, and stay in the clerk's order.
- The air's bending of light is taken to undo 13% of the earth's curve.
- The ground is blended between the centers of cells, and is level past the outermost ones.
- A map's cell is colored by the view from its center. A home is tested from its own position and
  eye height, so its count can differ from its cell's.
- Trees are solid from the ground to their tops, and follow the ground. They reach right to
  their outline, so a hedge counts however thin it is. A sight line that runs exactly along an
  outline may be taken as inside it or outside.
- Ground that a wood's outline goes around twice is a clearing, and the maps show it as one.
- The depths of bare woods along one sight line add up, and where two overlap they count once.
- A survey is refused if a height in the grid is unknown, a home or a pylon is off the grid, or a
  wood is wholly to one side of it. So is one with no pylons, a wood with no ground inside its
  outline, or a number that's impossible on earth.
- Names and headings are compared without regard to case, invisible characters, or the kind and
  number of spaces between words. Two homes can't share a name, nor two pylons of a route, and a
  pylon's can't have a semicolon, which separates the names in a list.
- In counts.csv, a pylon called 007 only gets its apostrophe if it's alone in its list, since a
  spreadsheet doesn't take a longer list for a number.
- Columns may come in any order, and unknown ones are ignored, but no two may share a heading.
- Works may share a name, as woods may. A felling needn't have any trees inside it.
- A felling whose `mature` is above its wood's height gets no warning.
- A works.csv with no headings is refused, like any other sheet. So is a link to a missing file.
- Ground that a work's outline goes around twice is left out of the work. Trees that a felling
  misses by under a micrometer go with the rest.
- A map's key only explains works if the map's route, or one of its two, has some. It says that
  some felled trees grow back in any year, even 0, and even if that felling has no trees inside it.
- From the bottom up, a difference map has woods, the routes' lines, works, the labels' lines, homes,
  pylons, the works' labels and the routes' names. Labels keep off the routes' lines if there's room.
- A route's name that's wider than its map is squeezed to fit. A very shallow difference map has extra
  room beneath it for labels.
- A difference map shows ground as felled if either route fells it, and a label says which does.
- A survey's file can't be a link to somewhere outside its folder.
- Files are numbered by the order in which pylons.csv first names the routes, and not by rank.
- A run replaces its own files one by one, and removes nothing. It points out any other SVG file in
  the folder, on the terminal and in ranking.txt, since that may be a route's old map.
- From the start of a run's saving until its end, ranking.txt says that the results are incomplete.
  So a run that's cut short leaves that notice, and not an earlier run's ranking.
- A run waits for any other that's saving in the same folder.
- A run notices that its folder was moved, removed or replaced at its next save, or just after its
  last, and prints no ranking. That includes one that was still waiting its turn. What it had saved
  stays in the old folder.
- If a map is removed while the rest are being drawn, the results are incomplete, and it exits with 3.
- The ranking or a list may be a link to a file that's in the results' folder, but a map may not.
