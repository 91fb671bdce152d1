# Notes

## Rules that must always hold

### What can be seen
1. Hills, woods and the earth's curve hide what they really would.
2. Making a pylon taller never shrinks the area that sees it.
3. Trees block views without lifting the observer onto their tops. So a wood never shows anyone more
   of a pylon than the bare ground would, and nobody sees more in summer than in winter.

### Lists, maps and the ranking
4. A home's list has every pylon that it can see, and no other, and its count is that list's length.
5. Routes are ranked from those lists, and a route never ranks behind one that does more harm.
6. The maps and the homes' lists agree about what can be seen from a spot.
7. On a difference map, neither route's name covers the other's.

### Works and years
8. One route's works never change another route's impact, lists or own maps, except that every map
   states the year once works.csv has a row.
9. Felling never hides any of a pylon, even once it has grown back. Planting never shows anyone more
   of one, and nor does a later year.
10. Nothing grows back where woods.csv has no trees, nor inside a felling with no growth and mature,
    whatever other fellings overlap it. In year 0, regrowth changes nothing in the ranking or lists.
11. The order of the rows of works.csv changes no figure.
12. Each figure in the table of years is the impact that a run for that year gives. With no works,
    nothing that's printed or saved depends on the year, or speaks of years or works.

### Warnings
13. A warning never changes a figure, a list, a map or the exit code, and the saved ranking has every
    warning that's printed.

### Saving
14. However a run ends, its files are never split between two folders, and a saved ranking goes with
    the lists and maps beside it, or else names the maps that it doesn't go with.
15. The program never says that results are incomplete when they are all saved, nor that they are
    saved when they aren't.

## Other rules that a user would notice
These are the ones that neither SPEC.md nor README.md gives.

### Reading a survey
- A survey is refused if a height in the grid is unknown, a home or a pylon is off the grid, or an
  outline is wholly to one side of it. So is one with no pylons, an outline with no ground inside it,
  or a number that's impossible on earth.
- Any file, even works.csv, is refused if it's a link to a missing file or to somewhere outside its
  folder. So is a sheet with no headings.
- Columns may come in any order, and unknown ones are ignored, but no two may share a heading.
- Names and headings are compared without regard to case, invisible characters, or the kind and
  number of spaces between words.
- Woods may share a name, and so may works, but two homes can't, nor two pylons of a route. A pylon's
  name can't have a semicolon, which separates the names in a list.

### Ground and trees
- The air's bending of light is taken to undo 13% of the earth's curve.
- The ground is blended between the centers of cells, and is level past the outermost ones.
- Trees are solid from the ground to their tops, follow the ground, and reach right to their outline.
- The depths of bare woods along one sight line add up, and where two overlap they count once.
- Ground that an outline goes around twice is left out of its wood or work, on the maps too.
- A felling needn't have any trees inside it. Trees that it misses by under a micrometer go with the
  rest.

### Lists and the ranking
- A centimeter of a pylon counts as seeing it, at any distance.
- In counts.csv, a pylon called 007 only gets its apostrophe if it's alone in its list, since a
  spreadsheet doesn't take a longer list for a number.

### Maps
- Files are numbered by the order in which pylons.csv first names the routes, and not by rank.
- A home is tested from its own position and eye height, so its count can differ from its cell's.
- A key only explains works if the map's route, or one of its two, has some. It says that some felled
  trees grow back in any year, even 0, and even if that felling has no trees inside it.
- A difference map shows ground as felled if either route fells it.
- From the bottom up, a difference map has woods, the routes' lines, works, the labels' lines, homes,
  pylons, the works' labels and the routes' names.
- Labels keep off the routes' lines if there's room, and a very shallow map has extra room beneath it
  for them. A route's name that's wider than its map is squeezed to fit.

### Warnings
- Warnings are ordered by file (woods, homes, pylons, works), then by line, then as README.md lists
  them. In ranking.txt they come before any list of old maps.
- Each keeps to one line: a line break, a direction mark or another control character is shown as �.
- An outline that passes through itself exactly at a corner gets no warning, since its sides only
  touch there. A corner within a micrometer of a side is taken to be on it.
- Only corners decide whether a felling "just misses" a wood. So one that clears none of the wood may
  get the warning, and a strip with no corner near the other outline gets none.
- A lone carriage return counts as a line break in a cell that may have swallowed a row. That warning
  is given even if the row is skipped as empty.

### Saving
- A run waits for any other that's saving in the same folder, and then replaces its own files one by
  one. From its first save until its last, ranking.txt says that the results are incomplete.
- Any other SVG file in the folder is taken for an old map, and is pointed out on the terminal as well
  as in ranking.txt.
- The ranking or a list may be a link to a file that's in the results' folder, but a map may not.
- A run notices that its folder was moved, removed or replaced at its next save, or just after its
  last, even if it was still waiting its turn. It prints no ranking, and what it had saved stays in
  the old folder.
- Otherwise, exit code 3 comes with one of three messages:
  - The results are incomplete, if a save failed, or a map was removed while the rest were drawn.
  - The disk didn't confirm the ranking, if it reported an error when that may already be in place.
  - The results are saved, if only the printing failed. The message says why it did.
