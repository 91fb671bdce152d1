# Reviews

## 2027-01-07, at c95c99e
I found one small bug, in the names of the saved lists, and no wrong figure, panic or lost file.

### What I tried
- 1,500 generated surveys, with overlapping woods, fellings, regrowth and planting, beside a model
  written apart from the program. All 60,000 views agreed, to within 5 cm and 2% of the height that's
  hidden, but for six. Those came from the model's own sampling and rounding.
- Odd sheets, names, numbers and options, and each way for a felling to give or omit growth and mature.
- Folders reached through links or inside each other, a link among the results, three runs at once,
  a killed run and a closed output.
- The example with 10,000 woods, an outline of 20,000 corners, or 1,500 works. None took 7 seconds.
- Difference maps in a browser, with README.md's works and with 30 crowded ones.

### Bug: a pylon called E1 is saved as 'E1
- **Input:** flat ground, no trees in the way in winter, and this row of pylons.csv:
  `East,E1,900,150,50`, with the home `Farm,100,150`. The ticket's own cases use that name.
- **Right answer:** the lists call it `E1`, as the clerk did. That's an ordinary name for a pylon of an
  eastern route, it's neither a formula nor a number, and no page says that names are changed.
- **What it did:** sightings.csv and counts.csv have `'E1`, while West's `W1` is left alone. `E2` and
  `E12` go the same way. In counts.csv it's `'E1` for a home that sees it alone, and `E1; E2; E12` for
  one that sees more. So the lists don't match pylons.csv, or each other, by name. No figure is wrong.

### For the owner to decide
Each of these exits with 0 and gives no warning. The first matters most.

1. **A felling that just misses a wood's edge leaves a full screen in summer.** In the example,
   felling Long Spinney by its own outline raises Valley from 8924.775 to 9708.443. With the outline
   `414350 265130.01; 415150 264860.01; 415160 264890; 414360 265160`, which leaves a strip 1 cm wide,
   it's 9093.058. So over three quarters of the felling's cost is lost, to a strip that's far too thin
   to show on a map. One corner that's out by 1 m does about the same. NOTES.md says that a hedge
   counts however thin it is, but a felling that's traced by hand will often leave one. Should a
   thin leftover get a warning, or README.md say to draw a felling past the wood's edge?
2. **Regrowth stops at the wood's old height, whatever `mature` says.** This is NOTES.md's open
   question. A 5 m wood that's felled with growth 1 and mature 30 scored 64.638 in years 5, 15 and 30.
   Traced as planting with the same growth and mature, it scored 38.125 from year 15.
3. **A sight line that runs exactly along the seam of two outlines can miss both.** On flat ground,
   take a home at 412100 263100, a 20 m pylon at 412190 263730, and two 30 m evergreen woods:
   `412120 263240; 412170 263590; 412110 263650; 412060 263300` and
   `412110 263170; 412180 263660; 412240 263600; 412170 263110`. The home sees the pylon through solid
   trees. Two fellings with those outlines likewise leave trees on their seam. NOTES.md allows either
   answer along an outline. It took exact alignment, and then happened in 10 of 150 tries.
4. **Some entries are dropped unseen.** In a homes.csv that's typed by hand, ditto marks (`"`) in
   a column of notes on two rows in a row make one quoted cell, and the second home is lost. Eye
   heights under a blank heading are ignored (38.125 in place of 51.065). So is a file called
   Works.csv, on a disk where case matters, and the routes are then ranked with no works.

## 2027-01-07, second review, at 5d06673
I found three bugs, of which the last is slight, and no wrong figure or panic. The code is as it was
for the review above, so its bug and its questions still stand.

### What I tried
- 400 generated surveys with works, each mirrored, turned, moved, and with its woods and works entered
  twice. Half had everything on cells' centers and edges, for ties. Views agreed to 1 cm, but for those
  along an outline (3 below). Felling, planting and a later year always kept rule 13, and 24,068 cells
  of the count and difference maps agreed with the lists.
- 1,500 surveys with numbers at the ends of their ranges, and bare woods just either side of 50 m.
- Look-alike names, control characters, other encodings and line endings, and sheets cut short.
- A write that fails partway, a full output, and the survey or the results' folder replaced in a run.
- 48 routes, 5,000 hedges, or 50,000 homes. None took 8 seconds.
- Maps in a browser: routes that are close or share pylons, long names, a narrow grid, and many homes.

### Bug 1: on a difference map, one route's name covers the other's
- **Input:** the example, with just Valley and a route called Diversion in pylons.csv. Diversion is a
  copy of Valley with its first four pylons 600 m to the south.
- **Right answer:** both names can be read, each by its own line. The two lines are drawn alike, so
  nothing else says which is which, and routes that share a stretch are ordinary.
- **What it did:** "Diversion" is printed exactly over "Valley", on the shared stretch. "Valley" can't
  be seen, and neither branch has a name.
- Routes needn't share anything. Put Western Route at east 414700 and Eastern Route at 415300, each
  with 50 m pylons at north 263500, 264500 and 267000. The map reads "EasternRouteute", and the word
  "Eastern" lies across the western line.

### Bug 2: if the results' folder is replaced during a run, the run succeeds with wrong or missing maps
- **Input:** start a survey like test/large.sh's into `out`. Once 1-r1-each-winter.svg is there,
  `rm -r out`, and run a quick survey with the same routes' names into `out` (I used the example, with
  routes R1, R2 and R3). A clerk who tires of an 80-second run and tries a coarser grid could do this.
- **Right answer:** the ranking goes with the maps beside it or names those that it doesn't, "however
  a run ends" (rule 8), and results aren't called saved when they aren't (rule 11).
- **What it did:** both runs exit with 0. The folder has the slow survey's ranking, lists and nine
  maps, and the quick survey's three maps of R1. Nothing says so.
- One run is enough to lose maps. After `mv out old; mkdir out` at that point, it exits with 0, and
  `out` has an ordinary ranking and none of R1's own three maps.

### Bug 3: a message about headings says line 1 when they aren't there
- **Input:** a homes.csv with two empty lines, then `home,east,north,eyes`, then `Farm,100,150,5`.
- **Right answer:** the warning names line 3, since a warning "starts with its file and line".
- **What it did:** `homes.csv line 1: the column "eyes" is ignored`. The refusal of a missing column
  says line 1 too.

### For the owner to decide
Each of these exits with 0 and gives no warning. The first matters most.

1. **A difference map says "better off" where it only means "sees fewer".** On flat ground, 5,000 m by
   300 m, with everything at north 150, put a home at east 150. Near has 50 m pylons at 250 and 550,
   and Far at 4300, 4600 and 4900. Near's impact is 762.500 against Far's 41.252, yet the whole map is
   blue, under "Blue ground is better off with Near". Should it say "sees fewer pylons with"?
2. **A sheet that's cut short can still run.** With its last digit lost, the example's pylons.csv has
   a 5 m pylon, and South scores 1764.219 for 1913.925. With its last seven rows lost, it's 1041.469.
   README.md says that wrong heights are missed. Should an oddly short pylon get a warning?
3. **Along a wood's edge, the answer depends on which edge.** With the 20 m evergreen wood
   `200 100; 500 100; 500 200; 200 200` on flat ground, a home at 100 200 sees a 50 m pylon at 900 200,
   but one at 100 100 doesn't see one at 900 100. NOTES.md allows it, and round numbers bring it on.
4. **Long names push a difference map's title off the page.** Two of about 40 letters, such as
   "Option A: Northern Corridor via Beacon Hill", lose its last two words.
5. **With very many homes, the maps of each pylon are slow to open.** For 30 pylons, Chromium took
   3 seconds with 2,000 homes, 11 with 10,000, and 73 with the 50,000 that README.md mentions.
