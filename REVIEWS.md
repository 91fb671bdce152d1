# Reviews

## 2027-01-07, at c95c99e
I found one small bug, in the names of the saved lists, and no wrong figure, panic or lost file.

### What I tried
- 1,500 generated surveys, with overlapping woods, fellings, regrowth and planting, beside a model
  written apart from the program. All 60,000 views agreed, to within 5 cm and 2% of the height that's
  hidden, but for six. Those came from the model's own sampling and rounding.
- Odd sheets, names, numbers and options, and each way for a felling to give or omit growth and mature.
- Folders reached through links or inside each other, a link among the results, three runs at once,
  a killed run and a closed output.
- The example with 10,000 woods, an outline of 20,000 corners, or 1,500 works. None took 7 seconds.
- Difference maps in a browser, with README.md's works and with 30 crowded ones.

### Bug: a pylon called E1 is saved as 'E1
- **Input:** flat ground, no trees in the way in winter, and this row of pylons.csv:
  `East,E1,900,150,50`, with the home `Farm,100,150`. The ticket's own cases use that name.
- **Right answer:** the lists call it `E1`, as the clerk did. That's an ordinary name for a pylon of an
  eastern route, it's neither a formula nor a number, and no page says that names are changed.
- **What it did:** sightings.csv and counts.csv have `'E1`, while West's `W1` is left alone. `E2` and
  `E12` go the same way. In counts.csv it's `'E1` for a home that sees it alone, and `E1; E2; E12` for
  one that sees more. So the lists don't match pylons.csv, or each other, by name. No figure is wrong.

### For the owner to decide
Each of these exits with 0 and gives no warning. The first matters most.

1. **A felling that just misses a wood's edge leaves a full screen in summer.** In the example,
   felling Long Spinney by its own outline raises Valley from 8924.775 to 9708.443. With the outline
   `414350 265130.01; 415150 264860.01; 415160 264890; 414360 265160`, which leaves a strip 1 cm wide,
   it's 9093.058. So over three quarters of the felling's cost is lost, to a strip that's far too thin
   to show on a map. One corner that's out by 1 m does about the same. NOTES.md says that a hedge
   counts however thin it is, but a felling that's traced by hand will often leave one. Should a
   thin leftover get a warning, or README.md say to draw a felling past the wood's edge?
2. **Regrowth stops at the wood's old height, whatever `mature` says.** This is NOTES.md's open
   question. A 5 m wood that's felled with growth 1 and mature 30 scored 64.638 in years 5, 15 and 30.
   Traced as planting with the same growth and mature, it scored 38.125 from year 15.
3. **A sight line that runs exactly along the seam of two outlines can miss both.** On flat ground,
   take a home at 412100 263100, a 20 m pylon at 412190 263730, and two 30 m evergreen woods:
   `412120 263240; 412170 263590; 412110 263650; 412060 263300` and
   `412110 263170; 412180 263660; 412240 263600; 412170 263110`. The home sees the pylon through solid
   trees. Two fellings with those outlines likewise leave trees on their seam. NOTES.md allows either
   answer along an outline. It took exact alignment, and then happened in 10 of 150 tries.
4. **Some entries are dropped unseen.** In a homes.csv that's typed by hand, ditto marks (`"`) in
   a column of notes on two rows in a row make one quoted cell, and the second home is lost. Eye
   heights under a blank heading are ignored (38.125 in place of 51.065). So is a file called
   Works.csv, on a disk where case matters, and the routes are then ranked with no works.
