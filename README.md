# Who Will See the Pylons

This program helps a parish council choose among the routes that it has been offered for a power
line. The clerk enters the ground's heights, the woods, the homes and the pylons. The program then
draws maps of where the pylons can be seen, lists what each home sees, and ranks the routes by their
effect on homes. It allows for hills, the earth's curve, and trees with and without leaves.

## Running it
Run these two commands in this folder. The first builds the program. The second reads the survey in
example/, which is a made-up parish with three routes, and saves the results in tmp/results.

    stet build
    tmp/main example tmp/results

The program prints this:

```
                                 Homes in  Homes in  Sightings  Sightings
Place  Route   Pylons    Impact    summer    winter  in summer  in winter
    1  North       16   736.539         3         3         15         15
    2  South       16  1913.925        19        25         61         78
    3  Valley      16  8924.775        23        23        324        345

Homes counts those that see any pylon, out of 26. A sighting is one home seeing one pylon.
Impact adds up how large every sighting looks, in summer and again in winter, as millimeters
on a ruler held at arm's length. The least impact comes first.
```

Arm's length is 61 cm, and no sighting counts for more than 610 mm, however near the pylon is. Only
the impact decides the order, so a route that towers over a few homes can rank below one whose tips
show to many. Routes with the same impact share a place.

You can add these options to the command:

| Option | What it sets | If it's left out |
|-|-|-|
| `--eye 2` | The height of the eyes, for the maps and for any home that doesn't give its own | 1.6 m |
| `--see-through 20` | How many meters of bare wood one can see through | 50 m |
| `--year 12` | How long the trees of works.csv have grown (see "Felling and planting") | Year 0 |

## What the clerk enters
The survey's folder needs four files, and the easiest start is a copy of example/. Everything is in
meters, and positions are east and north on one grid, such as the National Grid.

| File | Holds |
|-|-|
| ground.asc | Heights of the bare ground, as an Esri ASCII grid: five lines that give its size and place, and then a line of heights for each row of cells, from the north |
| woods.csv | `wood,kind,height,outline`. The kind is `deciduous` or `evergreen`, and the outline gives the corners in order, as in `0 0; 90 0; 0 40`. With no woods, leave just the headings |
| homes.csv | `home,east,north`, and if you like `eye`, the height of a home's own window |
| pylons.csv | `route,pylon,east,north,height`, with each route's pylons in order |

Save the sheets as "CSV UTF-8". Draw a wood's outline around its trees only, since a home that's
inside it has trees against its windows. A hedge needs an outline too, along both of its sides.

## What a run saves
A run makes the results' folder if it's missing. It replaces these files there, and removes nothing.
The maps open in any browser, and each cell is colored by the view from its center.

| File | Shows |
|-|-|
| 1-north-count.svg | How many of a route's pylons can be seen from each cell, in summer and in winter |
| 1-north-each-summer.svg, 1-north-each-winter.svg | How much of each pylon can be seen, with a map for each |
| 1-north-vs-2-valley.svg | The difference between two routes, for every pair |
| counts.csv | Each home's count and list of pylons, for each route and season |
| sightings.csv | Each entry of those lists, with its distance, the meters that show, and its impact |
| ranking.txt | The ranking, any table of years and the warnings, as they're printed, and the names of any maps in the folder that are left from before. If a run was cut short, it says so instead |

On a difference map, the first route has a hollow line and white pylons, and the second a solid line
and black ones. Where they run together, the second is drawn inside the first. Each name is in a label
with a sample of its line, which points at a part that's the route's own, if it has one.

In the two lists, a name that a spreadsheet would run or change, such as `=1+1`, `007` or `1E5`, has
an apostrophe put before it. One that's a letter and then digits, such as `E1`, is saved as typed.

The program exits with 1 for a faulty survey, with 2 for a wrong command line, and with 3 if the
results couldn't all be saved, or the ranking couldn't be printed. Its message says which. If the
results' folder is moved, removed or replaced while a run is saving, the run stops with 3, and adds
nothing to any new folder of that name.

## Felling and planting
A fifth file, works.csv, may give each route its own trees to fell and screens to plant. Each route
is then judged with its own works and no other's. To try it, copy the example by
`cp -R example tmp/offered`, and save this as tmp/offered/works.csv:

```
route,work,kind,height,growth,mature,outline
Valley,Long Spinney,felling,,0.6,17,414350 265130; 415150 264860; 415160 264890; 414360 265160
Valley,Church Screen,evergreen,1,0.5,18,414550 265250; 415100 265150; 415105 265180; 414555 265280
South,Covert Swathe,felling,,,,416050 263600; 416550 263600; 416550 263780; 416050 263780
South,New Covert,deciduous,1.5,0.4,16,415500 263900; 416000 263900; 416000 264100; 415500 264100
```

`route` names a route of pylons.csv, `work` is the row's name, and the outline is like a wood's.

| Kind | Height, growth and mature | What it does |
|-|-|-|
| `felling` | All blank | Clears every tree of woods.csv inside the outline, for good. It never clears planting |
| `felling` | No height, but both growth and mature, as for planting | Clears the same trees, which then grow back from nothing |
| `deciduous` or `evergreen` | The height when planted, 0 to 10 meters of growth a year, and the full height | Acts as any wood, and grows until it's mature |

So Long Spinney grows back by 0.6 m a year, and Covert Swathe stays clear. Felled trees come back
where they stood, each as its own kind. They stop at `mature`, or at their height in woods.csv if
that's less, so that felling never hides a pylon. Where a route's fellings overlap, the one that
leaves the trees lowest in that year counts.

Draw a felling well past the wood's edge. Any strip that it leaves, however thin, is a full screen in
summer. A corner that misses by up to 5 m gets a warning, but the strip still counts, since a thin
hedge may be meant.

Planting and regrowth are assumed to survive and grow steadily. The trees of woods.csv that aren't
felled don't grow.

`--year 12` sets the year of the ranking, the lists and the maps, from 0 to 100. It's otherwise 0,
when the line is built and the felling done.

    tmp/main tmp/offered tmp/results --year 12

With works, the ranking is followed by a table of years:

```
                                 Homes in  Homes in  Sightings  Sightings
Place  Route   Pylons    Impact    summer    winter  in summer  in winter
    1  North       16   736.539         3         3         15         15
    2  South       16  1905.326        14        25         55         74
    3  Valley      16  9040.177        23        23        318        339

Homes counts those that see any pylon, out of 26. A sighting is one home seeing one pylon.
Impact adds up how large every sighting looks, in summer and again in winter, as millimeters
on a ruler held at arm's length. The least impact comes first.

The ranking, lists and maps are for year 12. Impact as the years pass:
Route   No works    Year 0    Year 5   Year 15   Year 30
North    736.539   736.539   736.539   736.539   736.539
South   1913.925  1917.207  1910.841  1903.865  1900.612
Valley  8924.775  9708.443  9628.842  8651.711  7223.070
```

Every map then states the year. Felled ground has a dashed outline and no trees, and planting is
ruled with lines. Regrowth isn't drawn, but the colors allow for it, and the key says "Some felled
trees grow back." A difference map has both routes' works, each with a label that names its route.
With no works.csv, or no rows in it, the year changes nothing.

## Warnings
A survey with a likely slip still runs, and is taken as it's written. The ranking then ends with
`Please check:`, and a line for each warning, which starts with its file and line.

| File | Warning | When |
|-|-|-|
| woods.csv | the outline of WOOD crosses itself | Two of its sides cross, and don't just touch or run along each other |
| woods.csv | WOOD has a corner far off the grid | A corner is more than 10,000 m past an edge of the grid |
| homes.csv | the column "HEADING" is ignored | The heading is unknown, and there's no `eye` column |
| homes.csv | HOME is inside WOOD | It names the first such wood, of any kind or height. A clearing isn't inside |
| pylons.csv | ROUTE has few pylons (1 against 16) | It has at most half as many as the route with the most, as a misspelled route would |
| pylons.csv | PYLON is at the same spot as OTHER | An earlier pylon of its route has the same east and north |
| works.csv | the outline of WORK crosses itself | As for a wood |
| works.csv | WORK has a corner far off the grid | As for a wood |
| works.csv | WORK covers HOME | A home is inside planting. It names the first such home |
| works.csv | WORK just misses part of WOOD | A wood's corner is outside a felling, or the felling's is inside the wood, and is at most 5 m from the other outline. One that's on it, to a micrometer, doesn't count. Each felling is judged alone, and names the first such wood |
| any sheet | a quoted cell may have swallowed a row | One cell of a row under the headings holds both a line break and a comma, as typed. It's given once, with the row's first line |

Don't use ditto marks (`"`) in a sheet that's typed by hand. All that's between two of them is read
as one cell, so a row is lost.

A warning can fire on a survey that's right, such as one with a short route or a cottage among
trees. The warnings also miss other slips, such as a wrong height, or a wrong position in an open
field. So a ranking with none may still come from a faulty survey. The warnings for woods, homes
and pylons take no account of works.

## Limits
- Buildings and the wires aren't taken into account.
- On a difference map, "better off" only means seeing fewer pylons, however large they look.
- A sight line that runs exactly along an outline may be taken as inside it or outside. So one along
  the seam of two outlines can miss both, and it's best to let them overlap.
- A column with a blank heading is ignored with no warning. So is a file called Works.csv, on a disk
  where case matters. A sheet that's cut short may still run.
- A message about a sheet's headings says line 1, even if empty lines come before them.
- Very long names can push a map's title off the page.
- With 10,000 homes, the maps of each pylon are slow to open.
- If a saved list or ranking.txt is a link to a missing file, the run exits with 3.

On four cores, 10 km by 10 km in 50 m cells, with 90 pylons and 200 woods, takes 4 seconds. Cells
half as wide take up to eight times as long: 750,000 cells and 48 pylons take 80 seconds and 260 MB.
With works, the homes' lists are worked out six times over: the first of those takes 5 seconds with
2,000 homes and 60 works, and 50 seconds with 50,000 homes and 300 works.

## What's proved
The proofs cover the middle of the work, for every survey on which the program finishes. They rest on
three jobs that aren't proved: reading the files, the geometry of a sight line, and showing the
results. The next section lists all that's only tested.

Who sees what:
- Every cell or home that sees a pylon still sees it if it's made taller.
- A sight line starts at the eye's height above the bare ground, in a wood or out of one.
- Woods never show anyone more of a pylon than the bare ground would, and nobody sees more in summer
  than in winter.
- All of a pylon shows that's above what the hills and that season's trees hide.
- A home's list has each pylon that shows, once, and no other. It gives how much shows, and the
  distance across the map to the centimeter. The count beside a list is that list's length.
- A cell's count is the number of pylons that show from its center. A home on that spot, with the
  same eye height, has the same count, and sees as much of each pylon.
- The maps are worked out with the `--eye`, `--see-through` and `--year` that were given.

The ranking:
- A sighting's impact is how large it looks at arm's length, up to 610 mm. It's never 0, and never
  falls if the pylon is nearer or more of it shows.
- Every route is ranked once, by the total impact of its own summer and winter lists. Its place is
  one more than the number of routes with less, and a tie keeps the clerk's order.
- Shorter lists, or pylons that are farther away or show less, never raise a route's impact.

Felling and planting:
- A route's sight lines are given all of its own works, as they stand in the chosen year. Other
  routes' works never change its lists, or what its maps' cells see.
- A route's figures for years 0, 5, 15 and 30 are the impacts that a run for each of those years
  gives.
- Planting never gets shorter as the years pass, nor taller than `mature`.
- Each felling sets a limit on the height of its trees. That limit is 0 in year 0, never falls, and
  never passes `mature`. With no growth and mature it's always 0.
- The height that's worked out for felled trees is never above the one that they had.
- Where a sight line meets no wood and no planting, no tree hides anything, whatever is felled there.

Saving and printing:
- Nothing is saved unless the whole survey was accepted. No file is removed or renamed.
- A run opens just one folder to save in, and saves only through that.
- The ranking and its warnings are saved before they're printed.
- A run only succeeds if every save worked and the ranking was printed. It only says that just the
  printing failed if every save worked.
- Looking for likely slips never crashes the program.

## What's only tested
Reading and warnings:
- The files are read rightly, each pylon and work goes to its own route, and faulty files are refused.
- A survey gets just the warnings that are due, in order. Crossed outlines, homes in woods, fellings
  that just miss a wood, swallowed rows and the warnings about pylons are compared with plain versions
  on generated entries.
- A warning changes no figure, list or map. The generated parishes below are full of slips.

The geometry:
- The tests check where a cell's center is, how high the ground is, which woods a sight line meets,
  and how much the hills, the earth's curve and the trees hide along it. They use figures worked by
  hand, and slow, plain versions on generated countrysides. Hills and the curve are also compared
  with a ray over a true sphere, to within 3 cm on ground that's 20 km wide.
- All that works do to a view is compared with the slow version too: what felling clears, that the
  trees are really cut down to its limit, which of two fellings counts, and what regrowth and planting
  hide.
- On generated countrysides, felling never hides any of a pylon, even once it has grown back. Neither
  planting nor a later year shows more of one, and the order of the works changes nothing.
- In year 0, regrowth changes nothing in the ranking or the lists. With no works, the year changes
  nothing at all.

Showing the results:
- The saved files agree, on generated parishes with and without works. The lists are worked out
  afresh from the sight lines, every figure of the ranking from the saved lists, and every cell of
  every map, read back by its legend, from the saved list of a home at its center.
- The tests check the layout of the tables and the lists, the ranking's numbers of homes and
  sightings, the "No works" column, and which names get an apostrophe.
- They check the maps' colors, words, marks, contours and scale bars, the shares of the area, and the
  differences between routes.
- Works are drawn and labeled rightly, and a route's maps draw no other's.
- Neither route's name covers the other's, and each goes with its own line, on generated routes that
  share pylons, run close or cross.

Saving and printing:
- The ranking is saved as ranking.txt. It's never left beside maps or lists that another run saved
  under the same names, whether a run is cut short or two are started at once, and it names any other
  maps.
- A run notices that its folder has been replaced, whichever file operation that comes before.
- The results are never called incomplete when they're all saved, nor saved when they aren't. That's
  tried with each write, sync and print failing in turn, and with the folder replaced.
- Each failure gets the right exit code and message.

## What's checked as it runs
Each number in the files and the options has to be in its range, and the grid has to have a height
for every cell. Arithmetic and indexes are guarded, so a slip there stops the program with exit code
101. It isn't proved that this never happens, though no damaged file in the tests has caused it.
