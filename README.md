# Who Will See the Pylons

Colors a countryside by how many proposed pylons can be seen from each spot, and ranks the routes by
their effect on homes. It allows for hills, the earth's curve, and trees with and without leaves.

    stet build                     # writes the program to tmp/main
    tmp/main example tmp/results   # example/ is a made-up parish with three routes

```
                                 Homes in  Homes in  Sightings  Sightings
Place  Route   Pylons    Impact    summer    winter  in summer  in winter
    1  North       16   736.555         3         3         15         15
    2  South       16  1914.000        19        25         61         78
    3  Valley      16  8937.603        23        23        325        345
```

A sighting is one home seeing one pylon. Its impact is how large the part that shows looks: the
millimeters that it covers on a ruler held at arm's length (61 cm). A route's impact is the total
over every home, in summer and again in winter, and the least comes first.

`--eye 2` sets the height of the eyes, which is otherwise 1.6 m. `--see-through 20` sets how many
meters of bare wood one can see through, which is otherwise 50.

## What the clerk enters
The first folder has four files, and the easiest start is a copy of example/. Everything is in
meters, and positions are east and north on one grid, such as the National Grid.

| File | Holds |
|-|-|
| ground.asc | Heights of the bare ground, as an Esri ASCII grid: five lines that give its size and place, and then a line of heights for each row of cells, from the north |
| woods.csv | `wood,kind,height,outline`. The kind is `deciduous` or `evergreen`, and the outline gives the corners in order, as in `0 0; 90 0; 0 40`. With no woods, leave just the headings |
| homes.csv | `home,east,north`, and if you like `eye`, the height of a home's own window |
| pylons.csv | `route,pylon,east,north,height`, with each route's pylons in order |

Save the sheets as "CSV UTF-8". Draw a wood's outline around its trees only, since a home that's
inside it has trees against its windows. Buildings and the wires aren't taken into account.

## What it saves
| File in the second folder | Shows |
|-|-|
| 1-north-count.svg | How many of a route's pylons can be seen from each cell, in summer and in winter |
| 1-north-each-summer.svg, 1-north-each-winter.svg | How much of each pylon can be seen, with a map for each |
| 1-north-vs-2-valley.svg | The difference between two routes, for every pair |
| counts.csv | Each home's count and list of pylons, for each route and season |
| sightings.csv | Each entry of those lists, with its distance, the meters that show, and its impact |
| ranking.txt | The ranking, as it's printed |

The maps open in any browser. The program exits with 1 for a faulty survey, with 2 for a wrong
command line, and with 3 if the results couldn't all be saved.

On four cores, 10 km by 10 km in 50 m cells, with 90 pylons and 200 woods, takes 6 seconds. Cells
half as wide take up to eight times as long: 750,000 cells and 48 pylons take 80 seconds and 260 MB.

## What's proved
These hold for every survey on which the program finishes.
- Every cell or home that sees a pylon still sees it if it's made taller.
- Woods never show anyone more of a pylon than the bare ground would, and nobody sees more in
  summer than in winter.
- A home's list has each pylon that its sight lines find, once, and no other. A cell's count is the
  number of pylons that its sight lines find.
- Every route is ranked once, with the impact of its own lists, and is ahead of another exactly when
  that's less. A sighting never counts for nothing, nor for less by being nearer or showing more.

## What's only tested
- The sight lines themselves: how much the hills, the earth's curve and the trees hide, and that the
  eye stays at its height above the ground in a wood. They're compared with figures worked by hand,
  and with slow, plain versions on generated countrysides.
- That a home's saved count is the length of its saved list, and that the lists add up to the
  printed ranking.
- Reading the files, and drawing the maps.
