#!/bin/sh
# Runs the built program, $PROGRAM, on a tiny survey, in an empty folder.
set -eu

mkdir survey
printf 'ncols 3\nnrows 1\nxllcorner 0\nyllcorner 0\ncellsize 100\n0 40 0\n' > survey/ground.asc
printf 'wood,kind,height,outline\n' > survey/woods.csv
printf 'home,east,north\nFarm,50,50\n' > survey/homes.csv
printf 'route,pylon,east,north,height\nNear,N,60,50,50\nFar,F,250,50,50\n' > survey/pylons.csv

"$PROGRAM" survey results > printed
cmp printed results/ranking.txt
grep -q '^ *1  Far ' printed
grep -q '^Farm,Near,winter,1,N' results/counts.csv

# The results may go beside the survey, since none of them has the name of one of its files.
cp -R survey before
"$PROGRAM" survey survey > /dev/null
for name in ground.asc woods.csv homes.csv pylons.csv; do cmp "before/$name" "survey/$name"; done

code=0
"$PROGRAM" missing results 2> message || code=$?
[ "$code" = 1 ]
grep -q 'no such file or folder' message

# A works.csv that's a link to nothing, or out of the survey, isn't taken for no works.
printf 'route,work,kind,height,growth,mature,outline\n' > outside.csv
for target in gone.csv ../outside.csv; do
  ln -sf "$target" survey/works.csv
  code=0
  "$PROGRAM" --year 5 survey refused 2> message || code=$?
  [ "$code" = 1 ]
  [ ! -e refused ]
  grep -q 'works.csv' message
done

# A list that's a link to another file among the results is saved there, but a map that's one isn't.
mv results/counts.csv counts.csv
echo old > results/linked
ln -s linked results/counts.csv
"$PROGRAM" before results > /dev/null
[ -L results/counts.csv ]
ln -sf linked results/1-near-count.svg
code=0
"$PROGRAM" before results 2> message || code=$?
[ "$code" = 3 ]
cmp counts.csv results/linked

# A list that's a link to a missing file isn't saved.
mkdir dangling
ln -s gone dangling/counts.csv
code=0
"$PROGRAM" before dangling 2> message || code=$?
[ "$code" = 3 ]
[ ! -e dangling/gone ]
grep -q 'the results are incomplete' message
