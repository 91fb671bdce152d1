#!/bin/sh
# Runs a survey of a real size: 10 km each way in 50 m cells, with three routes of 30 pylons, 200
# woods and 2,000 homes. That's 3.6 million sight lines.
set -eu

mkdir survey
awk 'BEGIN {
  ground = "survey/ground.asc"
  print "ncols 200\nnrows 200\nxllcorner 0\nyllcorner 0\ncellsize 50" > ground
  for (y = 0; y < 200; y++)
    for (x = 0; x < 200; x++)
      printf "%.1f%s", 90 + 25 * sin(x / 17) * cos(y / 23) + 3 * sin(x + y), (x < 199 ? " " : "\n") > ground

  print "wood,kind,height,outline" > "survey/woods.csv"
  for (n = 0; n < 200; n++) {
    outline = ""
    for (k = 0; k < 12; k++)
      outline = outline sprintf("%d %d;", n * 3571 % 9973 + 150 * cos(k / 2), n * n * 131 % 9967 + 90 * sin(k / 2))
    printf "W%d,%s,18,%s\n", n, (n % 4 ? "deciduous" : "evergreen"), outline > "survey/woods.csv"
  }

  print "home,east,north" > "survey/homes.csv"
  for (n = 0; n < 2000; n++) printf "H%d,%d,%d\n", n, n * 7919 % 9973, n * 5 > "survey/homes.csv"

  print "route,pylon,east,north,height" > "survey/pylons.csv"
  for (r = 1; r <= 3; r++)
    for (n = 0; n < 30; n++)
      printf "R%d,P%d,%d,%d,50\n", r, n, 100 + n * 335, r * 2300 + n * 30 > "survey/pylons.csv"
}'

"$PROGRAM" survey results > printed
[ "$(ls results | grep -c '\.svg$')" = 12 ]
[ "$(wc -l < results/counts.csv)" -eq 12001 ]

# The counts add up to the number of sightings that are listed.
counted=$(tr -d '"' < results/counts.csv | awk -F, 'NR > 1 { sum += $4 } END { print sum }')
[ "$counted" -gt 0 ]
[ "$(wc -l < results/sightings.csv)" -eq $((counted + 1)) ]

# R1 fells 100 of the woods and R2 plants as many, which can only raise and lower their impacts.
awk -F, '
  NR == 1 { print "route,work,kind,height,growth,mature,outline"; next }
  { print (NR % 2 ? "R1," $1 ",felling,,,," : "R2," $1 ",evergreen,1,1,30,") $4 }
' survey/woods.csv > survey/works.csv
"$PROGRAM" survey offered --year 30 > judged
awk '
  FILENAME == "printed" && $2 ~ /^R[123]$/ { before[$2] = $4 }
  FILENAME == "judged" && $2 ~ /^R[123]$/ { now[$2] = $4 }
  $1 ~ /^R[123]$/ && $2 == before[$1] && $6 == now[$1] {
    right += $1 == "R1" ? ($3 > $2 && $6 == $3) : $1 == "R2" ? ($3 <= $2 && $6 < $3) : ($6 == $2)
  }
  END { exit right != 3 }
' printed judged

# Now R1's fellings grow back. It starts as it did when they were for good, and ends as with no works.
sed 's/,felling,,,,/,felling,,1,30,/' survey/works.csv > regrowing
mv regrowing survey/works.csv
"$PROGRAM" survey regrown --year 15 > coppiced
awk '
  FILENAME == "judged" && $1 == "R1" { for_good = $3 }
  FILENAME == "coppiced" && $1 == "R1" { right = $3 == for_good && $3 > $4 && $4 > $5 && $5 > $6 && $6 == $2 }
  END { exit !right }
' judged coppiced

# The results' folder is removed or renamed once R1's maps are in it, and a quick survey with the same
# routes is saved under its name. The slow run is held still meanwhile, so that it can't end first.
mkdir quick
cp survey/pylons.csv quick
head -n 1 survey/woods.csv > quick/woods.csv
head -n 2 survey/homes.csv > quick/homes.csv
printf 'ncols 1\nnrows 1\nxllcorner 0\nyllcorner 0\ncellsize 10000\n0\n' > quick/ground.asc
"$PROGRAM" quick alone > /dev/null
for clear in 'rm -r out' 'mv out old'; do
  "$PROGRAM" survey out > printed 2> message &
  slow=$!
  until [ -e out/1-r1-each-winter.svg ]; do kill -0 "$slow"; sleep 0.02; done
  kill -STOP "$slow"
  { $clear && "$PROGRAM" quick out > /dev/null; } || { kill -KILL "$slow"; exit 1; }
  kill -CONT "$slow"
  code=0
  wait "$slow" || code=$?
  diff -rq alone out
  [ "$code" = 3 ]
  [ ! -s printed ]
  grep -q 'moved, removed or replaced during the run' message
  rm -r out
done
