#!/bin/sh
# Runs the example that README.md shows, and checks each count against its list and the ranking.
set -eu

readme="$(dirname "$0")/../README.md"

# Prints the block of README.md that has that number, counting from 1.
block() { awk -v wanted="$1" '/^```/ { fences++; next } fences == 2 * wanted - 1' "$readme"; }

"$PROGRAM" "$(dirname "$0")/../example" results > printed
block 1 | diff - printed
[ "$(awk '$1 ~ /^[0-9]+$/ { printf "%s ", $2 }' printed)" = "North South Valley " ]

tr -d '"\r' < results/counts.csv | awk -F, '
  NR > 1 && split($5, names, "; ") != $4 { print "a count differs from its list: " $0; exit 1 }'

tr -d '"\r' < results/sightings.csv | awk -F, '
  NR > 1 { impact[$2] += $8; seen[$2, $3]++ }
  END { for (r in impact) printf "%s %.3f %d %d\n", r, impact[r], seen[r, "summer"], seen[r, "winter"] }
' | sort > added_up
awk '$1 ~ /^[0-9]+$/ { print $2, $4, $7, $8 }' printed | sort | diff - added_up

# With its printing sent to a full disk, it saves just the same, and says so.
code=0
"$PROGRAM" "$(dirname "$0")/../example" unprinted > /dev/full 2> message || code=$?
[ "$code" = 3 ]
diff -r results unprinted
echo "pylons: the results are saved, but the ranking couldn't be printed: standard output: the disk is full" |
  diff - message

# The example gets no warnings, until a route is misspelled and a farm is put in a wood.
[ "$(grep -c 'Please check' printed)" = 0 ]
cp -R "$(dirname "$0")/../example" slipped
sed 's/^Valley,V1,/Vally,V1,/' "$(dirname "$0")/../example/pylons.csv" > slipped/pylons.csv
sed 's/^Beacon Farm,.*/Beacon Farm,415500,266250,/' "$(dirname "$0")/../example/homes.csv" > slipped/homes.csv
"$PROGRAM" slipped warned > printed
cmp printed warned/ranking.txt
grep -q '^ *1  North  *16  *19.750 ' printed
tail -n 4 printed > warnings
diff - warnings <<'END'

Please check:
  homes.csv line 23: Beacon Farm is inside Beacon Plantation
  pylons.csv line 18: Vally has few pylons (1 against 16)
END

# With README.md's works.csv it prints what README.md shows, and North's lists stay as they were.
cp -R "$(dirname "$0")/../example" offered
grep -A 4 '^route,work,' "$readme" > offered/works.csv
"$PROGRAM" offered judged --year 12 > printed
block 3 | diff - printed
grep ',North,' results/sightings.csv > north
grep ',North,' judged/sightings.csv | diff - north

# Felling Long Spinney for Valley is, for Valley in year 0, like taking it out of woods.csv. South
# keeps it, and by year 30 it has grown right back.
grep -A 1 '^route,work,' "$readme" > offered/works.csv
"$PROGRAM" offered felled > printed
grep -q '^ *2  South  *16  *1913.925  *19 ' printed
grep -qx 'Valley  8924.775  9708.443 .* 8924.775' printed
[ "$(grep -c 'Please check' printed)" = 0 ]
rm offered/works.csv
grep -v '^Long Spinney,' "$(dirname "$0")/../example/woods.csv" > offered/woods.csv
"$PROGRAM" offered removed > printed
grep ',Valley,' removed/sightings.csv > valley
grep ',Valley,' felled/sightings.csv | diff - valley

# With one corner a meter out, most of the felling's cost is lost, and that's pointed out.
cp "$(dirname "$0")/../example/woods.csv" offered
grep -A 1 '^route,work,' "$readme" | sed 's/414350 265130/414350 265131/' > offered/works.csv
"$PROGRAM" offered missed > printed
grep -q '^Valley  8924.775  9100.439 ' printed
[ "$(tail -n 1 printed)" = '  works.csv line 2: Long Spinney just misses part of Long Spinney' ]
