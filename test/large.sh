#!/bin/sh
# Runs each command on ten years of a large yard: 60 cranes that are read daily, and 3,000 parts
# that each move to the next crane every 120 days.
set -eu

printf 'kind,service,hours,months,assemblies,includes\n' > rules.csv
printf 'mast,bolts,1000,12,3,\nmast,overhaul,40000,240,,bolts\n' >> rules.csv

awk 'BEGIN {
  print "time,event,part,crane,hours,kind,service"
  for (day = 0; day <= 3360; day++) {
    date = sprintf("%d-%02d-%02d", 2010 + int(day / 336), int(day / 28) % 12 + 1, day % 28 + 1)
    for (crane = 0; crane < 60; crane++) print date " 18:00,reading,,TC" crane "," day * 8 ",,"
    if (day % 120 != 0) continue
    move = day / 120
    for (part = 0; part < 3000; part++) {
      if (move == 0) print date " 18:00,new,M" part ",,,mast,"
      if (move > 0) print date " 18:00,remove,M" part ",TC" (part + move - 1) % 60 ",,,"
      if (part > 0) print date " 18:00,service,M" part ",,,,bolts"
      if (day < 3360) print date " 18:00,fit,M" part ",TC" (part + move) % 60 ",,,"
    }
  }
}' > history.csv

"$PROGRAM" record history.csv > out
[ "$(grep -c '+26880  *26880$' out)" = 3000 ]

"$PROGRAM" record history.csv > out
grep -q '^Records: 0 added' out

# M0 alone was never serviced.
"$PROGRAM" --today 2020-01-01 due > out
grep -q '^1 due, and 0 coming due' out
grep -q '^M0 .* due: hours, months, assemblies$' out

# Looking far enough ahead lists both services of every part, each once.
"$PROGRAM" --today 2020-01-01 due --hours 20000 > out
grep -q '^1 due, and 5999 coming due' out
[ "$(grep -c '^M' out)" = 6000 ]
[ "$(awk '/^M/ { print $1, $4 }' out | sort -u | wc -l)" -eq 6000 ]

"$PROGRAM" show > out
[ "$(grep -c '26880/40000' out)" = 3000 ]

"$PROGRAM" --today 2020-01-01 check --until 2020-12-31 --hours 1000 $(seq -f 'M%g' 1 2999) > out
grep -q '^The kit passes' out
[ "$(grep -c ' lasts$' out)" = 5998 ]

# One worn part at the end of a long kit is enough to fail it.
code=0
"$PROGRAM" --today 2020-01-01 check --until 2020-12-31 --hours 1000 $(seq -f 'M%g' 2999 -1 0) > out ||
  code=$?
[ "$code" = 1 ]
grep -q '^The kit fails on M0\. ' out

# The longest and busiest rental. The bolts last 41 days of 24 hours, and each part needs two
# overhauls.
cp rules.csv plain.csv
plan() { "$PROGRAM" --today 2020-01-01 plan --until 2030-01-07 --hours 87840 "$@" > out; }
with_places() {
  printf 'kind,service,hours,months,assemblies,includes,place\n' > rules.csv
  printf 'mast,bolts,%s,12,3,,site\nmast,overhaul,40000,240,,bolts,site\n' "$1" >> rules.csv
}

with_places 1000
plan $(seq -f 'M%g' 0 2999)
grep -q '^The kit passes with 89 site visits\. ' out
[ "$(grep -c ' planned$' out)" = 6000 ]
[ "$(grep -c '^20.* yard ' out)" = 1 ]
[ "$(grep -c '^20.* site ' out)" = $((89 * 3000)) ]
[ "$(grep -c '^20.* overhaul$' out)" = $((2 * 3000)) ]

# Each visit that moves to a Friday brings the later ones forward, which adds one in the end.
plan --weekdays $(seq -f 'M%g' 0 2999)
grep -q '^The kit passes with 90 site visits\. ' out
[ "$(grep -c '^20.* site ' out)" = $((90 * 3000)) ]
[ "$(grep -c '^20.* weekend ' out)" = 0 ]

# With a limit of one day's work, there's a visit on every morning but the first.
with_places 24
plan $(seq -f 'M%g' 1 100)
grep -q '^The kit passes with 3659 site visits\. ' out
[ "$(grep -c '^20.* site ' out)" = $((3659 * 100)) ]
tail -n 1 out | grep -q '^2030-01-07  site   87816  *M100  bolts$'

# None of those can move, so every Saturday and Sunday is a call-out.
plan --weekdays $(seq -f 'M%g' 1 100)
grep -q '^The kit passes with 3659 site visits\. ' out
[ "$(grep -c '^20.* weekend ' out)" = $((1046 * 100)) ]
[ "$(grep -c '^20.* site ' out)" = $(((3659 - 1046) * 100)) ]
mv plain.csv rules.csv

# Every part goes back on a crane that's then left unread. At 12 hours a day, the 1,000 hours of
# the bolts are reached on the 84th day.
printf 'jib,pins,,12,,\n' >> rules.csv
awk 'BEGIN {
  print "time,event,part,crane"
  for (part = 0; part < 3000; part++) print "2020-01-01 18:00,fit,M" part ",TC" part % 60
}' > fitted.csv
"$PROGRAM" record fitted.csv > out
"$PROGRAM" --today 2020-03-23 due > out
grep -q '^1 due, and 0 coming due' out
"$PROGRAM" --today 2020-03-24 due > out
grep -q '^1 due, 2999 may be due, and 0 coming due' out
[ "$(grep -c ' bolts .* may be due: hours$' out)" = 2999 ]
[ "$(tail -n 1 out)" = 'No part is of these kinds in rules.csv: jib' ]

# A use that's repeated at the far end of a long file is found.
awk 'BEGIN {
  print "time,event,part,hours,assemblies"
  for (use = 0; use <= 300000; use++) print "2020-01-01 18:00,used,M1," use % 300000 ",0"
}' > hires.csv
code=0
"$PROGRAM" record hires.csv 2> err || code=$?
[ "$code" = 2 ]
grep -q 'hires.csv: line 300002: ' err

# Withdrawing every move lists them all, and leaves each crane's ten years bare.
grep -E '^time,|,(fit|remove),' ledger.csv > moves.csv
"$PROGRAM" record --withdraw moves.csv > out
[ "$(grep -cE '^  20.* (fit|remove) M' out)" = $((57 * 3000)) ]
[ "$(grep -c -- '-26880  *0$' out)" = 3000 ]
[ "$(grep -c '^  TC[0-9]*: 26880 between 2010-01-01 18:00 and 2020-01-01 18:00$' out)" = 60 ]

# Those intervals aren't new to the next batch.
printf 'time,event,crane,hours\n2020-01-02 18:00,reading,TC7,26928\n' > next.csv
"$PROGRAM" record next.csv > out
[ "$(grep '^  TC' out)" = '  TC7: 48 between 2020-01-01 18:00 and 2020-01-02 18:00' ]
