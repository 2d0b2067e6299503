#!/bin/sh
# Runs the built program, $PROGRAM, on a junction far larger than any real one, and checks the printed
# table a second at a time. Then it tries the largest numbers.
set -eu

# There are 60 stages. Movement m runs in stages m and m + 1, and conflicts with all but its neighbors.
awk 'BEGIN {
  n = 60
  print "cycle 3600"
  for (m = 0; m < n; m++) print "vehicle m" m, "min-green", 20 + m % 17, "warning", 3 + m % 3
  for (a = 0; a < n; a++) for (b = 0; b < n; b++) {
    apart = (a - b + n) % n
    if (apart > 1 && apart < n - 1) print "clearance m" a, "-> m" b, (7 * a + 13 * b) % 40
  }
  for (s = 0; s < n; s++) print "stage s" s, "weight", s % 3 ":", "m" s, "m" (s + n - 1) % n
}' > large
"$PROGRAM" --csv large > table
[ "$(wc -l < table)" -eq 3601 ]

# The table is read twice over, so that the clearances across the end of the cycle are checked too.
{ tail -n +2 table; tail -n +2 table; } | awk -F, '
  BEGIN {
    while ((getline line < "large") > 0) {
      split(line, word, " ")
      if (word[1] == "clearance") clearance[substr(word[2], 2) + 3, substr(word[4], 2) + 3] = word[5]
    }
  }
  {
    for (m = 3; m <= NF; m++) if ($m != "red") last_lit[m] = NR
    for (to = 3; to <= NF; to++) if ($to == "GREEN") for (from in last_lit) {
      if (!((from, to) in clearance)) continue
      checked++
      if (NR - last_lit[from] <= clearance[from, to] + 0) {
        print "clearance m" from - 3, "-> m" to - 3, "is broken at second", $1
        exit 1
      }
    }
  }
  END { if (!checked) exit 1 }'

# The chart's 60 blocks, put end to end, show the same lights as that table.
"$PROGRAM" large | awk '
  /^Second by second/ { in_chart = 1 }
  in_chart && /^m/ { row[substr($1, 2)] = row[substr($1, 2)] $2 }
  END { for (m = 0; m < 60; m++) print row[m] }' > charted
tail -n +2 table | awk -F, '
  { for (m = 3; m <= NF; m++) row[m - 3] = row[m - 3] ($m == "red" ? "." : substr($m, 1, 1)) }
  END { for (m = 0; m < 60; m++) print row[m] }' | cmp - charted

# With no clearances, the CSV comes with all 1,710 of the pairs that the review lists.
grep -v '^clearance' large > forgotten
"$PROGRAM" --csv forgotten 2> notice > /dev/null
"$PROGRAM" forgotten | grep '^m[0-9]* with ' > pairs
tail -n +2 notice | cmp - pairs
[ "$(tr ',' '\n' < pairs | wc -l)" -eq 1710 ]

cat > longest <<END
cycle 999999999
vehicle a min-green 999999999 warning 999999999
vehicle b min-green 999999999 warning 999999999
clearance a <-> b 999999999
stage one weight 999999999: a
stage two weight 999999999: b
END
code=0
"$PROGRAM" longest 2> err || code=$?
[ "$code" -eq 1 ]
grep -qF '5999999994 s is the least that works' err

# The longest cycle's table begins at once, since it isn't held in memory.
sed 's/ min-green.*/ min-green 5 warning 3/; s/b 999999999/b 2/' longest > long
"$PROGRAM" long | head -n 20 > out
grep -qF 'Cycle of 999999999 s: 20 s needed, 999999979 s spare' out

# There are 40 stages of 5 movements, and each movement conflicts with all those of other stages. Of
# each five, the first lasts to the end, two have `by` and two are worked out.
awk 'BEGIN {
  n = 200
  print "cycle 3600"
  for (m = 0; m < n; m++) print "vehicle m" m, "min-green", 5 + m % 7, "warning", 3 + m % 13
  for (a = 0; a < n; a++) for (b = 0; b < n; b++) {
    if (int(a / 5) != int(b / 5)) print "clearance m" a, "-> m" b, (7 * a + 13 * b) % 9
  }
  for (m = 0; m < n; m += 5) print "stage s" m / 5 ":", "m" m, "m" m + 1, "m" m + 2, "m" m + 3, "m" m + 4
  for (m = 0; m < n; m++) if (m % 5) print "early m" m, "in s" int(m / 5), (m % 5 < 3 ? "by " 1 + m % 11 : "")
}' > early
"$PROGRAM" early | awk '/^Early ends/, /^$/ { if (/^m[0-9]/) print $1, $3 }' > listed
[ "$(wc -l < listed)" -eq 160 ]

# In the CSV, each of those movements is out of green for just the listed seconds of its stage.
"$PROGRAM" --csv early | awk -F, '
  $2 ~ /^s[0-9]/ { for (m = substr($2, 2) * 5; m < substr($2, 2) * 5 + 5; m++) ended[m] += $(m + 3) != "GREEN" }
  END { for (m = 0; m < 200; m++) if (m % 5 || ended[m]) print "m" m, ended[m] }' | cmp - listed

# An early end that's worked out can be longer than any number in a description.
{ cat longest; echo 'early a in one'; } | sed 's/: a$/: a c/; 1a vehicle c min-green 1 warning 0' > earliest
code=0
"$PROGRAM" earliest 2> err || code=$?
[ "$code" -eq 1 ]
grep -qF '5999999994 s is the least that works' err
grep -q '^ *1999999998  *8  early end of a' err
[ "$(grep -c 'early end of a' err)" -eq 1 ]  # It holds up nothing, so its clearance isn't blamed.

# In the first junction, the even movements get up to 116 s of red-amber, which reaches back through
# earlier stages. No green moves, and the chart has just those seconds of + before each one.
awk '$1 == "vehicle" && NR % 2 == 0 { $0 = $0 " red-amber " 2 * (NR - 2) } { print }' large > readied
"$PROGRAM" --csv readied | sed 's/red-amber/red/g' | cmp - table
"$PROGRAM" readied | awk '
  /^Second by second/ { in_chart = 1 }
  in_chart && /^m/ { row[substr($1, 2)] = row[substr($1, 2)] $2 }
  END {
    for (m = 0; m < 60; m++) {
      seconds = m % 2 ? 0 : 2 * m
      if (!match(row[m] row[m], /\.\+*G/) || RLENGTH != seconds + 2) exit 1
      if (gsub(/\+/, "", row[m]) != seconds) exit 1
    }
  }'

# The longest red-amber fits in no cycle, and one that fills the longest cycle is laid out at once.
sed 's/vehicle a/& red-amber 999999999/' long > unready
code=0
"$PROGRAM" unready 2> err || code=$?
[ "$code" -eq 1 ]
grep -qF '1000000008 s is the least that works' err
grep -q '^ *999999999  *2  red-amber of a' err
sed 's/red-amber 999999999/red-amber 999999990/' unready | "$PROGRAM" | head -n 20 > out
grep -qF 'Cycle of 999999999 s: 999999999 s needed, 0 s spare' out
grep -q '^a  *GGGGGaaa\.++' out

# In a ring of 400 stages, each pair shares a green and has weights near the largest, so that the exact
# shares' common denominator has thousands of bits. Each pair still divides its green by its own weights.
awk 'BEGIN {
  n = 400
  print "cycle 999999999"
  for (s = 0; s < n; s += 2) print "vehicle m" s, "min-green", 1000 + 37 * s, "warning 0"
  for (s = 0; s < n; s++) print "stage s" s, "weight", (999999999 - 6007 * s * s) ":", "m" s - s % 2
}' > paired
"$PROGRAM" paired | head -n 404 | tail -n 400 | awk '
  NR % 2 { weight = $2; needed = $3; next }
  {
    green = 1000 + 37 * (NR - 2)
    off = needed - 1 - (green - 2) * weight / (weight + $2)
    if (needed + $3 != green || off < -0.5 || off > 0.5) exit 1
  }
  END { if (NR != 400) exit 1 }'

# An end moves at once by nearly the longest cycle.
cat > idle <<END
cycle 999999999
pedestrian walk min-green 6 warning 999999962
vehicle side min-green 5 warning 3
vehicle road min-green 20 warning 3
clearance walk <-> road 4
clearance side <-> road 2
stage cross: walk side
stage minor: side
stage main weight 999999999: road
END
"$PROGRAM" idle | head -n 20 > out
grep -q '^minor  *1  *2  *0  *999999959  *999999961$' out
grep -q '^main  *999999999  *999999984  *0  *-999999959  *25$' out
