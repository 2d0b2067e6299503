#!/bin/sh
# Runs the built program, $PROGRAM, on junctions with far more stages and movements than any real one,
# and reads back what it prints. limits.sh tries the largest numbers.
set -eu
. "$(dirname "$0")/helpers.sh"

# Movement m runs in stages m and m + 1, and conflicts with all but its neighbors.
sixty_stages() {
  awk 'BEGIN {
    n = 60
    print "cycle 3600"
    for (m = 0; m < n; m++) print "vehicle m" m, "min-green", 20 + m % 17, "warning", 3 + m % 3
    for (a = 0; a < n; a++) for (b = 0; b < n; b++) {
      apart = (a - b + n) % n
      if (apart > 1 && apart < n - 1) print "clearance m" a, "-> m" b, (7 * a + 13 * b) % 40
    }
    for (s = 0; s < n; s++) print "stage s" s, "weight", s % 3 ":", "m" s, "m" (s + n - 1) % n
  }'
}

# Prints a line for each of a review's 60 movements, with the blocks of its chart put end to end.
chart_rows() {
  awk '
    /^Second by second/ { in_chart = 1 }
    in_chart && /^m/ { row[substr($1, 2)] = row[substr($1, 2)] $2 }
    END { for (m = 0; m < 60; m++) print row[m] }' "$1"
}

every_clearance_holds_in_every_second() {
  sixty_stages > junction
  expect_exit 0 "$PROGRAM" --csv junction
  expect_count 'lines in the CSV' 3601 "$(wc -l < out)"

  # The table is read twice over, so that the clearances across the end of the cycle are checked too.
  { tail -n +2 out; tail -n +2 out; } | awk -F, '
    BEGIN {
      while ((getline line < "junction") > 0) {
        split(line, word, " ")
        if (word[1] == "clearance") clearance[substr(word[2], 2) + 3, substr(word[4], 2) + 3] = word[5]
      }
    }
    {
      for (m = 3; m <= NF; m++) if ($m != "red") last_lit[m] = NR
      for (to = 3; to <= NF; to++) if ($to == "GREEN") for (from in last_lit) {
        if (!((from, to) in clearance)) continue
        checked++
        if (NR - last_lit[from] <= clearance[from, to] + 0) {
          print "expected clearance m" from - 3, "-> m" to - 3, "to hold at second", $1
          exit 1
        }
      }
    }
    END { if (!checked) { print "expected some green with a clearance to check"; exit 1 } }'
}
check every_clearance_holds_in_every_second

chart_shows_the_same_lights_as_the_csv() {
  sixty_stages > junction
  expect_exit 0 "$PROGRAM" junction
  chart_rows out > rows_of_chart

  expect_exit 0 "$PROGRAM" --csv junction
  tail -n +2 out | awk -F, '
    { for (m = 3; m <= NF; m++) row[m - 3] = row[m - 3] ($m == "red" ? "." : substr($m, 1, 1)) }
    END { for (m = 0; m < 60; m++) print row[m] }' > columns_of_csv
  expect_same rows_of_chart columns_of_csv
}
check chart_shows_the_same_lights_as_the_csv

both_forms_list_every_pair_with_no_clearance() {
  sixty_stages | grep -v '^clearance' > junction
  expect_exit 0 "$PROGRAM" junction
  sed -n '/^m[0-9]* with /p' out > pairs_in_review
  expect_count 'pairs in the review' 1710 "$(tr ',' '\n' < pairs_in_review | wc -l)"

  expect_exit 0 "$PROGRAM" --csv junction
  tail -n +2 err > pairs_with_csv
  expect_same pairs_with_csv pairs_in_review
}
check both_forms_list_every_pair_with_no_clearance

# The even movements get up to 116 s of red-amber, which reaches back through earlier stages.
red_amber_comes_before_each_green_and_moves_none() {
  sixty_stages > plain
  awk '$1 == "vehicle" && NR % 2 == 0 { $0 = $0 " red-amber " 2 * (NR - 2) } { print }' plain > junction
  expect_exit 0 "$PROGRAM" --csv plain
  mv out plain_csv
  expect_exit 0 "$PROGRAM" --csv junction
  sed 's/red-amber/red/g' out > csv_with_red_amber_as_red
  expect_same csv_with_red_amber_as_red plain_csv

  expect_exit 0 "$PROGRAM" junction
  chart_rows out | awk '{
    m = NR - 1
    seconds = m % 2 ? 0 : 2 * m
    is_before_green = match($0 $0, /\.\+*G/) && RLENGTH == seconds + 2
    if (!is_before_green || gsub(/\+/, "+") != seconds) {
      print "expected m" m, "to have", seconds, "s of + before its green, and no others"
      exit 1
    }
  }'
}
check red_amber_comes_before_each_green_and_moves_none

# There are 40 stages of 5 movements, and each movement conflicts with all those of other stages. Of
# each five, the first lasts to the end, two have `by` and two are worked out.
greens_end_early_by_just_the_listed_seconds() {
  awk 'BEGIN {
    n = 200
    print "cycle 3600"
    for (m = 0; m < n; m++) print "vehicle m" m, "min-green", 5 + m % 7, "warning", 3 + m % 13
    for (a = 0; a < n; a++) for (b = 0; b < n; b++) {
      if (int(a / 5) != int(b / 5)) print "clearance m" a, "-> m" b, (7 * a + 13 * b) % 9
    }
    for (m = 0; m < n; m += 5) print "stage s" m / 5 ":", "m" m, "m" m + 1, "m" m + 2, "m" m + 3, "m" m + 4
    for (m = 0; m < n; m++) if (m % 5) print "early m" m, "in s" int(m / 5), (m % 5 < 3 ? "by " 1 + m % 11 : "")
  }' > junction
  expect_exit 0 "$PROGRAM" junction
  awk '/^Early ends/, /^$/ { if (/^m[0-9]/) print $1, $3 }' out > seconds_in_review
  expect_count 'early ends in the review' 160 "$(wc -l < seconds_in_review)"

  # This counts the seconds of its stage for which each movement is out of green.
  expect_exit 0 "$PROGRAM" --csv junction
  awk -F, '
    $2 ~ /^s[0-9]/ { for (m = substr($2, 2) * 5; m < substr($2, 2) * 5 + 5; m++) ended[m] += $(m + 3) != "GREEN" }
    END { for (m = 0; m < 200; m++) if (m % 5 || ended[m]) print "m" m, ended[m] }' out > seconds_in_csv
  expect_same seconds_in_csv seconds_in_review
}
check greens_end_early_by_just_the_listed_seconds

# In a ring of 400 stages, each pair shares a green and has weights near the largest, so that the exact
# shares' common denominator has thousands of bits.
each_pair_of_stages_divides_its_green_by_its_own_weights() {
  awk 'BEGIN {
    n = 400
    print "cycle 999999999"
    for (s = 0; s < n; s += 2) print "vehicle m" s, "min-green", 1000 + 37 * s, "warning 0"
    for (s = 0; s < n; s++) print "stage s" s, "weight", (999999999 - 6007 * s * s) ":", "m" s - s % 2
  }' > junction
  "$PROGRAM" junction | head -n 404 | tail -n 400 > stages
  expect_count 'rows of stages' 400 "$(wc -l < stages)"
  awk '
    NR % 2 { stage = $1; weight = $2; needed = $3; next }
    {
      green = 1000 + 37 * (NR - 2)
      share = 1 + (green - 2) * weight / (weight + $2)
      if (needed + $3 != green || needed - share < -0.5 || needed - share > 0.5) {
        print "expected", stage, "to need", share, "of", green, "s, but got", needed, "of", needed + $3
        exit 1
      }
    }' stages
}
check each_pair_of_stages_divides_its_green_by_its_own_weights
