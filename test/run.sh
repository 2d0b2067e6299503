#!/bin/sh
# Tests the output and exit codes of the built program, $PROGRAM. It runs in an empty folder.
set -eu
. "$(dirname "$0")/helpers.sh"

# This is the example in README.md.
expect_exit 0 "$PROGRAM" "$(dirname "$0")/../examples/crossing.junction"
expect_text out 'Cycle of 30 s: 22 s needed, 8 s spare'

example=$(dirname "$0")/../examples/high-street.junction
expect_exit 0 "$PROGRAM" "$example"
expect_text out 'Cycle of 70 s: 39 s needed, 31 s spare'

expect_exit 2 "$PROGRAM" missing
expect_text err 'no such file or folder'

expect_exit 0 "$PROGRAM" --help
expect_text out usage

expect_exit 2 "$PROGRAM" --no-such-option

# The pairs that may lack a clearance come ahead of the CSV.
grep -v '^clearance.*crossing' "$example" > forgotten
expect_exit 0 "$PROGRAM" --csv forgotten
expect_text err 'eastbound with crossing'
mv out table
cat err table > both
expect_exit 0 sh -c '"$0" --csv forgotten 2>&1' "$PROGRAM"
expect_same out both

# The CSV and the exit code are the same if standard error is closed, has no reader or is full.
expect_table_with() {
  expect_exit 0 sh -c "\"\$0\" --csv forgotten $1" "$PROGRAM"
  expect_same out table
}

expect_table_with '2>&-'
mkfifo unread
expect_table_with '3<> unread 2> unread 3<&-'
if [ -e /dev/full ]; then expect_table_with '2> /dev/full'; fi

# Output that couldn't be written mustn't look like a success or a crash, whichever kind it is.
cp "$example" junction
for arguments in junction '--csv junction' --help -h '--csv junction --help'; do
  for lost in '>&-' '1< junction' '> /dev/full'; do
    if [ "$lost" = '> /dev/full' ] && [ ! -e /dev/full ]; then continue; fi
    expect_exit 3 sh -c "\"\$0\" $arguments $lost" "$PROGRAM"
    expect_text err 'stages: the output is incomplete'
  done
done
